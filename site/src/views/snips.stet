// The snips on the mat, with their handles.
import page
import ../rules/gesture { Gesture }
import ../rules/handle { Handle, grips_shown }
import ../rules/point { point }
import ../rules/snip { Snip }
import ../workshop
import ./drawing { Line, translate }

// A trace lets go of any handle that it began on.
live selected = if workshop.gesture?.is_tracing() == true { none } else { workshop.selected }

fn id_of(handle: Handle) -> HtmlName { "snip-{handle.snip}-{handle.grip.name}" }

// This only settles whether a press on a hole is the hole's, and `handle_near` then picks the
// handle. It measures the circles on the page, since snips.css draws them larger on a phone.
pub fn is_in_a_handles_circle(event: PointerEvent) -> Bool {
  for snip in 0..workshop.draft.snips.size {
    for grip in grips_shown(snip, @selected) {
      box = page.rect(page.id_selector(id_of(Handle { snip, grip }))) else continue
      middle = point(box.x, box.y) + point(box.width, box.height) / 2.0
      if (point(event.client_x, event.client_y) - middle).length() <= box.width / 2.0 {
        return true
      }
    }
  }

  false
}

pub view Snips() {
  for i, snip in workshop.draft.snips key i { <Cut index={i} snip={snip}/> }
  if workshop.gesture is some(gesture) and gesture.is_drawing() { <Stroke gesture={gesture}/> }
}

view Cut(index: Int, snip: Snip) {
  live beyond = (snip.to - snip.from) * (300.0 / snip.length())

  <g class="snip" class.selected={@selected?.snip == index}>
    <Line class="run-on" from={snip.from - @beyond} to={snip.to + @beyond}/>
    <Line class="span" from={snip.from} to={snip.to}/>
    for grip in grips_shown(index, @selected) {
      <g
        id={id_of(Handle { snip: index, grip })}
        class="handle {grip.name}"
        class.held={@selected == Handle { snip: index, grip }}
        transform={translate(grip.place_on(snip))}
        role="button"
        tabindex="0"
        aria-label="Snip {index + 1}, {grip.label}"
        on.focus={if workshop.gesture is none { workshop.select(Handle { snip: index, grip }) }}
      >
        <circle r={if grip == :middle { 3.8 } else { 2.8 }}/>
        if grip == :middle { <text y="1.6">"{index + 1}"</text> }
      </g>
    }
  </g>
}

view Stroke(gesture: Gesture) {
  live line = gesture.line().part_in_bounds() else gesture.line()

  <Line class="stroke" class.refused={gesture.refusal is not none} from={@line.from} to={@line.to}/>
}
