// The holes in the blank, and the spindle that goes through one of them.
import ../rules/point { point }
import ../shelf
import ../workshop
import ./drawing { translate }

// A hole follows the pointer that pressed it, so a mouse clicks it even at the end of a long drag.
fn click(hole: Int, event: PointerEvent) {
  // A drag ends before its own click, so this one is a stray finger's.
  if workshop.gesture is not none { return }

  from_middle = point(event.x, event.y) - point(event.width, event.height) / 2.0
  is_by_mouse = event.click_count > 0 and not event.touch
  if is_by_mouse and from_middle.length() > event.width / 2.0 { return }
  workshop.remount(hole)
}

pub view Holes(on.press: PointerEvent) {
  for i, place in shelf.model.holes() key i {
    is_mounted = i == shelf.plate.hole
    <g
      class="hole"
      class.gone={not workshop.draft.has_hole(i)}
      transform={translate(place)}
      role="button"
      tabindex="0"
      aria-label="Mount on hole {i + 1}"
      aria-pressed={is_mounted}
      on.pointerdown={
        event.stop_propagation()
        on.press(event)
      }
      on.pointermove={}
      on.click={click(i, event)}
      on.keydown.enter={workshop.remount(i)}
      on.keydown.space.prevent={workshop.remount(i)}
    >
      <circle class="halo" r="5.5"/>
      <circle class="bore" r="2.6"/>
    </g>
  }
  <g class="spindle" style.translate="{shelf.plate.spindle().x}px 0">
    <circle r="4.6"/>
    <path d="M -2.8 1.4 L 2.8 -1.4"/>
  </g>
}
