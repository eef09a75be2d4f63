// The holes in the blank, and the spindle that goes through one of them.
import ../shelf
import ../workshop
import ./drawing { translate }

// A click with no count, such as a screen reader's, can't be the end of a drag.
fn click(hole: Int, event: PointerEvent) {
  if event.click_count == 0 { workshop.remount(hole) } else { workshop.click_hole(hole) }
}

pub view Holes(on.press: PointerEvent) {
  for i, place in shelf.model.holes() key i {
    is_mounted = i == shelf.plate.hole
    <g
      class="hole"
      class.gone={not workshop.draft.has_hole(i)}
      transform={translate(place)}
      role="button"
      tabindex="0"
      aria-label="Mount on hole {i + 1}"
      aria-pressed={is_mounted}
      on.pointerdown={on.press(event)}
      // An element that has both handlers follows the pointer until it's let go. Without this one,
      // the hole would lose its click, and a drag from it couldn't end off the mat.
      on.pointermove={}
      on.click={click(i, event)}
      on.keydown.enter={workshop.remount(i)}
      on.keydown.space.prevent={workshop.remount(i)}
    >
      <circle class="halo" r="5.5"/>
      <circle class="bore" r="2.6"/>
    </g>
  }
  <g class="spindle" style.translate="{shelf.plate.spindle().x}px 0">
    <circle r="4.6"/>
    <path d="M -2.8 1.4 L 2.8 -1.4"/>
  </g>
}
