// The tuning knob, which is turned by dragging round it or by the keys.
import ../receiver
import ../rules/overlap { full_turn }
import ../rules/point { Point, point }

// `degrees` keeps the fractions, so that a slow turn still adds up.
data Twist { pointer: Int, arm: Point, degrees: F64 }

fn arm_of(event: PointerEvent) -> Point {
  point(event.x - event.width / 2.0, event.y - event.height / 2.0)
}

fn turn_by_key(event: KeyEvent) {
  if event.alt or event.ctrl or event.meta { return }
  step = if event.shift { 10 } else { 1 }
  match event.key {
    "ArrowLeft" | "ArrowDown" => receiver.turn_to(receiver.angle - step)
    "ArrowRight" | "ArrowUp" => receiver.turn_to(receiver.angle + step)
    "Home" => receiver.turn_to(0)
    "End" => receiver.turn_to(full_turn)
    else => return
  }

  // Otherwise the same key would also nudge the selected snip.
  event.stop_propagation()
  event.prevent_default()
}

pub view Knob() {
  var twist: Twist? = none

  fn grasp(event: PointerEvent) {
    if event.button != 0 or (@twist is some(held) and held.pointer != event.id) { return }
    @twist = Twist { pointer: event.id, arm: arm_of(event), degrees: F64(receiver.angle) }
  }

  fn follow(event: PointerEvent) {
    if edit @twist is some(held) and held.pointer == event.id {
      arm = arm_of(event)
      held.degrees = (held.degrees + held.arm.degrees_to(arm)).clamp(0.0, F64(full_turn))
      held.arm = arm
      receiver.turn_to(held.degrees.round().to_int_clamped())
    }
  }

  fn let_go(event: PointerEvent) {
    if @twist?.pointer == event.id { @twist = none }
  }

  <svg
    id="knob"
    viewBox="-50 -50 100 100"
    role="slider"
    tabindex="0"
    aria-label="Tuning knob"
    aria-valuemin="0"
    aria-valuemax={full_turn}
    aria-valuenow={receiver.angle}
    aria-valuetext="{receiver.angle}°, {receiver.kilohertz} kHz"
    on.pointerdown={grasp(event)}
    on.pointermove={follow(event)}
    on.pointerup={let_go(event)}
    on.pointercancel={let_go(event)}
    on.keydown={turn_by_key(event)}
  >
    <radialGradient id="bakelite" cx="0.35" cy="0.25" r="0.9">
      <stop offset="0" stop-color="#fff6dd"/>
      <stop offset="1" stop-color="#c2a672"/>
    </radialGradient>
    <circle class="skirt" r="46"/>
    <circle class="fluting" r="41" pathLength="72" transform="rotate({receiver.angle})"/>
    <circle r="36" fill="url(#bakelite)"/>
    <path class="pointer" d="M -31 0 H -13" transform="rotate({receiver.angle})"/>
  </svg>
}
