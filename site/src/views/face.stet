// The glass dial. The names are printed along the top, and a lamp underneath shows where each
// station really comes in.
import ../receiver
import ../rules/overlap { full_turn }
import ../rules/station { Station }
import ../rules/tuning { frequency, landing }
import ../shelf
import ../workshop
import ./scale { degree_at, x_of }

const ticks = List
  .filled_by(full_turn / 2 + 1, i => { "M {x_of(i * 2)} 54 v {if i % 5 == 0 { -9 } else { -4 }}" })
  .join(" ")

pub view Face() {
  // The pointer that has hold of the needle.
  var pointer: Int? = none

  fn follow(event: PointerEvent) {
    if @pointer == event.id {
      receiver.turn_to(degree_at(event.x * scale.width / event.width))
    }
  }

  fn let_go(event: PointerEvent) {
    if @pointer == event.id { @pointer = none }
  }

  <svg
    id="dial"
    viewBox="0 0 {scale.width} 100"
    role="img"
    aria-label="The dial"
    on.pointerdown={
      if event.button == 0 and @pointer is none { @pointer = event.id }
      follow(event)
    }
    on.pointermove={follow(event)}
    on.pointerup={let_go(event)}
    on.pointercancel={let_go(event)}
  >
    <path class="ticks" d="M {scale.start} 54 H {scale.end} {ticks}"/>
    for station in shelf.dial.stations { <Label station={station}/> }
    <line class="needle" x1={x_of(receiver.angle)} x2={x_of(receiver.angle)} y1="38" y2="100"/>
  </svg>
}

view Label(station: Station) {
  live mark = x_of(station.mark)
  live at = landing(workshop.curve, station.overlap)

  <g class="label station-{station.broadcast.name}" class.on-mark={@at == station.mark}>
    <text class="name" x={@mark} y="20">{station.broadcast.title}</text>
    <text class="kilohertz" x={@mark} y="34">"{frequency(station.overlap, shelf.dial.stray)}"</text>
    <path class="mark" d="M {@mark} 54 l -4.5 -14 h 9 Z"/>
    if @at is some(at) {
      <path class="thread" d="M {@mark} 55 C {@mark} 74 {x_of(at)} 58 {x_of(at)} 78"/>
      <ellipse class="lamp" cx={x_of(at)} cy="84" rx="3.2" ry="8"/>
    }
  </g>
}
