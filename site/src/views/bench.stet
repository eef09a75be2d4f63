// The bench: a cutting mat, with the moving plate lying flat on it. Its units are millimeters.
import page
import ../receiver
import ../rules/gesture { Press }
import ../rules/model { hem }
import ../rules/overlap { shared_metal }
import ../rules/plate { Plate }
import ../rules/point { Point, point, polar }
import ../rules/station { Fit, Station }
import ../shelf
import ../workshop
import ./cue { Cue }
import ./drawing { Line, Shape, translate }
import ./holes { Holes }
import ./scribes { Scribes }
import ./snips { Snips, is_in_a_handles_circle }

const left = -122.0
const top = -122.0
const width = 244.0
const height = 148.0

// A finger is blunter and less steady than a mouse or a pen. These figures are in pixels, and Press
// says what each is for.
table Pointer | reach: F64 | slack: F64 {
  finger      | 22.0       | 8.0
  other       | 14.0       | 3.0
}

// This stops rounding from making a drag of a slip that's exactly the slack.
const sliver = 0.001

fn millimeters_a_pixel(mat_width: F64) -> F64 { width / mat_width }

// `pixels` is measured from the mat's top left corner.
fn place_at(pixels: Point, mat_width: F64) -> Point {
  point(left, top) + pixels * millimeters_a_pixel(mat_width)
}

// This is for the mat's own events, which are measured from its corner.
fn place_of(event: PointerEvent) -> Point { place_at(point(event.x, event.y), event.width) }

fn press(event: PointerEvent) {
  if event.button != 0 { return }
  pointer: Pointer = if event.touch { :finger } else { :other }
  pixel = millimeters_a_pixel(event.width)
  how = Press {
    place: place_of(event),
    reach: pointer.reach * pixel,
    slack: (pointer.slack + sliver) * pixel,
    with_shift: event.shift,
  }

  workshop.press(event.id, how)
}

// On the bare mat, a press picks up any handle that's within reach. On a hole, that would let a
// nearby snip take every click, so there it has to be inside a handle's circle. A browser may give
// the hole even such a touch, and that one is left to bubble up to `press`.
fn press_hole(event: PointerEvent) {
  if event.button != 0 or is_in_a_handles_circle(event) { return }
  event.stop_propagation()

  // This event's own x and y are measured from the hole.
  mat = page.rect("#bench") else panic("the holes are on the mat")
  pixels = point(event.client_x - mat.x, event.client_y - mat.y)
  workshop.press_hole(event.id, place_at(pixels, mat.width))
}

pub view Bench() {
  live is_untouched =
    shelf.plate == Plate(:wren) and shelf.scribes.is_empty() and workshop.gesture is none

  <div id="mat" class="mat">
    <svg
      id="bench"
      viewBox="{left} {top} {width} {height}"
      role="group"
      aria-label="Cutting mat"
      on.pointerdown={press(event)}
      on.pointermove={workshop.drag(event.id, place_of(event), event.shift)}
      on.pointerup={workshop.release(event.id)}
      on.pointercancel={workshop.cancel(event.id)}
    >
      <Ruling/>
      <Shape class="blank" outline={shelf.model.blank()}/>
      if workshop.gesture is not none { <Shape class="doomed" outline={shelf.plate.outline()}/> }
      if workshop.offcut is some(offcut) {
        <Shape key={shelf.plate.snips.size} class="offcut" outline={offcut}/>
      }
      <Shape class="plate" outline={workshop.draft.outline()}/>
      <SharedMetal/>
      for station in shelf.dial.stations { <Guide station={station}/> }
      if @is_untouched { <Cue/> }
      <Scribes/>
      <Holes on.press={press_hole(value)}/>
      <Snips/>
    </svg>
  </div>
}

view Ruling() {
  <defs>
    <pattern id="squares" width="10" height="10" patternUnits="userSpaceOnUse">
      <path class="ruling" d="M 0 0 H 10 V 10 H 0 Z"/>
    </pattern>
    <linearGradient id="brass" gradientUnits="userSpaceOnUse" x1="-90" y1="-100" x2="90" y2="30">
      <stop offset="0" stop-color="#b9883a"/>
      <stop offset="0.4" stop-color="#f0d48a"/>
      <stop offset="0.6" stop-color="#d9ae58"/>
      <stop offset="1" stop-color="#a9762c"/>
    </linearGradient>
  </defs>
  <rect x={left} y={top} width={width} height={height} fill="url(#squares)"/>
}

// The part that's over the fixed plate now, turned back to where it lies on the mat.
view SharedMetal() {
  <pattern
    id="hatching"
    width="2.4"
    height="2.4"
    patternUnits="userSpaceOnUse"
    patternTransform="rotate(45)"
  >
    <rect class="hatch" width="1.2" height="2.4"/>
  </pattern>
  for i, piece in shared_metal(workshop.draft, receiver.angle) key i {
    <Shape
      class="shared"
      outline={piece.turned(F64(receiver.angle)).moved(workshop.draft.spindle())}
    />
  }
  <g class="legend" transform="translate(-116 19.5)">
    <rect class="swatch" y="-2.5" width="7" height="5"/>
    <rect class="shared" y="-2.5" width="7" height="5"/>
    <text x="9.5" y="1.5">"Over the fixed plate at {receiver.angle}°"</text>
  </g>
}

// Where the fixed plate's edge lies when the knob is at a station's mark. Only the metal before
// this line has reached the fixed plate by then.
view Guide(station: Station) {
  live direction = polar(1.0, F64(station.mark))
  live start = shelf.plate.spindle() + point(0.0, hem).turned(F64(station.mark))
  live rim = shelf.model.blank().distance_to_edge(@start, @direction)
  live end = within_mat(@start + @direction * (@rim + 9.0))
  live fit = station.fit(workshop.curve)

  <g class="guide station-{station.broadcast.name}" class.on-mark={@fit == :on_mark}>
    <Line class="shade" from={@start} to={@end}/>
    <Line class="ray" from={@start} to={@end}/>
    <g transform={translate(@end)}>
      <g class="tag">
        <rect x="-13" y="-4.5" width="26" height="9" rx="4.5"/>
        <text y="1.8">"{station.broadcast.initial()} {in_brief(@fit)}"</text>
      </g>
    </g>
  </g>
}

// A tag needs room on each side of its middle.
fn within_mat(place: Point) -> Point {
  point(place.x.clamp(left + 19.5, left + width - 19.5), max(place.y, top + 8.0))
}

fn in_brief(fit: Fit) -> Text {
  match fit {
    :on_mark => "✓"
    :early(degrees) => "−{degrees}°"
    :late(degrees) => "+{degrees}°"
    :off_dial => "lost"
  }
}
