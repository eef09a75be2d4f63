// The graph of overlap against angle. Each station has a ring that the curve has to pass through.
import ../receiver
import ../rules/overlap { Area, Curve }
import ../rules/point { point }
import ../rules/station { Station }
import ../rules/tuning { landing }
import ../shelf
import ../workshop
import ./drawing { points }
import ./scale { x_of }

const height = 250.0
const top = 28.0
const bottom = 224.0
const square_centimeter = 10_000

// The graph has four rows, and this is the area that each stands for. It holds still during a drag.
live row = row_to_fit(max(shelf.curve.max() else 0, highest_station()))

fn highest_station() -> Area {
  shelf.dial.stations.map(station => station.overlap).max() else 0
}

// It goes up in round steps, so that a small change to the plate seldom changes the scale.
fn row_to_fit(highest: Area) -> Int {
  step = (if highest <= 80 * square_centimeter { 5 } else { 10 }) * square_centimeter
  max(highest.ceil_div(4 * step), 1) * step
}

fn y_of(overlap: Int) -> F64 {
  (bottom - (bottom - top) * F64(overlap) / F64(4 * @row)).round_to(2)
}

fn plotted(curve: Curve) -> Text {
  points(List.filled_by(curve.size, degree => point(x_of(degree), y_of(curve[degree]))))
}

pub view Graph() {
  live line = plotted(workshop.curve)

  <div class="graph">
    <svg
      id="graph"
      viewBox="0 0 {scale.width} {height}"
      role="img"
      aria-label="Overlap against angle"
    >
      <Axes/>
      <polygon class="under-curve" points="{scale.start},{bottom} {@line} {scale.end},{bottom}"/>
      if workshop.gesture is not none {
        <polyline class="curve-before" points={plotted(shelf.curve)}/>
      }
      <polyline class="curve" points={@line}/>
      <line
        class="needle"
        x1={x_of(receiver.angle)}
        x2={x_of(receiver.angle)}
        y1={top}
        y2={bottom}
      />
      for station in shelf.dial.stations { <Target station={station}/> }
    </svg>
  </div>
}

view Axes() {
  <text class="caption" x="14" y="17">"Overlap in cm², against the knob’s angle"</text>
  for i in 0..=4 {
    y = y_of(i * @row)
    <line class="rule" x1={scale.start} x2={scale.end} y1={y} y2={y}/>
    <text class="area" x={scale.start - 7.0} y={y + 4.0}>"{i * @row / square_centimeter}"</text>
  }
  for i in 0..=6 {
    x = x_of(i * 30)
    <line class="rule" x1={x} x2={x} y1={top} y2={bottom}/>
    <text class="angle" x={x} y={bottom + 18.0}>"{i * 30}°"</text>
  }
}

view Target(station: Station) {
  live y = y_of(station.overlap)
  live mark = x_of(station.mark)
  live at = landing(workshop.curve, station.overlap)

  <g class="target station-{station.broadcast.name}" class.on-mark={@at == station.mark}>
    if @at is some(at) {
      <line x1={x_of(at)} x2={@mark} y1={@y} y2={@y}/>
      <circle class="landing" cx={x_of(at)} cy={@y} r="3.5"/>
    }
    <circle class="ring" cx={@mark} cy={@y} r="9"/>
    <text x={@mark} y={@y + 4.0}>{station.broadcast.initial()}</text>
  </g>
}
