import ./model { Model }
import ./point { Point, point }
import ./snip { Snip }

test "a rectangle over a rectangle shares what can be worked out by hand" {
  // On the last hole, the blank reaches 140 to the left, 60 to the right and 88 up. The fixed plate
  // reaches 125 each way, and from 6 to 80 down.
  curve = curve_of(Plate(:starling))
  expect curve[0] == 0
  expect curve[90] == (88 + 6) * 74 * 100
  expect curve[180] == (125 + 60) * 74 * 100
}

test "the left side goes in first" {
  var plate = Plate(:starling)
  plate.remount(2)
  plate.cut(Snip { from: point(-30.0, 0.0), to: point(-30.0, -50.0) })
  expect overlap_at(plate, 90) == (88 + 6) * (30 - 6) * 100
}

test "metal that hangs over the fixed plate's edge counts for nothing" {
  var plate = Plate(:starling)
  before = overlap_at(plate, 180)
  plate.cut(Snip { from: point(-50.0, -81.0), to: point(50.0, -81.0) })
  expect overlap_at(plate, 180) == before
}

test "the plates share nothing at 0°" (model: Model, hole: Hole) {
  var plate = Plate(model)
  plate.remount(min(hole, model.holes().size - 1))
  expect overlap_at(plate, 0) == 0
}

fn edges(outline: Outline) -> List<(Point, Point)> {
  corners = outline.corners
  List.filled_by(corners.size, i => (corners[i], corners[(i + 1) % corners.size]))
}

// A plain model that builds no outline. It finds how much of each thin row is to the right of every
// line, and adds those up.
fn area_by_rows(lines: [(Point, Point)]) -> F64 {
  var total = 0.0
  for row in 0..2800 {
    y = (F64(row) + 0.5) * 0.05
    var left = -500.0, right = 500.0
    for (from, to) in lines {
      if from.y == to.y {
        if (to.x - from.x) * (y - from.y) < 0.0 { right = -500.0 }
        continue
      }

      x = from.x + (y - from.y) * (to.x - from.x) / (to.y - from.y)
      if to.y > from.y { right = min(right, x) } else { left = max(left, x) }
    }

    total += max(right - left, 0.0) * 0.05
  }

  total
}

fn plain_overlap(plate: Plate, degree: Degree) -> F64 {
  lines = edges(plate.model.blank()) + plate.snips.map(snip => (snip.from, snip.to))
  turned = lines.map(((from, to)) => {
    ((from - plate.spindle()).turned(-F64(degree)), (to - plate.spindle()).turned(-F64(degree)))
  })

  plate.model.fixed_plate().sum(piece => area_by_rows(turned + edges(piece)))
}

type Across = Int where -116 <= it <= 116
type Down = Int where -116 <= it <= 20
type Move = cut(Across, Down, Across, Down) | remount(Hole)
type Hole = Int where 0 <= it < 5

// Some of the moves are refused, as a player's would be.
fn play(model: Model, moves: [Move]) -> Plate {
  var plate = Plate(model)
  for move in moves {
    match move {
      :cut(x1, y1, x2, y2) => {
        snip = Snip.along(point(F64(x1), F64(y1)), point(F64(x2), F64(y2)), plate.spindle())
        _ = plate.cut(snip) catch _ { continue }
      }
      :remount(hole) => _ = plate.remount(hole) catch _ { continue }
    }
  }

  plate
}

test "the overlap is what adding up thin rows gives" (model: Model, moves: List<Move>, at: Degree) {
  plate = play(model, moves)

  // A level edge may split a row, and half a row of the longest edge is 6 mm².
  expect (F64(overlap_at(plate, at)) / 100.0).is_near(plain_overlap(plate, at), 6.0)
}

test "a snip never adds to the overlap" (model: Model, moves: List<Move>, at: Degree) {
  plate = play(model, moves)
  if plate.snips.is_empty() { return }
  var before = copy plate
  before.uncut(0)

  // Two equal areas may be rounded in opposite directions.
  expect overlap_at(plate, at) <= overlap_at(before, at) + 1
}

test "the overlap starts at nothing, and no degree adds over 195 mm²" (
  model: Model,
  moves: List<Move>,
) {
  curve = curve_of(play(model, moves))
  expect curve[0] == 0
  for degree in 0..180 { expect curve[degree + 1] - curve[degree] <= 19_500 }
}
