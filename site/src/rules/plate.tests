import ./point { point }

// A level snip that keeps what's below it.
fn level(y: F64) -> Snip { Snip { from: point(-50.0, y), to: point(50.0, y) } }

// An upright snip that keeps what's to its right.
fn upright(x: F64) -> Snip { Snip { from: point(x, 0.0), to: point(x, -50.0) } }

test "snips take away what's beyond them, and can be moved or taken back" {
  var plate = Plate(:starling)
  expect plate.outline().area() == 200.0 * 94.0
  plate.cut(level(-44.0))
  plate.cut(upright(-20.0))
  expect plate.outline().area().is_near(120.0 * 50.0, 1e-9)
  plate.recut(0, level(-54.0))
  expect plate.outline().area().is_near(120.0 * 60.0, 1e-9)
  plate.uncut(1)
  expect plate.outline().area().is_near(200.0 * 60.0, 1e-9)
}

test "a line keeps the spindle's side, whichever way it's drawn" {
  (left, right) = (point(-50.0, -30.0), point(50.0, -30.0))
  expect Snip.along(left, right, point(0.0, 0.0)) == level(-30.0)
  expect Snip.along(right, left, point(0.0, 0.0)) == level(-30.0)
}

test "a snip has to clear the spindle, have some length and lie in bounds" {
  var plate = Plate(:wren)
  plate.cut(level(-8.0))
  expect plate.cut(level(-7.9)) fails Refusal.too_near_spindle
  expect plate.recut(0, level(15.0)) fails Refusal.too_near_spindle
  expect plate.cut(Snip { from: point(0.0, -50.0), to: point(0.0, -50.0) }) fails Refusal.unworkable
  expect plate.cut(level(F64.nan())) fails Refusal.unworkable
  expect plate.cut(level(-117.0)) fails Refusal.unworkable
  expect plate.snips == [level(-8.0)]
}

test "a plate takes twelve snips" {
  var plate = Plate(:wren)
  for i in 0..12 { plate.cut(level(F64(i) - 90.0)) }
  expect plate.cut(level(-20.0)) fails Refusal.too_many_snips
}

test "a hole that has been snipped off, or nearly, can't take the spindle" {
  var plate = Plate(:linnet)
  plate.cut(upright(-25.0))
  expect plate.remount(0) fails Refusal.hole_is_gone
  expect plate.remount(1) fails Refusal.hole_is_gone
  expect plate.remount(5) fails Refusal.hole_is_gone
  plate.remount(2)
  expect plate.spindle() == point(0.0, 0.0)
}
