import ./point { point }

const level = Snip { from: point(-50.0, -30.0), to: point(100.0, -30.0) }

test "an end moves by itself, and the middle takes both along" {
  step = point(5.0, -10.0)
  expect Grip.from.move(level, step) == Snip { from: point(-45.0, -40.0), to: level.to }
  expect Grip.to.move(level, step) == Snip { from: level.from, to: point(105.0, -40.0) }
  expect Grip.middle.move(level, step)
    == Snip { from: point(-45.0, -40.0), to: point(105.0, -40.0) }
}

test "a snip that's slid against its bounds keeps its length and direction" {
  slid = Grip.middle.move(level, point(500.0, -10.0))
  expect slid == Snip { from: point(-34.0, -40.0), to: point(116.0, -40.0) }
}

test "only the selected snip can be picked up by its ends" {
  var plate = Plate(:wren)
  plate.cut(level)
  middle = Handle { snip: 0, grip: :middle }
  expect handle_near(plate, none, point(27.0, -33.0), 6.0) == middle
  expect handle_near(plate, none, point(32.0, -30.0), 6.0) is none
  expect handle_near(plate, none, level.to, 6.0) is none
  expect handle_near(plate, middle, level.to, 6.0) == Handle { snip: 0, grip: :to }
}
