import ./point { point }

fn dragged(from: Point, to: Point) -> Gesture {
  var gesture = Gesture(Plate(:starling), from)
  gesture.move_to(to)
  gesture
}

test "a drag makes one snip, however often the pointer moves" {
  var gesture = dragged(point(0.0, -48.0), point(30.0, -20.0))
  gesture.move_to(point(-30.0, -48.0))
  expect gesture.draft.snips == [Snip { from: point(-30.0, -48.0), to: point(0.0, -48.0) }]
  expect gesture.offcut()?.area() == 200.0 * 40.0
}

test "coming back to the start leaves the plate whole" {
  var gesture = dragged(point(0.0, -48.0), point(30.0, -48.0))
  gesture.move_to(point(5.0, -48.0))
  expect gesture.draft == Plate(:starling) and gesture.refusal is none
  expect gesture.offcut() is none
}

test "a line that misses the plate, or grazes the spindle, cuts nothing" {
  above = dragged(point(0.0, -100.0), point(30.0, -100.0))
  expect above.refusal == :misses_plate and above.draft.snips.is_empty()
  grazing = dragged(point(35.0, -60.0), point(35.0, -20.0))
  expect grazing.refusal == :too_near_spindle and grazing.draft.snips.is_empty()
}

test "a pointer that leaves the mat stays at its edge" {
  gesture = dragged(point(0.0, -48.0), point(900.0, -48.0))
  expect gesture.draft.snips.map(snip => snip.to) == [point(116.0, -48.0)]
}
