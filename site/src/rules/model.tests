// Clipping is only right for outlines like this.
fn is_convex_and_clockwise(outline: Outline) -> Bool {
  var previous = outline.corners.last() else return false
  for corner in outline.corners {
    edge = corner - previous
    if edge.length() < 1.0 { return false }
    if outline.corners.any(other => edge.cross(other - corner) < -1e-9) { return false }
    previous = corner
  }

  outline.area() > 0.0
}

test "every blank and every piece of a fixed plate is convex and clockwise" (model: Model) {
  expect is_convex_and_clockwise(model.blank())
  expect model.fixed_plate().all(is_convex_and_clockwise)
}

test "no metal of a fixed plate is counted twice" (model: Model) {
  pieces = model.fixed_plate()
  for i, piece in pieces {
    expect pieces[..i].all(other => piece.shared_with(other).area() == 0.0)
  }
}

test "every hole has metal all round it" (model: Model) {
  for hole in model.holes() {
    washer = rectangle(-5.0, -5.0, 5.0, 5.0).moved(hole)
    expect washer.shared_with(model.blank()).area().is_near(100.0, 1e-9)
  }
}
