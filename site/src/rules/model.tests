// Clipping is only right for outlines like this.
fn is_convex_and_clockwise(outline: Outline) -> Bool {
  var previous = outline.corners.last() else return false
  for corner in outline.corners {
    edge = corner - previous
    if edge.length() < 1.0 { return false }
    if outline.corners.any(other => edge.cross(other - corner) < -1e-9) { return false }
    previous = corner
  }

  outline.area() > 0.0
}

test "every blank and every piece of a fixed plate is convex and clockwise" (model: Model) {
  expect is_convex_and_clockwise(model.blank())
  expect model.fixed_plate().all(is_convex_and_clockwise)
}

test "no metal of a fixed plate is counted twice" (model: Model) {
  pieces = model.fixed_plate()
  for i, piece in pieces {
    expect pieces[..i].all(other => piece.shared_with(other).area() == 0.0)
  }
}

test "every hole has metal all round it" (model: Model) {
  for hole in model.holes() {
    washer = rectangle(-5.0, -5.0, 5.0, 5.0).moved(hole)
    expect washer.shared_with(model.blank()).area().is_near(100.0, 1e-9)
  }
}

// How far an outline reaches across and down, and its area.
fn measured(outline: Outline) -> Text {
  (across, down) = (outline.corners.map(it => it.x), outline.corners.map(it => it.y))
  "x {span(across)}, y {span(down)}, {outline.area().round()} mm²"
}

fn span(places: [F64]) -> Text {
  sorted = places.sorted()
  "{sorted[0].round_to(1)} to {sorted[sorted.size - 1].round_to(1)}"
}

fn measured_fixed_plate(model: Model) -> List<Text> { model.fixed_plate().map(measured) }
fn measured_blank(model: Model) -> Text { measured(model.blank()) }

// Saved plates were cut to suit these shapes, so they mustn't change. The figures were worked by
// hand. A blade of radius r, with n sides of θ each, has an area of n r² sin θ / 2.
test measured_fixed_plate {
  :wren      => ["x -105 to 105, y 6 to 111, 17269 mm²"]
  :linnet    => ["x -130 to 130, y 6 to 136, 26471 mm²"]
  :starling  => ["x -125 to 125, y 6 to 80, 18500 mm²"]
  :curlew    => ["x -130 to -12, y 6 to 100, 11092 mm²", "x 12 to 130, y 6 to 100, 11092 mm²"]
  :albatross => ["x -135 to 135, y 6 to 44, 10260 mm²", "x -105 to 105, y 58 to 105, 9870 mm²"]
  :nightjar  => [
    "x 0 to 130, y 6 to 105.6, 7355 mm²",
    "x -54.9 to 54.9, y 6 to 135.7, 7355 mm²",
    "x -130 to 0, y 6 to 105.6, 7355 mm²",
  ]
}

test measured_blank {
  :wren      => "x -100 to 100, y -100 to 6, 16888 mm²"
  :linnet    => "x -100 to 100, y -100 to 6, 16888 mm²"
  :starling  => "x -100 to 100, y -88 to 6, 18800 mm²"
  :curlew    => "x -100 to 100, y -100 to 6, 16700 mm²"
  :nightjar  => "x -100 to 100, y -94 to 6, 17000 mm²"
  :albatross => "x -100 to 100, y -100 to 6, 16888 mm²"
}

test "a saved hole's number means the place that it always has" {
  model = each(Model.all)
  across: List<F64> = if model == :wren { [0.0] } else { [-40.0, -20.0, 0.0, 20.0, 40.0] }
  expect model.holes() == across.map(x => point(x, 0.0))
}
