const square = rectangle(-10.0, -10.0, 10.0, 10.0)

expect square.area() == 400.0
expect Outline { corners: [] }.area() == 0.0
expect square.distance_to_edge(point(4.0, 0.0), point(-1.0, 0.0)) == 14.0

test "an outline turns clockwise" {
  turned = rectangle(0.0, 0.0, 4.0, 1.0).turned(90.0)
  expect (turned.corners[1] - point(0.0, 4.0)).length() < 1e-9
}

test "a clip keeps what's on the right of the line, however short the line is drawn" {
  var outline = square
  outline.clip(point(0.0, 5.0), point(1.0, 5.0))
  expect outline.area() == 100.0
  expect outline.corners.all(corner => corner.y >= 5.0)
}

test "a clip through two corners leaves a triangle" {
  var outline = square
  outline.clip(point(-10.0, -10.0), point(10.0, 10.0))
  expect outline.corners.size == 3 and outline.area() == 200.0
}

test "outlines that only touch share nothing" {
  expect square.shared_with(square.moved(point(20.0, 0.0))).corners.is_empty()
  expect square.shared_with(Outline { corners: [] }).corners.is_empty()
}

test "a square shares an octagon with itself at 45°" {
  octagon = square.shared_with(square.turned(45.0))
  expect octagon.corners.size == 8
  expect octagon.area().is_near(800.0 * (F64(2).sqrt() - 1.0), 1e-9)
}

type Offset = Int where -25 <= it <= 25

test "two squares share the rectangle between them, however both are turned" (
  x: Offset,
  y: Offset,
  degrees: u8,
) {
  first = square.turned(F64(degrees))
  second = square.moved(point(F64(x), F64(y))).turned(F64(degrees))
  expected = F64(max(20 - x.abs(), 0) * max(20 - y.abs(), 0))
  expect first.shared_with(second).area().is_near(expected, 1e-6)
  expect second.shared_with(first).area().is_near(expected, 1e-6)
}
