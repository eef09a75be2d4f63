// A place or a step in the plane, in millimeters. As in SVG, y points down.
pub data Point { x: F64, y: F64 }
pub Point is vector

pub fn point(x: F64, y: F64) -> Point { Point { x, y } }

pub fn Point.length(self) -> F64 { (@x * @x + @y * @y).sqrt() }

// This is positive if `other` points to the right of this step, as seen on the screen.
pub fn Point.cross(self, other: Point) -> F64 { @x * other.y - @y * other.x }

// The shorter turn from this direction to the other, which is positive if it's clockwise.
pub fn Point.degrees_to(self, other: Point) -> F64 {
  @cross(other).atan2(@x * other.x + @y * other.y).to_degrees()
}

// Turns clockwise about the origin, as SVG's `rotate` does.
pub fn Point.turned(self, degrees: F64) -> Point {
  (sine, cosine) = (degrees.to_radians().sin(), degrees.to_radians().cos())
  point(@x * cosine - @y * sine, @x * sine + @y * cosine)
}

// The point at this distance from the origin, where 0° is to the left and 90° is straight up.
pub fn polar(radius: F64, degrees: F64) -> Point { point(-radius, 0.0).turned(degrees) }
