// The radios on the shelf. Each comes with a blank to cut, and has its own fixed plate.
import ./outline { Outline, rectangle }
import ./point { Point, point, polar }

pub table Model | title: Str  | year: Int | station_count: Int | maker_snips: Int {
  wren          | "Wren"      | 1924      | 3                  | 2
  linnet        | "Linnet"    | 1927      | 3                  | 2
  starling      | "Starling"  | 1931      | 4                  | 3
  curlew        | "Curlew"    | 1934      | 4                  | 3
  nightjar      | "Nightjar"  | 1938      | 5                  | 4
  albatross     | "Albatross" | 1947      | 6                  | 4
}

// A blank's holes lie along y = 0, and its straight edge is this far below them. The fixed plate
// begins the same distance below the spindle, so the two only touch when the knob is at 0°.
pub const hem = 6.0

// The holes that are punched in the blank, from left to right.
pub fn Model.holes(self) -> List<Point> {
  claim result.size >= 1

  if self == :wren { return [point(0.0, 0.0)] }
  [point(-40.0, 0.0), point(-20.0, 0.0), point(0.0, 0.0), point(20.0, 0.0), point(40.0, 0.0)]
}

pub fn Model.blank(self) -> Outline {
  top_edge: List<Point> = match self {
    :wren | :linnet | :albatross => List.filled_by(37, i => polar(100.0, F64(i) * 5.0))
    :starling => [point(-100.0, -88.0), point(100.0, -88.0)]
    :curlew => [point(-100.0, -55.0), point(0.0, -100.0), point(100.0, -55.0)]
    :nightjar => [point(-70.0, -94.0), point(70.0, -94.0)]
  }

  Outline { corners: [point(-100.0, hem)] + top_edge + [point(100.0, hem)] }
}

// The pieces of the fixed plate, with the spindle at the origin. No two of them overlap.
pub fn Model.fixed_plate(self) -> List<Outline> {
  match self {
    :wren => [blade(105.0, 0.0, 180.0)]
    :linnet => [blade(130.0, 0.0, 180.0)]
    :starling => [rectangle(-125.0, hem, 125.0, 80.0)]
    :curlew => [rectangle(-130.0, hem, -12.0, 100.0), rectangle(12.0, hem, 130.0, 100.0)]
    :nightjar => [blade(130.0, 0.0, 50.0), blade(130.0, 65.0, 115.0), blade(130.0, 130.0, 180.0)]
    :albatross => [rectangle(-135.0, hem, 135.0, 44.0), rectangle(-105.0, 58.0, 105.0, 105.0)]
  }
}

// A slice of a disk that hangs below the hem, between two angles counted from its right edge.
fn blade(radius: F64, from: F64, to: F64) -> Outline {
  sides = ((to - from) / 7.5).ceil().to_int_clamped(1, 24)
  rim = List.filled_by(sides + 1, i => -polar(radius, from + (to - from) * F64(i) / F64(sides)))
  Outline { corners: [point(0.0, 0.0)] + rim }.moved(point(0.0, hem))
}
