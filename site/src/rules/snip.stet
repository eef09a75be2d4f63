// A straight cut, right across the plate.
import ./point { Point, point }

// A snip's ends have to lie in these bounds, which are the mat without its outer 6 mm.
pub const bounds_top_left = point(-116.0, -116.0)
pub const bounds_bottom_right = point(116.0, 20.0)

// A snip has to leave this much metal round the spindle.
pub const clearance = 8.0

// Ends that are closer than this wouldn't give a clear direction.
pub const shortest = 12.0

// How far from a scribed line its pull reaches.
const groove = 3.0

// The cut runs on past both ends, and keeps the metal on its right.
pub data Snip { from: Point, to: Point }

// The snip along a line that someone drew, in either direction, which keeps the spindle's side.
pub fn Snip.along(first: Point, second: Point, spindle: Point) -> Snip {
  forward = Snip { from: first, to: second }
  if forward.margin(spindle) >= 0.0 { forward } else { Snip { from: second, to: first } }
}

pub fn Snip.length(self) -> F64 { (@to - @from).length() }

// How far a point is from the cut. It's negative on the side that falls away.
pub fn Snip.margin(self, place: Point) -> F64 { (@to - @from).cross(place - @from) / @length() }

// A step of one millimeter, square to the cut and into the metal that it keeps.
pub fn Snip.inward(self) -> Point { (@to - @from).turned(90.0) / @length() }

pub fn Snip.spares(self, hole: Point) -> Bool { @margin(hole) >= clearance }

pub fn Snip.lies_along(self, other: Snip) -> Bool {
  other.margin(@from).abs() < 0.001 and other.margin(@to).abs() < 0.001
}

// How far the farther end is from the other's line.
fn Snip.gap_to(self, other: Snip) -> F64 { max(other.margin(@from).abs(), other.margin(@to).abs()) }

// Whether both ends are within slipping distance of one of the maker's scribed lines.
pub fn Snip.is_close_to(self, scribe: Snip) -> Bool { @gap_to(scribe) <= groove }

// Two lines can both be close, and then it's the nearer.
pub fn Snip.scribe_near(self, scribes: [Snip]) -> Snip? {
  claim (result is not none) == any scribe in scribes { @is_close_to(scribe) }
  claim if result is some(found) {
    @is_close_to(found) and any scribe in scribes { identical(scribe, found) }
  }

  scribes.filter(scribe => @is_close_to(scribe)).min_by(scribe => @gap_to(scribe))
}

// Moves both ends straight onto a line. It's none if they'd be out of bounds, or too close
// together.
pub fn Snip.slipped_into(self, scribe: Snip) -> Snip? {
  slipped = Snip {
    from: @from - scribe.inward() * scribe.margin(@from),
    to: @to - scribe.inward() * scribe.margin(@to),
  }

  if slipped.is_workable() { slipped } else { none }
}

// A snip that's made close to one of the maker's scribed lines slips into its groove.
pub fn Snip.drawn_to(self, scribes: [Snip]) -> Snip {
  scribe = @scribe_near(scribes) else return self
  @slipped_into(scribe) else self
}

// Whether both ends can be reached, and told apart.
pub fn Snip.is_workable(self) -> Bool {
  is_in_bounds(@from) and is_in_bounds(@to) and @length() >= shortest
}

// Brings each end in along the line, until it's in bounds. It's none if no part of the line is.
pub fn Snip.part_in_bounds(self) -> Snip? {
  Snip { from: try first_in_bounds(@from, @to), to: try first_in_bounds(@to, @from) }
}

// The first place that's in bounds, on the way straight from `start` to `end`.
fn first_in_bounds(start: Point, end: Point) -> Point? {
  (way, gap) = (end - start, into_bounds(start) - start)
  share = max(
    if gap.x == 0.0 { 0.0 } else { gap.x / way.x },
    if gap.y == 0.0 { 0.0 } else { gap.y / way.y },
  )
  place = start + way * share

  // Rounding can leave it a hair outside the edge. If it's any further, the line passes by.
  if 0.0 <= share <= 1.0 and (into_bounds(place) - place).length() < 1e-9 {
    into_bounds(place)
  } else {
    none
  }
}

fn is_in_bounds(place: Point) -> Bool {
  bounds_top_left.x <= place.x <= bounds_bottom_right.x
    and bounds_top_left.y <= place.y <= bounds_bottom_right.y
}

pub fn into_bounds(place: Point) -> Point {
  point(
    place.x.clamp(bounds_top_left.x, bounds_bottom_right.x),
    place.y.clamp(bounds_top_left.y, bounds_bottom_right.y),
  )
}
