// A straight cut, right across the plate.
import ./point { Point, point }

// The part of the bench on which a snip's ends may lie.
pub const bench_top_left = point(-116.0, -116.0)
pub const bench_bottom_right = point(116.0, 20.0)

// A snip has to leave this much metal round the spindle.
pub const clearance = 8.0

// Ends that are closer than this wouldn't give a clear direction.
pub const shortest = 12.0

// How far from a scribed line its pull reaches.
const groove = 3.0

// The cut runs on past both ends, and keeps the metal on its right.
pub data Snip { from: Point, to: Point }

// The snip along a line that someone drew, in either direction, which keeps the spindle's side.
pub fn Snip.along(first: Point, second: Point, spindle: Point) -> Snip {
  forward = Snip { from: first, to: second }
  if forward.margin(spindle) >= 0.0 { forward } else { Snip { from: second, to: first } }
}

pub fn Snip.length(self) -> F64 { (@to - @from).length() }

// How far a point is from the cut. It's negative on the side that falls away.
pub fn Snip.margin(self, place: Point) -> F64 { (@to - @from).cross(place - @from) / @length() }

// A step of one millimeter, square to the cut and into the metal that it keeps.
pub fn Snip.inward(self) -> Point { (@to - @from).turned(90.0) / @length() }

pub fn Snip.spares(self, hole: Point) -> Bool { @margin(hole) >= clearance }

pub fn Snip.lies_along(self, other: Snip) -> Bool {
  other.margin(@from).abs() < 0.001 and other.margin(@to).abs() < 0.001
}

// How far the farther end is from the other's line.
fn Snip.gap_to(self, other: Snip) -> F64 { max(other.margin(@from).abs(), other.margin(@to).abs()) }

// Whether both ends are within slipping distance of one of the maker's scribed lines.
pub fn Snip.is_close_to(self, scribe: Snip) -> Bool { @gap_to(scribe) <= groove }

// Two lines can both be close, and then it's the nearer.
pub fn Snip.scribe_near(self, scribes: [Snip]) -> Snip? {
  claim (result is not none) == any scribe in scribes { @is_close_to(scribe) }
  claim if result is some(found) {
    @is_close_to(found) and any scribe in scribes { identical(scribe, found) }
  }

  scribes.filter(scribe => @is_close_to(scribe)).min_by(scribe => @gap_to(scribe))
}

// Moves both ends straight onto a line. It's none if they'd be off the bench, or too close
// together.
pub fn Snip.slipped_into(self, scribe: Snip) -> Snip? {
  slipped = Snip {
    from: @from - scribe.inward() * scribe.margin(@from),
    to: @to - scribe.inward() * scribe.margin(@to),
  }

  if slipped.is_workable() { slipped } else { none }
}

// A snip that's made close to one of the maker's scribed lines slips into its groove.
pub fn Snip.drawn_to(self, scribes: [Snip]) -> Snip {
  scribe = @scribe_near(scribes) else return self
  @slipped_into(scribe) else self
}

// Whether both ends can be reached, and told apart.
pub fn Snip.is_workable(self) -> Bool {
  is_on_bench(@from) and is_on_bench(@to) and @length() >= shortest
}

// Brings each end in along the line, until it's on the bench. It's none if no part of the line is.
pub fn Snip.part_on_bench(self) -> Snip? {
  Snip { from: try first_on_bench(@from, @to), to: try first_on_bench(@to, @from) }
}

// The first place that's on the bench, on the way straight from `start` to `end`.
fn first_on_bench(start: Point, end: Point) -> Point? {
  (way, gap) = (end - start, onto_bench(start) - start)
  share = max(
    if gap.x == 0.0 { 0.0 } else { gap.x / way.x },
    if gap.y == 0.0 { 0.0 } else { gap.y / way.y },
  )
  place = start + way * share

  // Rounding can leave it a hair outside the edge. If it's any further, the line passes by.
  if 0.0 <= share <= 1.0 and (onto_bench(place) - place).length() < 1e-9 {
    onto_bench(place)
  } else {
    none
  }
}

fn is_on_bench(place: Point) -> Bool {
  bench_top_left.x <= place.x <= bench_bottom_right.x
    and bench_top_left.y <= place.y <= bench_bottom_right.y
}

pub fn onto_bench(place: Point) -> Point {
  point(
    place.x.clamp(bench_top_left.x, bench_bottom_right.x),
    place.y.clamp(bench_top_left.y, bench_bottom_right.y),
  )
}
