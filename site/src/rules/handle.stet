// The places by which a snip is picked up again. Either end swings it, and the middle slides it.
import ./plate { Plate }
import ./point { Point }
import ./snip { Snip, into_bounds }

pub table Grip | label: Str {
  middle       | "middle"
  from         | "first end"
  to           | "second end"
}

pub data Handle { snip: Int, grip: Grip }

pub fn Grip.place_on(self, snip: Snip) -> Point {
  match self {
    :from => snip.from
    :to => snip.to
    :middle => (snip.from + snip.to) / 2.0
  }
}

// Goes as much of the step as keeps both ends in bounds.
pub fn Grip.move(self, snip: Snip, step: Point) -> Snip {
  match self {
    :from => Snip { ..snip, from: into_bounds(snip.from + step) }
    :to => Snip { ..snip, to: into_bounds(snip.to + step) }
    :middle => {
      first_limit = into_bounds(snip.from + step) - snip.from
      both_limits = into_bounds(snip.to + first_limit) - snip.to
      Snip { from: into_bounds(snip.from + both_limits), to: into_bounds(snip.to + both_limits) }
    }
  }
}

// Every snip shows its middle, and the selected one shows its ends too.
pub fn grips_shown(snip: Int, selected: Handle?) -> List<Grip> {
  if selected?.snip == snip { [:middle, :from, :to] } else { [:middle] }
}

// The nearest handle that's showing, if it's within `reach`.
pub fn handle_near(plate: Plate, selected: Handle?, place: Point, reach: F64) -> Handle? {
  var nearest: Handle? = none, least = reach
  for i, snip in plate.snips {
    for grip in grips_shown(i, selected) {
      distance = (grip.place_on(snip) - place).length()
      if distance > least { continue }
      nearest = Handle { snip: i, grip }
      least = distance
    }
  }

  nearest
}
