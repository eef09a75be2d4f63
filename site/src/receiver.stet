// The knob, and what the radio picks up there.
import ./rules/overlap { Degree, full_turn }
import ./rules/station { signal_at }
import ./rules/tuning { frequency, landing }
import ./workshop

pub var angle: Degree = opening_angle()

pub live overlap = workshop.curve[@angle]
pub live signal = signal_at(workshop.dial.stations, @overlap)
pub live kilohertz = frequency(@overlap, workshop.dial.stray)

// A radio is switched on at its second station, so that there's something to hear.
fn opening_angle() -> Degree {
  landing(workshop.curve, workshop.dial.stations[1].overlap) else 0
}

// The knob has a stop at each end.
pub fn turn_to(degrees: Int) { @angle = degrees.clamp(0, full_turn) }
