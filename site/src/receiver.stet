// The knob, and what the radio picks up there.
import ./rules/overlap { Degree, full_turn }
import ./rules/station { signal_at }
import ./rules/tuning { frequency, landing }
import ./shelf
import ./workshop

pub var angle: Degree = opening_angle()

pub live overlap = workshop.curve[@angle]
pub live signal = signal_at(shelf.dial.stations, @overlap)
pub live kilohertz = frequency(@overlap, shelf.dial.stray)

// A radio is switched on at its second station, so that there's something to hear.
fn opening_angle() -> Degree {
  landing(workshop.curve, shelf.dial.stations[1].overlap) else 0
}

// The knob has a stop at each end. A hand on it ends a sweep.
pub fn turn_to(degrees: Int) {
  sweep.stop()
  @angle = degrees.clamp(0, full_turn)
}

// Turns the knob from 0° to the last station, and lingers at each one on the way.
pub action sweep() {
  restart if running

  for degree in 0..=full_turn {
    @angle = degree
    stops = shelf.dial.stations.map(station => landing(workshop.curve, station.overlap))
    if stops.last() == some(some(degree)) { return }
    await sleep(if stops.has(some(degree)) { 2500ms } else { 45ms })
  }
}

pub fn toggle_sweep() {
  if sweep.running { sweep.stop() } else { sweep() }
}

task switch_on {
  restart on shelf.id

  turn_to(opening_angle())
}

// A radio that has been mended shows off.
task celebrate {
  restart on shelf.id, shelf.is_mended

  if shelf.is_mended { sweep() } else { sweep.stop() }
}
