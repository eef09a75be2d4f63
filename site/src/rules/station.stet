// A station's printed mark, and whether a plate brings it in there.
import ./broadcast { Broadcast }
import ./overlap { Area, Curve, Degree }
import ./tuning { Percent, clarity, landing }

// A degree's turn can add nearly 200 mm², so the knob could step right over a narrower station.
const least_reach = 10_000

// `overlap` is what tunes it in. It's heard faintly up to `reach` either side of that, or up to
// `least_reach` if that's more.
pub data Station { key broadcast: Broadcast, mark: Degree, overlap: Area, reach: Area }

// How a station sits against its mark, in degrees.
pub type Fit = on_mark | early(Int) | late(Int) | off_dial

pub fn Station.fit(self, curve: Curve) -> Fit {
  claim match result {
    :on_mark => landing(curve, @overlap) == some(@mark)
    :early(by) => by > 0 and landing(curve, @overlap) is some(at) and at + by == @mark
    :late(by) => by > 0 and landing(curve, @overlap) is some(at) and at - by == @mark
    :off_dial => landing(curve, @overlap) is none
  }

  at = landing(curve, @overlap) else return :off_dial
  if at < @mark { :early(@mark - at) } else if at > @mark { :late(at - @mark) } else { :on_mark }
}

pub fn is_mended(stations: [Station], curve: Curve) -> Bool {
  claim result
    == every station in stations { landing(curve, station.overlap) == some(station.mark) }

  stations.all(station => station.fit(curve) == :on_mark)
}

// Nobody is told that a station is on its mark unless the plates really pass through its overlap
// within a degree of there.
pub proof fn a_mended_dial_tells_the_truth(stations: [Station], curve: Curve) {
  require is_mended(stations, curve)

  claim every station in stations {
    if 0 < station.mark < 180 {
      curve[station.mark - 1] < station.overlap
        and station.overlap <= max(curve[station.mark], curve[station.mark + 1])
    }
  }
}

pub data Signal { broadcast: Broadcast, clarity: Percent }

fn Station.clarity_at(self, overlap: Area) -> Percent {
  claim if overlap == @overlap { result == 100 }
  claim if (overlap - @overlap).abs() >= max(@reach, 10_000) { result == 0 }

  clarity(overlap, @overlap, max(@reach, least_reach))
}

// Nobody is sent to a degree at which there's only static. overlap.tests tries the conditions.
pub proof fn a_station_gets_through_where_it_comes_in(station: Station, curve: Curve) {
  require curve[0] == 0
  require every degree in 0..180 { curve[degree + 1] - curve[degree] <= 19_500 }

  claim if landing(curve, station.overlap) is some(at) { station.clarity_at(curve[at]) > 0 }
}

// The clearest station at this overlap. It's none if there's only static.
pub fn signal_at(stations: [Station], overlap: Area) -> Signal? {
  claim (result is none) == every station in stations { station.clarity_at(overlap) == 0 }
  claim if result is some(heard) {
    every station in stations { station.clarity_at(overlap) <= heard.clarity }
  }

  // The broadcast and its clarity belong to the same station.
  claim if result is some(heard) {
    any station in stations {
      station.broadcast == heard.broadcast and station.clarity_at(overlap) == heard.clarity
    }
  }

  clearest = try stations.max_by(station => station.clarity_at(overlap))
  strength = clearest.clarity_at(overlap)
  if strength == 0 { none } else { Signal { broadcast: clearest.broadcast, clarity: strength } }
}
