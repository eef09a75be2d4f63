// From overlap to what's heard. Nothing here knows the shape of a plate.
import ./overlap { Area, Curve, Degree, full_turn }

// In kilohertz, when the plates share nothing.
pub const top_frequency = 1600

// The wiring stores some charge too, as much as this area of plate would.
pub type Stray = Area where it >= 1

// A tuned circuit's frequency falls with the square root of its capacitance.
pub fn frequency(overlap: Area, stray: Stray) -> Int {
  claim 0 <= result <= top_frequency

  (top_frequency * top_frequency * stray / (stray + overlap)).isqrt()
}

// It's 1600 / √(1 + overlap / stray), rounded down.
pub proof fn frequency_follows_its_formula(overlap: Area, stray: Stray) {
  spec kilohertz = frequency(overlap, stray)
  claim kilohertz * kilohertz * (stray + overlap) <= 1600 * 1600 * stray
  claim (kilohertz + 1) * (kilohertz + 1) * (stray + overlap) > 1600 * 1600 * stray
}

pub proof fn more_overlap_is_never_higher(less: Area, more: Area, stray: Stray) {
  require less <= more

  claim frequency(more, stray) <= frequency(less, stray)
}

// A station comes in where the sweep from 0° first gets to its overlap. That's usually between two
// whole degrees, and it takes the one whose overlap is nearer, or the later one in a tie.
spec fn comes_in_at(curve: Curve, wanted: Area, degree: Degree) -> Bool {
  is_first = every earlier in 0..degree { curve[earlier] < wanted }
  miss = curve[degree] - wanted
  if miss >= 0 {
    is_first and (degree == 0 or miss <= wanted - curve[degree - 1])
  } else {
    is_first and degree < full_turn and -miss < curve[degree + 1] - wanted
  }
}

// Where the station that needs this overlap comes in. It's none if the plates never share so much.
pub fn landing(curve: Curve, wanted: Area) -> Degree? {
  claim every degree in 0..=full_turn {
    (result == some(degree)) == comes_in_at(curve, wanted, degree)
  }

  claim (result is none) == curve.all(overlap => overlap < wanted)

  reached = try curve.find_where(overlap => overlap >= wanted)
  is_nearer_before = reached > 0 and wanted - curve[reached - 1] < curve[reached] - wanted
  if is_nearer_before { reached - 1 } else { reached }
}

// No plate, however odd, makes two stations swap places.
pub proof fn stations_keep_their_order(curve: Curve, less: Area, more: Area) {
  require less <= more

  claim if landing(curve, more) is some(later) {
    landing(curve, less) is some(earlier) and earlier <= later
  }
}

pub type Percent = Int where 0 <= it <= 100

// How much of a broadcast gets through the static. None does from `reach` away, and all of it does
// within a fifth of that.
pub fn clarity(overlap: Area, wanted: Area, reach: Area) -> Percent {
  claim (result == 100) == ((overlap - wanted).abs() * 5 <= reach)
  claim if (overlap - wanted).abs() > reach { result == 0 }

  miss = (overlap - wanted).abs()
  if miss * 5 <= reach { return 100 }
  if miss >= reach { return 0 }
  125 * (reach - miss) / reach
}

pub proof fn nearer_is_never_fainter(near: Area, far: Area, wanted: Area, reach: Area) {
  require (near - wanted).abs() <= (far - wanted).abs()

  claim clarity(near, wanted, reach) >= clarity(far, wanted, reach)
}
