// How much of the moving plate lies over the fixed one, as the knob turns. This is the only way
// from a plate to the tuning, which never sees an outline.
import ./outline { Outline }
import ./plate { Plate }

pub const full_turn = 180

// A position of the knob, which is also a mark on the dial.
pub type Degree = Int where 0 <= it <= full_turn

// In hundredths of a square millimeter. Whole numbers make every later comparison exact.
pub type Area = Int where 0 <= it <= 100_000_000

// The overlap at each whole degree.
pub type Curve = List<Area> where it.size == full_turn + 1

// The moving plate about its spindle. It turns counterclockwise, so its left side goes in first.
pub fn turned_plate(plate: Plate, degree: Degree) -> Outline {
  plate.outline().moved(-plate.spindle()).turned(-F64(degree))
}

// The metal that the two plates share, about the spindle.
pub fn shared_metal(plate: Plate, degree: Degree) -> List<Outline> {
  moving = turned_plate(plate, degree)
  plate.model.fixed_plate().map(piece => moving.shared_with(piece))
}

pub fn overlap_at(plate: Plate, degree: Degree) -> Area {
  area = shared_metal(plate, degree).sum(piece => piece.area())
  (area * 100.0).round().to_int_clamped(0, 100_000_000)
}

pub fn curve_of(plate: Plate) -> Curve {
  claim every degree in 0..=full_turn { result[degree] == overlap_at(plate, degree) }

  List.filled_by(full_turn + 1, degree => overlap_at(plate, degree))
}
