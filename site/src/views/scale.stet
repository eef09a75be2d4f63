// The dial and the graph share one scale of degrees, so that each can be read against the other.
import ../rules/overlap { full_turn }

pub const width = 540.0
pub const start = 38.0
pub const end = 506.0

pub fn x_of(degree: Int) -> F64 {
  (start + (end - start) * F64(degree) / F64(full_turn)).round_to(2)
}

pub fn degree_at(x: F64) -> Int {
  ((x - start) / (end - start) * F64(full_turn)).round().to_int_clamped(0, full_turn)
}
