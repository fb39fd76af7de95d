// Smooth random lumps, for the soil and the ridges.
import random

const side = 32

pub type Noise { corners: List<F64> }

pub fn Noise.new(edit dice: random.Rng) -> Noise {
  Noise { corners: List.filled_by(side * side, _ => dice.float()) }
}

// Returns a number from 0 to 1, which wanders once for each unit that x or y moves.
pub fn Noise.at(self, x: F64, y: F64) -> F64 {
  (column, row) = (x.floor().to_int_clamped(), y.floor().to_int_clamped())
  below = ease(@corner(column, row), @corner(column + 1, row), x - x.floor())
  above = ease(@corner(column, row + 1), @corner(column + 1, row + 1), x - x.floor())
  ease(below, above, y - y.floor())
}

fn Noise.corner(self, column: Int, row: Int) -> F64 {
  @corners[row.floor_mod(side) * side + column.floor_mod(side)]
}

fn ease(from: F64, to: F64, share: F64) -> F64 {
  from + (to - from) * share * share * (3.0 - 2.0 * share)
}
