// What a stretch of bins says about where its sound comes from.

import ./directions { Vector }
import ./mdct { Row }

// Sums over some bins: of each channel times the pressure, and of the squares of all four.
pub data Sums { products: Row = mdct.silent_row, energy: F32 = 0.0 }

// Takes bins in AmbiX's order: pressure, left, up and front.
pub inline fn sum_bins(rows: [Row]) -> Sums {
  var products = mdct.silent_row, squares = mdct.silent_row
  for row in rows {
    for k in 0..4 { products[k] += row[k] * row[0] }
    for k in 0..4 { squares[k] += row[k] * row[k] }
  }

  Sums { products, energy: (squares[0] + squares[1] + squares[2] + squares[3]) / 2.0 }
}

pub inline fn Sums.plus(self, other: Sums, weight: F32 = 1.0) -> Sums {
  var products = mdct.silent_row
  for k in 0..4 { products[k] = @products[k] + weight * other.products[k] }
  Sums { products, energy: @energy + weight * other.energy }
}

pub inline fn Sums.intensity(self) -> Vector {
  Vector { front: @products[3], left: @products[1], up: @products[2] }
}

// In a running sum, the past counts for at most some times what it would in a steady sound.
// Otherwise a bang would lend its direction to the quiet that follows it, for seconds.
pub inline fn weight_of_past(energy: F32, past_energy: F32, decay: F32, most_times: F32) -> F32 {
  most_energy = most_times * energy * decay / (1.0 - decay)
  if past_energy * decay > most_energy { most_energy / past_energy } else { decay }
}
