// Estimates where each band's sound comes from, and how widely it's scattered.
//
// The pressure times the directional channels is the sound's intensity, which points at its source.
// One source has as much intensity as energy, while sounds from all around cancel each other's. So
// the diffuseness is the share of the energy that has no intensity to show for it.

import ./bands { band_count }
import ./directions { Vector }
import ./mdct { Block, Row }

// The diffuseness is 0 for a single source, and 1 for sound that comes equally from everywhere.
pub data Estimate { intensity: Vector, diffuseness: F32 }
pub type Estimates = [Estimate; band_count]

// Any few bins seem to have a direction, so a band with fewer than this borrows from earlier
// frames.
const bins_per_estimate = 64

// Sums over a band's bins: of each channel times the pressure, and of the squares of all four.
data Sums { products: Row = mdct.silent_row, energy: F32 = 0.0 }

pub type Analyzer { sums: [Sums; band_count] }

pub fn Analyzer.new() -> Analyzer { Analyzer { sums: [Sums {}; band_count] } }

// Takes the next frame's spectrum, in AmbiX's order: pressure, left, up and front.
pub simd fn Analyzer.estimate(edit self, spectrum: Block) -> Estimates {
  var estimates = [estimate_of(Sums {}); band_count]
  for band in 0..band_count {
    (start, end) = bands.bins(band)
    @sums[band] = add_past(sum_bins(spectrum[start..end]), @sums[band], end - start)
    estimates[band] = estimate_of(@sums[band])
  }

  estimates
}

inline fn sum_bins(rows: [Row]) -> Sums {
  var products = mdct.silent_row, squares = mdct.silent_row
  for row in rows {
    for k in 0..4 { products[k] += row[k] * row[0] }
    for k in 0..4 { squares[k] += row[k] * row[k] }
  }

  Sums { products, energy: (squares[0] + squares[1] + squares[2] + squares[3]) / 2.0 }
}

inline fn add_past(now: Sums, past: Sums, bin_count: Int) -> Sums {
  if bin_count >= bins_per_estimate { return now }
  decay = F32(bins_per_estimate - bin_count) / F32(bins_per_estimate + bin_count)

  // The past counts for at most twice what it would in a steady sound. Otherwise a bang would lend
  // its direction to the quiet that follows it, for seconds.
  most_energy = 2.0 * now.energy * decay / (1.0 - decay)
  weight = if past.energy * decay > most_energy { most_energy / past.energy } else { decay }

  var products = mdct.silent_row
  for k in 0..4 { products[k] = now.products[k] + weight * past.products[k] }
  Sums { products, energy: now.energy + weight * past.energy }
}

inline fn estimate_of(sums: Sums) -> Estimate {
  intensity = Vector { front: sums.products[3], left: sums.products[1], up: sums.products[2] }
  directness = if sums.energy > 0.0 { intensity.dot(intensity).sqrt() / sums.energy } else { 0.0 }
  Estimate { intensity, diffuseness: 1.0 - directness }
}
