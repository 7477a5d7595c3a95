// Codes a spectrum that has been rounded to whole numbers. A bin of 3 or -3 has three "pulses".
//
// First comes the number of pulses in the whole spectrum, then how many are in its lower half, and
// so on down to single bins (binary interpolative coding). Last come the signs. An empty stretch
// costs nothing and a lone peak costs little, so both wash and birdsong need no table of odds.

import ./codes { Reader, Writer }
import ./mdct { frame_size }

// One channel's spectrum.
pub type Spectrum = [F32; frame_size]

pub const silent_spectrum: Spectrum = [0.0; frame_size]

// The most pulses that a bin can have. A whole spectrum of these fits in a u32.
pub const max_pulses = 1 << 18

// The total is written after this many bits that give its width.
const total_width_bits = 5

// What a spectrum with no pulses takes.
pub const empty_bits = total_width_bits

// A binary tree whose root is at 1, and whose leaves are the bins. Node n is the sum of nodes 2n
// and 2n + 1.
type Sums = [u32; 2 * frame_size]

pub type Pulses { sums: Sums = [0; 2 * frame_size] }

pub fn Pulses.new() -> Pulses { Pulses {} }

// Rounds each bin times `scale`. It leans toward zero, which saves more bits than it adds noise.
pub simd fn Pulses.round(edit self, spectrum: Spectrum, scale: F32) {
  for bin in 0..frame_size {
    @sums[frame_size + bin] = u32((spectrum[bin].abs() * scale + 0.4).to_int_clamped(0, max_pulses))
  }

  for depth in reverse 0..10 {
    first = 1 << depth
    add_pairs(@sums[2 * first..4 * first], edit @sums[first..2 * first])
  }
}

inline fn add_pairs(children: [u32], edit parents: [u32]) {
  require children.size == 2 * parents.size

  // This can't wrap, because of max_pulses.
  for i in 0..parents.size { parents[i] = children[2 * i] +% children[2 * i + 1] }
}

// Returns how many bits `write` takes.
pub simd fn Pulses.bit_count(self) -> Int {
  var bits = u32(total_width_bits + @sums[1].bit_width())
  for node in 1..frame_size { bits += codes.width(@sums[2 * node], @sums[node]) }
  for bin in 0..frame_size { bits += min(@sums[frame_size + bin], 1) }
  bits
}

// Writes the pulses, with the signs of the spectrum that they were rounded from.
pub simd fn Pulses.write(self, spectrum: Spectrum, edit writer: Writer) {
  total = @sums[1]
  writer.put(total.bit_width(), total_width_bits)
  writer.put(total, total.bit_width())

  for node in 1..frame_size { codes.put_up_to(edit writer, @sums[2 * node], @sums[node]) }
  for bin in 0..frame_size {
    writer.put(Int(spectrum[bin] < 0.0), min(@sums[frame_size + bin], 1))
  }
}

// Sets each bin of the spectrum to its pulses, with their sign.
pub simd fn read(edit reader: Reader, edit spectrum: Spectrum) {
  var sums: Sums = [0; 2 * frame_size]
  sums[1] = reader.bits(reader.bits(total_width_bits))

  for node in 1..frame_size {
    lower = reader.up_to(sums[node])
    (sums[2 * node], sums[2 * node + 1]) = (lower, sums[node] - lower)
  }

  for bin in 0..frame_size {
    count = sums[frame_size + bin]
    sign = 1 - 2 * Int(reader.bits(min(count, 1)))
    spectrum[bin] = F32(sign * count)
  }
}
