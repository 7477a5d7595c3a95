// Codes a spectrum that has been rounded to whole numbers. A bin of 3 or -3 has three "pulses".
//
// First comes the number of pulses in the whole spectrum, then how many are in its lower half, and
// so on down to single bins (binary interpolative coding). Last come the signs. An empty stretch
// costs nothing and a lone peak costs little, so both wash and birdsong need no table of odds.

import masks
import ./codes { Reader, Writer, written }
import ./mdct { frame_size }

// One channel's spectrum.
pub type Spectrum = [F32; frame_size]

pub const silent_spectrum: Spectrum = [0.0; frame_size]

// The most pulses that a bin can have. A whole spectrum of these fits in a u32.
pub const max_pulses = 1 << 18

// The total is written after this many bits that give its width.
const total_width_bits = 5

// What a spectrum with no pulses takes.
pub const empty_bits = total_width_bits

// A binary tree whose root is at 1, and whose leaves are the bins. Node n is the sum of nodes 2n
// and 2n + 1.
type Sums = [u32; 2 * frame_size]

pub type Pulses { sums: Sums = [0; 2 * frame_size] }

pub fn Pulses.new() -> Pulses {
  claim result.size_in_bits() == empty_bits

  empty = Pulses {}
  prove every group in 0..group_count + 1 { sign_bits(empty.sums, group) == 0 }
  empty
}

// Rounds each bin times `scale`. It leans toward zero, which saves more bits than it adds noise.
pub simd fn Pulses.round(edit self, spectrum: Spectrum, scale: F32) {
  for bin in 0..frame_size {
    @sums[frame_size + bin] = u32((spectrum[bin].abs() * scale + 0.4).to_int_clamped(0, max_pulses))
  }

  for depth in reverse 0..10 {
    first = 1 << depth
    add_pairs(@sums[2 * first..4 * first], edit @sums[first..2 * first])
  }
}

inline fn add_pairs(children: [u32], edit parents: [u32]) {
  require children.size == 2 * parents.size

  // This can't wrap, because of max_pulses.
  for i in 0..parents.size { parents[i] = children[2 * i] +% children[2 * i + 1] }
}

// How many bits `write` takes.
pub spec fn Pulses.size_in_bits(self) -> Int {
  total_bits(@sums) + split_bits(@sums, frame_size) + sign_bits(@sums, group_count)
}

spec fn total_bits(sums: Sums) -> Int { total_width_bits + sums[1].bit_width() }

// The bits of the nodes before `end`.
spec fn split_bits(sums: Sums, end: Int) -> Int {
  if not (1 < end <= frame_size) { return 0 }
  split_bits(sums, end - 1) + codes.width(sums[2 * (end - 1)], sums[end - 1])
}

// The bits of the groups before `end`.
spec fn sign_bits(sums: Sums, end: Int) -> Int {
  if not (0 < end <= group_count) { return 0 }
  sign_bits(sums, end - 1) + occupied(sums, frame_size + 32 * (end - 1)).count_ones()
}

pub simd fn Pulses.bit_count(self) -> Int {
  claim result == @size_in_bits()
  claim result <= 1 << 32

  var bits = u32(total_width_bits + @sums[1].bit_width())
  for node in 1..frame_size { bits += codes.width(@sums[2 * node], @sums[node]) }

  for group in 0..group_count {
    bits += u32(occupied(@sums, frame_size + 32 * group).count_ones())
  }

  bits
}

// Writes the pulses, with the signs of the spectrum that they were rounded from.
pub simd fn Pulses.write(self, spectrum: Spectrum, edit writer: Writer) {
  claim writer.position() == (old writer).position() + @size_in_bits()
  claim written(old writer).is_prefix_of(written(writer))

  total = @sums[1]
  codes.put(edit writer, total.bit_width(), total_width_bits)
  codes.put(edit writer, total, total.bit_width())

  spec splits_start = writer.position()
  for node in 1..frame_size {
    invariant writer.position() == splits_start + split_bits(@sums, node)

    codes.put_up_to(edit writer, @sums[2 * node], @sums[node])
  }

  spec signs_start = writer.position()
  for group in 0..group_count {
    invariant writer.position() == signs_start + sign_bits(@sums, group)

    bins = occupied(@sums, frame_size + 32 * group)
    negatives = masks.bitmask_x32(k => spectrum[32 * group + k] < 0.0)
    codes.put(edit writer, gather_bits(negatives, bins), bins.count_ones())
  }
}

// Sets each bin of the spectrum to its pulses, with their sign.
pub simd fn read(edit reader: Reader, edit spectrum: Spectrum) {
  var sums: Sums = [0; 2 * frame_size]
  sums[1] = reader.bits(reader.bits(total_width_bits))

  for node in 1..32 { split(edit sums, node, edit reader) }

  // Lower down, many nodes are empty, and only the others are visited.
  for first in 32..frame_size by 32 {
    var nodes = occupied(sums, first)
    while nodes != 0 {
      split(edit sums, first + nodes.trailing_zeros(), edit reader)
      nodes &= nodes - 1
    }
  }

  for bin in 0..frame_size { spectrum[bin] = F32(i32.wrap(sums[frame_size + bin])) }
  for group in 0..group_count {
    var bins = occupied(sums, frame_size + 32 * group)
    var signs = reader.bits(bins.count_ones())
    while bins != 0 {
      spectrum[32 * group + bins.trailing_zeros()] *= sign_factors[signs & 1]
      signs >>= 1
      bins &= bins - 1
    }
  }
}

inline fn split(edit sums: Sums, node: Int, edit reader: Reader) {
  total = sums[node]
  lower = reader.up_to(total)
  (sums[2 * node], sums[2 * node + 1]) = (lower, total - lower)
}

// Signs are handled in groups of 32 bins, and only a bin with pulses has one.
const group_count = frame_size / 32
const sign_factors: [F32; 2] = [1.0, -1.0]

// Returns a bit for each of 32 nodes that has pulses.
inline fn occupied(sums: Sums, first: Int) -> u32 {
  require 0 <= first <= sums.size - 32

  masks.bitmask_x32(k => sums[first + k] != 0)
}

// Returns the bits of a word that are under a mask, moved together at the low end.
inline fn gather_bits(word: u32, mask: u32) -> u32 {
  var gathered: u32 = 0, rest = mask, place: u32 = 1
  while rest != 0 {
    gathered |= place *% ((word >> rest.trailing_zeros()) & 1)
    place <<%= 1
    rest &= rest - 1
  }

  gathered
}
