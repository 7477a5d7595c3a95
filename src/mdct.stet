// The modified discrete cosine transform (MDCT), of four channels side by side.
//
// Each frame's spectrum covers that frame and the one before it. The transform keeps energy, and
// adding up the overlapping halves of its inverse gives back the samples.

import math { pi, tau }

// The number of samples in a frame, and of bins in its spectrum.
pub const frame_size = 1024

// One sample or one bin of each channel, which is also one vector.
pub type Row = [F32; 4]
pub type Block = [Row; frame_size]

pub const silent_row: Row = [0.0; 4]
pub const silent_block: Block = [silent_row; frame_size]

// Whether the first channel is all zeros. In the encoder, that's the pressure.
pub spec fn is_silent(rows: [Row]) -> Bool {
  every row in rows { row[0] == 0.0 }
}

const half = frame_size / 2

// Zero times one of these is zero, which isn't true of every float.
pub type Weight = F32 where it.is_finite()

// The rising half of Vorbis's window.
pub const window = rising_window()

fn rising_window() -> [Weight; frame_size] {
  var weights: [Weight; frame_size] = [0.0; frame_size]
  for i in 0..frame_size {
    sine = (pi / 2.0 * (F64(i) + 0.5) / F64(frame_size)).sin()
    weights[i] = F32((pi / 2.0 * sine * sine).sin())
  }

  weights
}

// Works out the spectrum of two consecutive frames.
pub simd fn forward(earlier: Block, later: Block, edit spectrum: Block) {
  claim if is_silent(earlier) and is_silent(later) { is_silent(spectrum) }

  for i in 0..half {
    // The spectrum is filled from the middle outward.
    invariant if is_silent(earlier) and is_silent(later) {
      every bin in half - i..half + i { spectrum[bin][0] == 0.0 }
    }

    mirror = frame_size - 1 - i
    (low, high) = (window[i], window[mirror])
    spectrum[half + i] = mix(earlier[i], low, earlier[mirror], -high)
    spectrum[half - 1 - i] = mix(later[i], -high, later[mirror], -low)
  }

  cosine_transform(edit spectrum)
}

// What a spectrum adds to the frame that the next one completes.
pub type Overlap = [Row; half]

pub const no_overlap: Overlap = [silent_row; half]

// Replaces a spectrum with the samples of the earlier of its two frames.
pub simd fn inverse(edit block: Block, edit overlap: Overlap) {
  cosine_transform(edit block)

  for i in 0..half / 2 {
    // These two use the same four rows of the block, so they're done together.
    j = half - 1 - i
    (new_i, new_j) = (block[half + i], block[half + j])
    (kept_i, kept_j) = (overlap[i], overlap[j])
    (overlap[i], overlap[j]) = (block[j], block[i])
    unfold(edit block, i, new_i, kept_i)
    unfold(edit block, j, new_j, kept_j)
  }
}

inline fn unfold(edit block: Block, i: Int, new: Row, kept: Row) {
  mirror = frame_size - 1 - i
  (low, high) = (window[i], window[mirror])
  block[i] = mix(new, low, kept, -high)
  block[mirror] = mix(new, -high, kept, -low)
}

inline fn mix(a: Row, a_weight: F32, b: Row, b_weight: F32) -> Row {
  claim if a[0] == 0.0 and b[0] == 0.0 and a_weight.is_finite() and b_weight.is_finite() {
    result[0] == 0.0
  }

  var row = silent_row
  for k in 0..4 { row[k] = a[k] * a_weight + b[k] * b_weight }
  row
}

// A complex number for each channel: four real parts, and then four imaginary ones.
type Complex = [F32; 8]

spec fn is_zero(z: Complex) -> Bool { z[0] == 0.0 and z[4] == 0.0 }

spec fn are_zero(points: [Complex]) -> Bool {
  every point in points { is_zero(point) }
}

data Rotation { cosine: Weight, sine: Weight }

// Returns the clockwise rotations by start, start + step, and so on.
fn rotations(start: F64, step: F64, scale: F64) -> [Rotation; half] {
  var all = [Rotation { cosine: 0.0, sine: 0.0 }; half]
  for i in 0..half {
    angle = start + step * F64(i)
    all[i] = Rotation { cosine: F32(scale * angle.cos()), sine: F32(scale * angle.sin()) }
  }

  all
}

const bin_angle = pi / F64(frame_size)
const before_fft = rotations(bin_angle / 4.0, bin_angle, (2.0 / F64(frame_size)).sqrt())
const within_fft = rotations(0.0, tau / F64(half), 1.0)
const after_fft = rotations(0.0, bin_angle, 1.0)

// The orthonormal DCT-IV, which is its own inverse, by way of a complex FFT of half the size.
simd fn cosine_transform(edit block: Block) {
  claim if is_silent(old block) { is_silent(block) }

  var points = [[F32(0); 8]; half]
  for i in 0..half {
    invariant if is_silent(block) { are_zero(points) }

    var point = [F32(0); 8]
    for k in 0..4 { point[k] = block[2 * i][k] }
    for k in 0..4 { point[4 + k] = block[frame_size - 1 - 2 * i][k] }
    points[i] = rotate(point, before_fft[i])
  }

  // The FFT has three passes of radix 8.
  fft_pass(edit points, 64)
  fft_pass(edit points, 8)
  fft_pass(edit points, 1)

  for i in 0..half {
    // It leaves each result at the index that has the same octal digits in reverse.
    point = rotate(points[i % 8 * 64 + i / 8 % 8 * 8 + i / 64], after_fft[i])
    for k in 0..4 { block[2 * i][k] = point[k] }
    for k in 0..4 { block[frame_size - 1 - 2 * i][k] = -point[4 + k] }
  }
}

// The three passes share this code. Unrolled, they'd be more than the processor's cache holds.
simd fn fft_pass(edit points: [Complex; half], stride: Int) {
  require 1 <= stride <= 64
  claim if are_zero(old points) { are_zero(points) }

  groups = 64 / stride
  for group in 0..groups {
    for i in 0..stride {
      butterfly(edit points, group * 8 * stride + i, stride, i * groups)
    }
  }
}

// Replaces eight points with their DFT, and rotates the nth of them by n times `twiddle`.
inline fn butterfly(edit points: [Complex; half], first: Int, stride: Int, twiddle: Int) {
  claim if are_zero(old points) { are_zero(points) }

  var sums = [[F32(0); 8]; 4], differences = [[F32(0); 8]; 4]
  for n in 0..4 {
    invariant if are_zero(points) { are_zero(sums) and are_zero(differences) }

    (a, b) = (points[first + n * stride], points[first + (n + 4) * stride])
    (sums[n], differences[n]) = (add(a, b), subtract(a, b))
  }

  differences[1] = rotate(differences[1], within_fft[half / 8])
  differences[2] = quarter_turn(differences[2])
  differences[3] = rotate(differences[3], within_fft[3 * half / 8])

  (evens, odds) = (four_point_dft(sums), four_point_dft(differences))
  for n in 0..4 {
    var even = evens[n], odd = odds[n]
    if twiddle != 0 {
      even = rotate(even, within_fft[2 * n * twiddle])
      odd = rotate(odd, within_fft[(2 * n + 1) * twiddle])
    }

    points[first + 2 * n * stride] = even
    points[first + (2 * n + 1) * stride] = odd
  }
}

inline fn four_point_dft(z: [Complex; 4]) -> [Complex; 4] {
  claim if are_zero(z) { are_zero(result) }

  (a, b) = (add(z[0], z[2]), subtract(z[0], z[2]))
  (c, d) = (add(z[1], z[3]), quarter_turn(subtract(z[1], z[3])))
  [add(a, c), add(b, d), subtract(a, c), subtract(b, d)]
}

inline fn add(a: Complex, b: Complex) -> Complex {
  claim if is_zero(a) and is_zero(b) { is_zero(result) }

  var sum = [F32(0); 8]
  for k in 0..8 { sum[k] = a[k] + b[k] }
  sum
}

inline fn subtract(a: Complex, b: Complex) -> Complex {
  claim if is_zero(a) and is_zero(b) { is_zero(result) }

  var difference = [F32(0); 8]
  for k in 0..8 { difference[k] = a[k] - b[k] }
  difference
}

// Multiplies by -i.
inline fn quarter_turn(z: Complex) -> Complex {
  claim if is_zero(z) { is_zero(result) }

  signs: Complex = [1.0, 1.0, 1.0, 1.0, -1.0, -1.0, -1.0, -1.0]
  var turned = [F32(0); 8]
  for k in 0..8 { turned[k] = z[k ^ 4] * signs[k] }
  turned
}

inline fn rotate(z: Complex, rotation: Rotation) -> Complex {
  claim if is_zero(z) { is_zero(result) }

  turned = quarter_turn(z)
  var rotated = [F32(0); 8]
  for k in 0..8 {
    rotated[k] = z[k] * rotation.cosine + turned[k] * rotation.sine
  }

  rotated
}
