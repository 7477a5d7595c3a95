// Rounds samples to 16 bits. A faint hiss is added first, so that the rounding's error has nothing
// to do with the sound.

import splitmix

// The steps from zero to a sample of 1.
const full_scale = 32_768.0

// A place in an endless hiss. Each pair's hiss comes from its number alone, so it's the same
// however the pairs are split among buffers.
pub type Dither { seed: u32, pair: u64 = 0 }

pub fn Dither.new(seed: u32) -> Dither { Dither { seed } }

pub fn Dither.seek(edit self, pair: Size) { @pair = u64(pair) }
pub fn Dither.skip(edit self, pairs: Size) { @pair = @pair +% u64(pairs) }

// Converts the pairs from this place on. A silent pair gets no hiss, so silence stays exact zeros.
pub fn Dither.convert(self, samples: [F32], edit out: [i16]) {
  require samples.size == out.size, out.size % 2 == 0
  claim every i in 0..out.size { follows(out[i], samples[i]) }
  claim every i in 0..out.size {
    if samples[i / 2 * 2] == 0.0 and samples[i / 2 * 2 + 1] == 0.0 { out[i] == 0 }
  }

  first = (u64(@seed) << 32) +% @pair
  for i in 0..out.size / 2 {
    (left, right) = (samples[2 * i], samples[2 * i + 1])
    is_silent = left == 0.0 and right == 0.0
    bits = splitmix.mix((first +% u64(i)) *% splitmix.increment)
    out[2 * i] = if is_silent { 0 } else { nearest_step(left, triangular(u32.wrap(bits))) }
    out[2 * i + 1] = if is_silent { 0 } else { nearest_step(right, triangular(u32(bits >> 32))) }
  }
}

// Whether a 16-bit value is near its sample, or else is at the limit on the sample's own side.
spec fn follows(whole: i16, sample: F32) -> Bool {
  (if sample.abs() <= 1.001 {
    (F64(whole) - (32_768.0 * F64(sample)).clamp(-32_768.0, 32_767.0)).abs() <= 1.51
  })
    and (if sample > 1.001 { whole == 32_767 })
    and (if sample < -1.001 { whole == -32_768 })
}

// Turns random bits into up to a step of hiss each way, as the difference of two even draws.
inline fn triangular(bits: u32) -> F64 {
  claim result.abs() <= 1.0

  (F64(bits >> 16) - F64(bits & 0xffff)) / 65_536.0
}

// This works in F64, since near full scale an F32 has too few bits left for the hiss.
inline fn nearest_step(sample: F32, hiss: F64) -> i16 {
  proved require hiss.abs() <= 1.0
  claim follows(result, sample)

  // Counting from half a step below the lowest value makes cutting off the fraction round it.
  raised = F64(sample) * full_scale + hiss + 32_768.5
  i16(raised.to_int_clamped(0, 65_535) - 32_768)
}
