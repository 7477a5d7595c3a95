// Finds the bins that hold a steady tone, from the signs of their pulses.
//
// From frame to frame, a tone's bins follow a sine wave, so a bin's sign says something about the
// signs that follow it. In noise they're coin flips. Signs ignore loudness, so a steep rumble isn't
// taken for a tone, a bang doesn't hide one, and a hum's harmonics are each found however close.

import ./mdct { frame_size }
import ./pulses { Spectrum }

// For each bin, 1 if it holds a steady tone and 0 if it doesn't. A doubtful one is in between, so
// that a faint tone doesn't flicker.
pub type Steadiness = [F32; frame_size]

pub const no_tones: Steadiness = [0.0; frame_size]

// The number of frames that are judged together. It's the bits in a u64, and 1.4 seconds at 48 kHz.
pub const span = 64

// One judgment serves this many frames, in the middle of its span.
const stride = 16

// Signs are compared with those up to this many frames earlier.
const max_lag = 24

// Noise scores about 0.6, and passes the first of these in about one bin of a thousand. A tone with
// half the power of the narrowest band scores several times the second.
const doubtful_score: F32 = 2.0
const certain_score: F32 = 2.8

// Returns the first frame by which a frame is judged, and the one after the last. They reach ahead
// of it, so that a tone is known from its start.
pub fn frames_to_judge(frame: Size, frame_count: Size) -> (Size, Size) {
  claim result.0 <= result.1 <= frame_count

  end = min(max(frame / stride * stride + (span + stride) / 2, span), frame_count)
  (max(end - span, 0), end)
}

// Each bin has a bit for each frame of the latest span, with the newest lowest.
pub type Signs {
  has_pulses: [u64; frame_size] = [0; frame_size],
  is_negative: [u64; frame_size] = [0; frame_size],
}

pub fn Signs.new() -> Signs { Signs {} }

// Takes the next frame's pulses.
pub simd fn Signs.push(edit self, counts: Spectrum) {
  for bin, count in counts {
    @has_pulses[bin] = (@has_pulses[bin] <<% 1) | if count != 0.0 { 1 } else { 0 }
    @is_negative[bin] = (@is_negative[bin] <<% 1) | if count < 0.0 { 1 } else { 0 }
  }
}

pub simd fn Signs.steadiness(self) -> Steadiness {
  var steadiness = no_tones, below = compare(@has_pulses[0], @is_negative[0])
  for bin in 1..frame_size {
    // A tone is mostly in two neighboring bins, whose signs repeat alike, so they share a score.
    here = compare(@has_pulses[bin], @is_negative[bin])
    certainty = (score(below, here) - doubtful_score) / (certain_score - doubtful_score)
    steadiness[bin] = certainty.clamp(0.0, 1.0)
    steadiness[bin - 1] = max(steadiness[bin - 1], steadiness[bin])
    below = here
  }

  steadiness
}

// A saved judgment has a bit for each bin, lowest first, which is set if it may hold a tone.
pub const saved_size = frame_size / 8

pub fn save(steadiness: Steadiness, edit out: List<u8>) {
  claim out.size == old out.size + saved_size

  var bits = [u8(0); saved_size]
  for bin, value in steadiness {
    if value > 0.0 { bits[bin / 8] |= u8(1) << (bin % 8) }
  }

  out.extend(bits)
}

pub fn add_saved(saved: [u8], edit steadiness: Steadiness) {
  require saved.size == saved_size

  for bin in 0..frame_size {
    if (saved[bin / 8] >> (bin % 8)) & 1 == 1 { steadiness[bin] = 1.0 }
  }
}

// For each lag, how many more pairs of a bin's signs agree than differ. The count is of all pairs.
data Comparison { leads: [Lead; max_lag] = [0; max_lag], count: u16 = 0 }

type Lead = i32 where -span <= it <= span

inline fn compare(has_pulses: u64, is_negative: u64) -> Comparison {
  var comparison = Comparison {}
  if has_pulses == 0 { return comparison }
  for i in 0..max_lag {
    pairs = has_pulses & (has_pulses >> (i + 1))
    differing = is_negative ^ (is_negative >> (i + 1))
    (agree, differ) = ((pairs & ~differing).count_ones(), (pairs & differing).count_ones())
    comparison.leads[i] = i32(agree - differ)
    comparison.count += u16(agree + differ)
  }

  comparison
}

// Compares the average lead with what chance would give. A sum of squares would let a few lags
// decide, and a short burst of noise has only a few.
inline fn score(low: Comparison, high: Comparison) -> F32 {
  count = Int(low.count) + Int(high.count)
  if count == 0 { return 0.0 }

  var total: u32 = 0
  for i in 0..max_lag { total += (low.leads[i] + high.leads[i]).abs() }
  F32(total) * F32(total) / F32(max_lag * count)
}
