// Compresses the one channel of sound into whatever bits a frame has left.
//
// Each band is rounded to a step that grows as the square root of its loudness, so that a loud band
// hides more noise and is still the more exact. One gain scales all the steps, and is the finest
// that a search finds to fit. Bins that round to zero are played as noise, up to the band's level.

import math
import ./bands { Band, Level, Levels, band_count, max_level, unit_level }
import ./codes { Reader, Writer, written }
import ./pulses { Pulses, Spectrum }

// Each unit of gain widens the steps by 0.75 dB.
type Gain = Int where 0 <= it <= max_gain

const gain_bits = 7
const max_gain = (1 << gain_bits) - 1

// At this gain, the loudest band's step equals its loudness. At gain 0 it's 2^13 times smaller, and
// since no bin is over 18 times as loud as its band, none passes pulses.max_pulses.
const unit_gain = 104

// The fewest bits that `write` can make do with.
pub const min_bits = gain_bits + pulses.empty_bits

// We hear less detail in the highest bands, so they get this much more gain.
const extra_gain: [Gain; band_count] = [
  0, 0, 0, 0, 0, 0, 0, 0, 0, 1, 2, 3, 4, 5, 6, 8, 10, 12, 14, 18, 28,
]

// Writes a spectrum that has the given levels, in at most `room` bits.
pub simd fn write(spectrum: Spectrum, levels: Levels, room: Int, edit writer: Writer) {
  proved require room >= min_bits
  claim writer.position() <= (old writer).position() + room
  claim written(old writer).is_prefix_of(written(writer))

  var weighted = pulses.silent_spectrum
  for band, level in levels {
    if level == 0 { continue }
    (start, end) = bands.bins(band)
    weight = 1.0 / band_step(band, level)
    for bin in start..end { weighted[bin] = spectrum[bin] * weight }
  }

  // If no gain fits, there are no pulses, and the frame plays as noise of the right levels.
  var best = Pulses(), trial = Pulses(), low = 0, gain: Gain = max_gain
  loudest = loudest_level(levels)
  while low < gain {
    // Only a trial that fits is ever kept.
    invariant gain_bits + best.size_in_bits() <= room

    middle = (low + gain) / 2
    trial.round(weighted, 1.0 / frame_step(loudest, middle))
    if gain_bits + trial.bit_count() <= room {
      (best, gain) = (trial, middle)
    } else {
      low = middle + 1
    }
  }

  codes.put(edit writer, gain, gain_bits)
  best.write(weighted, edit writer)
}

// Reads a spectrum that has the given levels. The seed chooses its noise.
pub simd fn read(edit reader: Reader, levels: Levels, seed: u32, edit spectrum: Spectrum) {
  scale = frame_step(loudest_level(levels), reader.bits(gain_bits))
  pulses.read(edit reader, edit spectrum)

  for band, level in levels {
    (start, end) = bands.bins(band)
    if level == 0 {
      spectrum[start..end].fill(0.0)
      continue
    }

    step = band_step(band, level) * scale
    noise = noise_amplitude(spectrum[start..end], level, step)
    for bin in start..end {
      filler = if coin_flip(seed +% u32(bin)) { noise } else { -noise }
      spectrum[bin] = if spectrum[bin] == 0.0 { filler } else { spectrum[bin] * step }
    }
  }
}

// Reads just each bin's pulses, with their sign.
pub fn read_pulses(edit reader: Reader, edit counts: Spectrum) {
  _ = reader.bits(gain_bits)
  pulses.read(edit reader, edit counts)
}

// Returns how much noise a band's empty bins need to bring it up to its level.
inline fn noise_amplitude(counts: [F32], level: Level, step: F32) -> F32 {
  empty = counts.count(count => count == 0.0)
  wanted = F32(counts.size) * gain_factor(4 * (level - unit_level))
  missing = wanted - math.dot(counts, counts) * step * step
  if empty == 0 or missing <= 0.0 { return 0.0 }

  // Levels are rounded too, so without a limit, a finely coded tone could get loud noise.
  min((missing / F32(empty)).sqrt(), 0.35 * step)
}

inline fn coin_flip(seed: u32) -> Bool {
  mixed = seed *% 0x9e37_79b1
  (mixed ^ (mixed >> 15)) *% 0x85eb_ca6b >= 1 << 31
}

fn loudest_level(levels: Levels) -> Level {
  var loudest: Level = 0
  for level in levels { loudest = max(loudest, level) }
  loudest
}

// A band's step is the product of these two.
fn band_step(band: Band, level: Level) -> F32 { gain_factor(level - unit_level + extra_gain[band]) }

fn frame_step(loudest: Level, gain: Gain) -> F32 {
  gain_factor(loudest - unit_level + gain - unit_gain)
}

// Returns 2^(gain / 8).
fn gain_factor(gain: Int) -> F32 {
  require -4 * max_level <= gain <= 4 * max_level

  eighth_octaves[gain & 7] * F32.from_bits(u32((gain >> 3) + 127) << 23)
}

const eighth_octaves: [F32; 8] = [
  1.0, 1.0905077, 1.1892071, 1.2968396, 1.4142135, 1.5422108, 1.6817929, 1.8340081,
]
