// The frequency bands, and how loud each one is.

import math
import ./codes { Reader, Writer, bits_of, written }
import ./mdct { frame_size }
import ./pulses { Spectrum }

pub const band_count = 21

pub type Band = Int where 0 <= it < band_count
pub type Edge = Int where 0 <= it <= frame_size

// Bands widen with frequency, roughly as the ear's do. At 48 kHz a bin is 23 Hz wide.
const edges: [Edge; band_count + 1] = [
  0, 4, 8, 12, 16, 24, 32, 40, 48, 64, 80, 96, 128, 160, 192, 256, 320, 384, 512, 640, 768, 1024,
]

// Returns a band's first bin, and the one after its last.
pub inline fn bins(band: Band) -> (Edge, Edge) {
  claim result.0 + 4 <= result.1
  claim (band == 0 or result.0 >= 4) and (band == band_count - 1 or result.1 < frame_size)

  (edges[band], edges[band + 1])
}

// A band's loudness, in steps of 1.5 dB from -138 dB to +51 dB. Level 0 is silence.
pub type Level = Int where 0 <= it <= max_level
pub type Levels = [Level; band_count]

pub const silent_levels: Levels = [0; band_count]

const level_bits = 7
pub const max_level = (1 << level_bits) - 1

// The level of a band whose bins are all 1.
pub const unit_level = 93

pub fn measure_levels(spectrum: Spectrum) -> Levels {
  claim if every value in spectrum { value == 0.0 } { result == silent_levels }

  var levels = silent_levels
  for band in 0..band_count {
    // Zeros would measure as level 0 anyway, but a proof can't see that through `math.dot`.
    (start, end) = bins(band)
    if spectrum[start..end].all(value => value == 0.0) { continue }
    power = math.dot(spectrum[start..end], spectrum[start..end]) / F32(end - start)

    // Anything below level 1 is silence. The loudest samples allowed reach about the top level.
    levels[band] = (2.0 * power.log2() + F32(unit_level) + 0.5).to_int_clamped(0, max_level)
  }

  levels
}

// A level that's near the one below it is written as a 1 and its difference. Any other is written
// as a 0 and the level itself.
const difference_bits = 3
const largest_fall = 4

pub const max_levels_bits = band_count * (1 + level_bits)

spec fn level_code(level: Level, previous: Level) -> [Int] {
  opaque

  difference = (level - previous + largest_fall) & max_level
  if difference < 1 << difference_bits {
    bits_of(1, 1) + bits_of(difference, difference_bits)
  } else {
    bits_of(0, 1) + bits_of(level, level_bits)
  }
}

// The bits of the levels from one band up.
pub spec fn levels_code(levels: Levels, from: Int) -> [Int] {
  decreases band_count - from

  if not (0 <= from < band_count) { return [] }
  level_code(levels[from], if from == 0 { 0 } else { levels[from - 1] })
    + levels_code(levels, from + 1)
}

pub fn write_levels(levels: Levels, edit writer: Writer) {
  claim writer.position() <= (old writer).position() + max_levels_bits
  claim written(writer) == written(old writer) + levels_code(levels, 0)

  var previous: Level = 0
  for band, level in levels {
    invariant writer.position() <= (old writer).position() + band * (1 + level_bits)
    invariant previous == if band == 0 { 0 } else { levels[band - 1] }
    invariant written(writer) + levels_code(levels, band)
      == written(old writer) + levels_code(levels, 0)

    write_level(level, previous, edit writer)
    previous = level
  }
}

inline fn write_level(level: Level, previous: Level, edit writer: Writer) {
  claim writer.position() <= (old writer).position() + 1 + level_bits
  claim written(writer) == written(old writer) + level_code(level, previous)

  difference = (level - previous + largest_fall) & max_level
  if difference < 1 << difference_bits {
    codes.put(edit writer, 2 * difference + 1, 1 + difference_bits)
  } else {
    codes.put(edit writer, 2 * level, 1 + level_bits)
  }
}

pub fn read_levels(edit reader: Reader) -> Levels {
  spec start = (old reader).rest()

  claim every wanted: Levels {
    if levels_code(wanted, 0).is_prefix_of(start) {
      result == wanted and start == levels_code(wanted, 0) + reader.rest()
    }
  }

  var levels: Levels = [0; band_count], level: Level = 0
  for band in 0..band_count {
    invariant level == if band == 0 { 0 } else { levels[band - 1] }
    invariant every wanted: Levels {
      if levels_code(wanted, 0).is_prefix_of(start) {
        (every done in 0..band { levels[done] == wanted[done] })
          and reader.rest() == levels_code(wanted, band) + start[levels_code(wanted, 0).size..]
      }
    }

    level = read_level(edit reader, level)
    levels[band] = level
  }

  levels
}

inline fn read_level(edit reader: Reader, previous: Level) -> Level {
  claim every wanted: Level {
    if level_code(wanted, previous).is_prefix_of((old reader).rest()) {
      result == wanted and (old reader).rest() == level_code(wanted, previous) + reader.rest()
    }
  }

  if reader.bits(1) == 1 {
    // Differences wrap around, so that every one is valid.
    (previous + reader.bits(difference_bits) - largest_fall) & max_level
  } else {
    reader.bits(level_bits)
  }
}
