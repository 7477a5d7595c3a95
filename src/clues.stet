// Each band's spread and direction, as a frame stores them.
//
// A frame has the spreads first. The directions' precisions follow from those and the allowance, so
// the player works them out as the encoder did, and they take no bits.

import ./analysis { Estimates }
import ./bands { Levels, band_count }
import ./codes { Reader, Writer }
import ./directions { Precision, Vector, max_precision }

// The most bits that a frame may take. The least leaves room for every band's level and clues, and
// the most is the size of a frame of uncompressed 16-bit sound.
pub type Allowance = Int where 512 <= it <= 16_384

// A band's diffuseness, rounded to one of eight steps.
pub type Spread = Int where 0 <= it <= max_spread

const spread_bits = 3
const max_spread = (1 << spread_bits) - 1

// The steps are closer near 0, where a little wash is easiest to hear.
const diffusenesses: [F32; max_spread + 1] = [0.0, 0.04, 0.12, 0.25, 0.42, 0.6, 0.78, 1.0]

fn spread_of(diffuseness: F32) -> Spread {
  Int(diffuseness >= 0.015)
    + Int(diffuseness >= 0.075)
    + Int(diffuseness >= 0.18)
    + Int(diffuseness >= 0.33)
    + Int(diffuseness >= 0.51)
    + Int(diffuseness >= 0.69)
    + Int(diffuseness >= 0.84)
}

pub data Clue { spread: Spread, precision: Precision, direction: Vector }
pub type Clues = [Clue; band_count]

pub fn Clue.diffuseness(self) -> F32 { diffusenesses[@spread] }

// A silent band stores nothing, and is taken to have this.
const no_clue = Clue {
  spread: max_spread,
  precision: 0,
  direction: Vector { front: 0.0, left: 0.0, up: 0.0 },
}

// How many precisions every band gives up, so that a frame's directions fit their share of it.
type Cut = Int where 0 <= it <= max_cut

const max_cut = 6  // This is enough for the smallest frame, even if every band is sharp.

fn precision_for(spread: Spread, cut: Cut) -> Precision {
  if spread == max_spread { 0 } else { max(max_precision - spread - cut, 1) }
}

fn direction_bits(clues: Clues, cut: Cut) -> Int {
  clues.sum(clue => directions.max_bits(precision_for(clue.spread, cut)))
}

// Directions get up to a quarter of the frame, and the rest is kept for the sound.
fn cut_for(clues: Clues, allowance: Allowance) -> Cut {
  claim direction_bits(clues, result) <= allowance / 4

  for cut in 0..max_cut {
    if direction_bits(clues, cut) <= allowance / 4 { return cut }
  }

  max_cut
}

// A band that's more spread never has a finer direction, and the sharpest beats pure wash.
spec fn favors_sharp_bands(clues: Clues) -> Bool {
  every a in clues {
    every b in clues {
      (if a.spread >= b.spread { a.precision <= b.precision })
        and (if a.spread == 0 and b.spread == max_spread { a.precision > b.precision })
    }
  }
}

pub spec fn most_direction_bits(clues: [Clue]) -> Int {
  clues.sum(clue => directions.max_bits(clue.precision))
}

fn set_precisions(edit clues: Clues, allowance: Allowance) {
  claim most_direction_bits(clues) <= allowance / 4
  claim favors_sharp_bands(clues)
  claim every band in 0..band_count { clues[band].spread == (old clues)[band].spread }

  cut = cut_for(clues, allowance)
  for band in 0..band_count {
    clues[band].precision = precision_for(clues[band].spread, cut)
  }
}

// Rounds each band's diffuseness, and chooses how precisely to store its direction.
pub fn choose(estimates: Estimates, levels: Levels, allowance: Allowance) -> Clues {
  claim most_direction_bits(result) <= allowance / 4
  claim favors_sharp_bands(result)

  // However small the frame, a band that's mostly direct sound keeps its direction.
  claim every band in 0..band_count {
    if levels[band] > 0 and estimates[band].diffuseness <= 0.5 { result[band].precision > 0 }
  }

  // The rule also holds for the diffuseness that was measured, before it was rounded.
  claim every a in 0..band_count {
    every b in 0..band_count {
      if levels[b] > 0 and estimates[a].diffuseness >= estimates[b].diffuseness {
        result[a].precision <= result[b].precision
      }
    }
  }

  var clues = [no_clue; band_count]
  for band, estimate in estimates {
    if levels[band] == 0 { continue }
    clues[band].spread = spread_of(estimate.diffuseness)
    clues[band].direction = estimate.intensity
  }

  set_precisions(edit clues, allowance)
  clues
}

pub fn write(clues: Clues, levels: Levels, edit writer: Writer) {
  claim writer.position()
    <= (old writer).position() + band_count * spread_bits + most_direction_bits(clues)

  for band, clue in clues {
    invariant writer.position() <= (old writer).position() + band * spread_bits

    if levels[band] > 0 { writer.put(clue.spread, spread_bits) }
  }

  for clue in clues {
    directions.write(clue.direction, clue.precision, edit writer)
  }
}

pub fn read(edit reader: Reader, levels: Levels, allowance: Allowance) -> Clues {
  claim favors_sharp_bands(result)

  var clues = [no_clue; band_count]
  for band, level in levels {
    if level > 0 { clues[band].spread = reader.bits(spread_bits) }
  }

  set_precisions(edit clues, allowance)
  for band in 0..band_count {
    clues[band].direction = directions.read(edit reader, clues[band].precision)
  }

  clues
}
