// Each band's spread and direction, as a frame stores them.
//
// A frame has the spreads first. The directions' precisions follow from those and the allowance, so
// the player works them out as the encoder did, and they take no bits.

import ./bands { Levels, band_count }
import ./codes { Reader, Writer, bits_of, written }
import ./directions { Precision, Vector, max_precision }

part proofs/clues

// The most bits that a frame may take. The least leaves room for every band's level and clues, and
// the most is the size of a frame of uncompressed 16-bit sound.
pub type Allowance = Int where 512 <= it <= 16_384

// A band's diffuseness, rounded to one of eight steps.
pub type Spread = Int where 0 <= it <= max_spread

const spread_bits = 3
const max_spread = (1 << spread_bits) - 1

// The most bits that a frame's directions may take. The rest is kept for the sound.
pub fn direction_budget(allowance: Allowance) -> Size {
  // It's a quarter of the frame.
  claim 4 * result <= allowance < 4 * (result + 1)

  allowance / 4
}

// The most bits that a frame's clues take.
pub fn max_bits(allowance: Allowance) -> Size {
  band_count * spread_bits + direction_budget(allowance)
}

// The steps are closer near 0, where a little wash is easiest to hear.
const diffusenesses: [F32; max_spread + 1] = [0.0, 0.04, 0.12, 0.25, 0.42, 0.6, 0.78, 1.0]

// A diffuseness that reaches threshold n is rounded to a spread above n. Each is about halfway
// between two steps, apart from the last.
pub const thresholds: [F32; max_spread] = [0.015, 0.075, 0.18, 0.33, 0.51, 0.69, 0.84]

fn spread_of(diffuseness: F32) -> Spread { thresholds.count(threshold => diffuseness >= threshold) }

// Where a band is to be heard, and how widely. The direction is a unit vector, or zero for none.
pub data Placement { direction: Vector, diffuseness: F32 }
pub type Placements = [Placement; band_count]

// A placement as it's stored.
pub data Clue { spread: Spread, precision: Precision, direction: Vector }
pub type Clues = [Clue; band_count]

pub fn Clue.diffuseness(self) -> F32 { diffusenesses[@spread] }

// A silent band stores nothing, and is taken to have this.
const no_clue = Clue {
  spread: max_spread,
  precision: 0,
  direction: Vector { front: 0.0, left: 0.0, up: 0.0 },
}

// How many precisions every band gives up, so that a frame's directions fit their share of it.
pub type Cut = Int where 0 <= it <= max_cut

pub const max_cut = 6  // This is enough for the smallest frame, even if every band is sharp.

fn precision_for(spread: Spread, cut: Cut) -> Precision {
  if spread == max_spread { 0 } else { max(max_precision - spread - cut, 1) }
}

pub fn direction_bits(clues: Clues, cut: Cut) -> Int {
  clues.sum(clue => directions.max_bits(precision_for(clue.spread, cut)))
}

// Returns the least cut at which the directions fit their budget.
pub fn cut_for(clues: Clues, allowance: Allowance) -> Cut {
  claim direction_bits(clues, result) <= direction_budget(allowance)
  claim max_precision - result >= min(allowance / 84 - 3, 9)
  claim every smaller in 0..result { direction_bits(clues, smaller) > direction_budget(allowance) }

  for cut in 0..max_cut {
    if direction_bits(clues, cut) <= direction_budget(allowance) { return cut }
  }

  max_cut
}

// A band that's more spread never has a finer direction, and the sharpest beats pure wash.
pub spec fn favors_sharp_bands(clues: Clues) -> Bool {
  every a in clues {
    every b in clues {
      (if a.spread >= b.spread { a.precision <= b.precision })
        and (if a.spread == 0 and b.spread == max_spread { a.precision > b.precision })
    }
  }
}

pub spec fn most_direction_bits(clues: [Clue]) -> Int {
  clues.sum(clue => directions.max_bits(clue.precision))
}

// Whether a player can work out all that a frame leaves out: the precisions, and the spreads of
// silent bands.
pub spec fn can_be_stored(clues: Clues, levels: Levels, allowance: Allowance) -> Bool {
  has_precisions(clues, allowance)
    and every band in 0..band_count { levels[band] > 0 or clues[band].spread == max_spread }
}

spec fn has_precisions(clues: Clues, allowance: Allowance) -> Bool {
  cut = cut_for(clues, allowance)
  every band in 0..band_count {
    clues[band].precision == precision_for(clues[band].spread, cut)
  }
}

spec fn has_same_spreads(a: Clues, b: Clues) -> Bool {
  every band in 0..band_count { a[band].spread == b[band].spread }
}

spec fn has_same_precisions(a: Clues, b: Clues) -> Bool {
  every band in 0..band_count { a[band].precision == b[band].precision }
}

fn set_precisions(edit clues: Clues, allowance: Allowance) {
  claim has_precisions(clues, allowance)
  claim most_direction_bits(clues) <= direction_budget(allowance)
  claim favors_sharp_bands(clues)
  claim has_same_spreads(clues, old clues)
  claim every band in 0..band_count {
    identical(clues[band].direction, (old clues)[band].direction)
  }

  cut = cut_for(clues, allowance)
  for band in 0..band_count {
    clues[band].precision = precision_for(clues[band].spread, cut)
  }

  proof spreads_decide_cut(clues, old clues, allowance)
}

// Rounds each band's diffuseness, and chooses how precisely to store its direction.
pub fn choose(placements: Placements, levels: Levels, allowance: Allowance) -> Clues {
  claim most_direction_bits(result) <= direction_budget(allowance)
  claim favors_sharp_bands(result)
  claim can_be_stored(result, levels, allowance)

  // However small the frame, a band that's mostly direct sound keeps its direction.
  claim every band in 0..band_count {
    if levels[band] > 0 and placements[band].diffuseness <= 0.5 { result[band].precision > 0 }
  }

  // A lone source gets the finest grid that all the bands could have, at 4 * 21 bits of allowance
  // for each bit of a direction. README.md's table of angles rests on this.
  claim every band in 0..band_count {
    if levels[band] > 0 and placements[band].diffuseness <= 0.01 {
      result[band].precision >= min(allowance / 84 - 3, 9)
    }
  }

  // The rule also holds for the diffuseness as it was before it was rounded.
  claim every a in 0..band_count {
    every b in 0..band_count {
      if levels[b] > 0 and placements[a].diffuseness >= placements[b].diffuseness {
        result[a].precision <= result[b].precision
      }
    }
  }

  var clues = [no_clue; band_count]
  for band, placement in placements {
    if levels[band] == 0 { continue }
    clues[band].spread = spread_of(placement.diffuseness)
    clues[band].direction = placement.direction
  }

  set_precisions(edit clues, allowance)
  clues
}

// The cut of a frame in which every band is sharp. The bands then share the budget equally, and
// each step of the cut takes one bit from the finest direction.
pub fn most_cut(allowance: Allowance) -> Cut {
  max(directions.max_bits(max_precision) - direction_budget(allowance) / band_count, 0)
}

// Rounds the directions to the grids of a larger cut, but never a larger one than a hiss would get.
pub fn coarsen(edit clues: Clues, cut: Cut, allowance: Allowance) {
  claim has_same_spreads(clues, old clues)
  claim every band in 0..band_count {
    clues[band].precision == min(
      (old clues)[band].precision,
      precision_for(clues[band].spread, min(cut, most_cut(allowance))),
    )
  }

  for edit clue in clues {
    precision = precision_for(clue.spread, min(cut, most_cut(allowance)))
    if precision < clue.precision {
      (clue.precision, clue.direction) = (precision, directions.rounded(clue.direction, precision))
    }
  }
}

// The bits of the spreads from one band up.
spec fn spreads_code(clues: Clues, levels: Levels, from: Int) -> [Int] {
  decreases band_count - from

  if not (0 <= from < band_count) { return [] }
  bits_of(clues[from].spread, if levels[from] > 0 { spread_bits } else { 0 })
    + spreads_code(clues, levels, from + 1)
}

// The bits of the directions from one band up.
spec fn directions_code(clues: Clues, from: Int) -> [Int] {
  decreases band_count - from

  if not (0 <= from < band_count) { return [] }
  directions.code(clues[from].direction, clues[from].precision) + directions_code(clues, from + 1)
}

pub spec fn code(clues: Clues, levels: Levels) -> [Int] {
  spreads_code(clues, levels, 0) + directions_code(clues, 0)
}

pub fn write(clues: Clues, levels: Levels, edit writer: Writer) {
  claim writer.position()
    <= (old writer).position() + band_count * spread_bits + most_direction_bits(clues)
  claim written(writer) == written(old writer) + code(clues, levels)

  write_spreads(clues, levels, edit writer)
  write_directions(clues, edit writer)
}

inline fn write_spreads(clues: Clues, levels: Levels, edit writer: Writer) {
  claim writer.position() <= (old writer).position() + band_count * spread_bits
  claim written(writer) == written(old writer) + spreads_code(clues, levels, 0)

  for band, clue in clues {
    invariant written(writer) + spreads_code(clues, levels, band)
      == written(old writer) + spreads_code(clues, levels, 0)

    if levels[band] > 0 { codes.put(edit writer, clue.spread, spread_bits) }
  }
}

inline fn write_directions(clues: Clues, edit writer: Writer) {
  claim writer.position() <= (old writer).position() + most_direction_bits(clues)
  claim written(writer) == written(old writer) + directions_code(clues, 0)

  for band, clue in clues {
    invariant writer.position() <= (old writer).position() + most_direction_bits(clues[..band])
    invariant written(writer) + directions_code(clues, band)
      == written(old writer) + directions_code(clues, 0)

    directions.write(clue.direction, clue.precision, edit writer)
  }
}

// Whether a band's clue is the one that was chosen, with its direction rounded to the grid.
pub spec fn Clue.is_stored_form_of(self, chosen: Clue) -> Bool {
  @spread == chosen.spread
    and @precision == chosen.precision
    and identical(@direction, directions.rounded(chosen.direction, chosen.precision))
}

pub fn read(edit reader: Reader, levels: Levels, allowance: Allowance) -> Clues {
  claim favors_sharp_bands(result)
  claim every chosen: Clues {
    if can_be_stored(chosen, levels, allowance)
        and code(chosen, levels).is_prefix_of((old reader).rest()) {
      every band in 0..band_count { result[band].is_stored_form_of(chosen[band]) }
    }
  }

  var clues = read_spreads(edit reader, levels)
  set_precisions(edit clues, allowance)
  prove every chosen: Clues {
    if can_be_stored(chosen, levels, allowance)
        and code(chosen, levels).is_prefix_of((old reader).rest()) {
      has_same_spreads(clues, chosen)
        and has_same_precisions(clues, chosen)
        and directions_code(chosen, 0).is_prefix_of(reader.rest())
    }
  } by {
    spreads_decide_cut(clues, chosen, allowance)
  }

  read_directions(edit reader, edit clues)
  clues
}

inline fn read_spreads(edit reader: Reader, levels: Levels) -> Clues {
  spec start = (old reader).rest()

  claim every band in 0..band_count { levels[band] > 0 or result[band].spread == max_spread }
  claim every chosen: Clues {
    if spreads_code(chosen, levels, 0).is_prefix_of(start) {
      (every band in 0..band_count {
        levels[band] == 0 or result[band].spread == chosen[band].spread
      }) and start == spreads_code(chosen, levels, 0) + reader.rest()
    }
  }

  var clues = [no_clue; band_count]
  for band, level in levels {
    invariant every chosen: Clues {
      if spreads_code(chosen, levels, 0).is_prefix_of(start) {
        (every done in 0..band {
          levels[done] == 0 or clues[done].spread == chosen[done].spread
        })
          and reader.rest()
            == spreads_code(chosen, levels, band) + start[spreads_code(chosen, levels, 0).size..]
      }
    }

    if level > 0 { clues[band].spread = reader.bits(spread_bits) }
  }

  clues
}

inline fn read_directions(edit reader: Reader, edit clues: Clues) {
  spec start = (old reader).rest()

  claim has_same_spreads(clues, old clues) and has_same_precisions(clues, old clues)
  claim every chosen: Clues {
    if has_same_precisions(old clues, chosen) and directions_code(chosen, 0).is_prefix_of(start) {
      every band in 0..band_count {
        identical(
          clues[band].direction,
          directions.rounded(chosen[band].direction, chosen[band].precision),
        )
      }
    }
  }

  for band in 0..band_count {
    invariant every chosen: Clues {
      if has_same_precisions(old clues, chosen) and directions_code(chosen, 0).is_prefix_of(start) {
        (every done in 0..band {
          identical(
            clues[done].direction,
            directions.rounded(chosen[done].direction, chosen[done].precision),
          )
        }) and directions_code(chosen, band).is_prefix_of(reader.rest())
      }
    }

    clues[band].direction = directions.read(edit reader, clues[band].precision)
  }
}
