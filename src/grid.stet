// Keeps a lone source on one grid of directions.
//
// At a small allowance, the faintest band can tip a frame into a coarser grid, and so move a lone
// source. While there is one, the grid only gets finer once after each time it gets coarser, when
// the onset or the bang that caused that is over.

import ./bands { Band, Levels }
import ./clues { Allowance, Clues, Cut, Placements }

pub type Grid { pub readonly cut: Cut = 0, age: Age = 0, needed: Cut = 0 }

type Age = Int where 0 <= it <= settled_age  // In frames since the cut grew.

const onset_age = 4
const settled_age = 16

// The finer grid leaves this many bits for faint bands that come and go.
const spare_bits = 20

pub fn Grid.new() -> Grid { Grid {} }

// Returns a grid that won't get finer.
pub fn settled_at(cut: Cut) -> Grid { Grid { cut, age: settled_age } }

// Chooses the next frame's grid, and rounds its directions to that. The frame may store them on a
// finer grid, from which the player rounds them back again.
pub inline fn Grid.round(
  edit self,
  edit placements: Placements,
  loudest: Band,
  levels: Levels,
  allowance: Allowance,
) {
  var chosen = clues.choose(placements, levels, allowance)
  is_lone_source = chosen[loudest].spread == 0
  if is_lone_source { @fit(chosen, allowance) } else { self = Grid {} }

  clues.coarsen(edit chosen, @cut, allowance)
  for band, clue in chosen { placements[band].direction = clue.direction }
}

fn Grid.fit(edit self, chosen: Clues, allowance: Allowance) {
  cut = clues.cut_for(chosen, allowance)
  if cut > @cut {
    self = Grid { cut }
  } else if @age < settled_age {
    @age += 1
    if @age > onset_age {
      most_bits = clues.direction_budget(allowance) - spare_bits
      while @needed < @cut and clues.direction_bits(chosen, @needed) > most_bits { @needed += 1 }
    }

    if @age == settled_age { @cut = @needed }
  }
}
