// Holds a sound's estimates still, for as long as the sound is.
//
// Estimates waver by chance. One that's between two steps of what a frame can store would be
// rounded first one way and then the other, and a tone's level in each ear would jump. So each has
// some slack, like a loose gear: it only moves when what's measured is further from it than that.

import ./analysis { Estimate, Estimates }
import ./bands { band_count }
import ./clues { Allowance, Clues, Cut }
import ./directions { Vector, nowhere }
import ./frame { Frame }
import ./pulses { Spectrum }

data Held {
  direction: Vector = nowhere,
  diffuseness: F32 = 1.0,
  average: F32 = 1.0,     // Of the diffusenesses that were measured since the sound began.
  was_far: Bool = false,  // Whether the last of those was far from it.
}

pub type Holder { held: [Held; band_count] = [Held {}; band_count], grid: Grid = Grid {} }

pub fn Holder.new() -> Holder { Holder {} }

// Takes the next frame's estimates and spectrum, and returns the estimates to store.
pub fn Holder.hold(
  edit self,
  take estimates: Estimates,
  pressure: Spectrum,
  allowance: Allowance,
) -> Estimates {
  can_be_coarse = clues.most_cut(allowance) > 0
  var loudest = 0, most: F32 = 0.0  // The band with the most direct sound, and how much it has.
  for band, estimate in estimates {
    if estimate.intensity.length() > most { (loudest, most) = (band, estimate.intensity.length()) }
    @held[band].take_diffuseness(estimate.diffuseness)
    @held[band].take_direction(estimate.intensity.unit(), can_be_coarse)
  }

  // All of one source's bands have to round the same way, or a tone between two of them would beat.
  lead = @held[loudest].direction
  for band in 0..band_count {
    edit held = @held[band]
    if lead.minus(estimates[band].intensity.unit()).length() < held.slack(can_be_coarse) {
      held.direction = lead
    }

    estimates[band] = Estimate { intensity: held.direction, diffuseness: held.diffuseness }
  }

  if not can_be_coarse { return estimates }
  var chosen = clues.choose(estimates, bands.measure_levels(pressure), allowance)
  if chosen[loudest].spread == 0 { @grid.fit(chosen, allowance) } else { @grid = Grid {} }

  // The frame may store these on a finer grid, from which the player rounds them back again.
  clues.coarsen(edit chosen, @grid.cut, allowance)
  for band, clue in chosen { estimates[band].intensity = clue.direction }
  estimates
}

// The cut for the last frame's footer.
pub fn Holder.cut(self) -> Cut { @grid.cut }

// Carries on from a frame that another holder chose, and so rounds as that one did.
pub fn Holder.follow(edit self, other: Frame) {
  for band, clue in other.clues {
    @held[band].direction = clue.direction
    @held[band].diffuseness = clue.diffuseness()
  }

  @grid = Grid { cut: other.footer.cut, age: settled_age }
}

// Above this diffuseness, no tone has half of a band's power, and nothing is held.
const most_held: F32 = 0.69

// These are factors of the ratio of wash to direct sound. A tone's energy in one frame depends on
// its phase, and can change sevenfold in the next. So it takes a larger change than that to show
// that there's a new sound, or a far one that lasts for two frames.
const most_wavering: F32 = 10.0
const far: F32 = 3.0
const wash_slack: F32 = 1.45

inline fn Held.take_diffuseness(edit self, measured: F32) {
  is_far = within_factor(measured, @average, far) != measured
  is_new = (is_far and @was_far) or within_factor(measured, @average, most_wavering) != measured
  if is_new or @average > most_held or measured == 0.0 {
    (@average, @diffuseness, @was_far) = (measured, measured, false)
    return
  }

  // It's the inverse that grows with a tone's energy, so that's what is averaged.
  @average = 1.0 / (0.85 / @average + 0.15 / measured)
  @diffuseness = within_factor(@diffuseness, @average, wash_slack)
  @was_far = is_far
}

// Returns the nearest diffuseness to a wanted one that's within a factor of another.
inline fn within_factor(wanted: F32, other: F32, factor: F32) -> F32 {
  least = other / (other + factor * (1.0 - other))
  most = factor * other / (factor * other + (1.0 - other))
  min(max(wanted, least), most)
}

// In radians. It's within what README.md's table of degrees has to spare.
const lone_slack: F32 = 0.003

// With more wash than this, a step of a grid that isn't cut hardly changes an ear's level. Wavering
// then helps, since it evens out the rounding.
const most_held_if_fine: F32 = 0.015

inline fn Held.slack(self, can_be_coarse: Bool) -> F32 {
  if @diffuseness > if can_be_coarse { most_held } else { most_held_if_fine } { return 0.0 }

  // Wash makes a direction waver by about a quarter of this.
  lone_slack + 0.3 * @diffuseness.sqrt()
}

inline fn Held.take_direction(edit self, measured: Vector, can_be_coarse: Bool) {
  (gap, slack) = (@direction.minus(measured), @slack(can_be_coarse))
  if gap.length() > slack {
    @direction = measured.plus(gap.times(slack / gap.length())).unit()
  }
}

// At a small allowance, the faintest band can tip a frame into a coarser grid, and so move a lone
// source. While there is one, the grid only gets finer once after each time it gets coarser, when
// the onset or the bang that caused that is over.
data Grid { cut: Cut = 0, age: Age = 0, needed: Cut = 0 }

type Age = Int where 0 <= it <= settled_age  // In frames since the cut grew.

const onset_age = 4
const settled_age = 16

// The finer grid leaves this many bits for faint bands that come and go.
const spare_bits = 20

fn Grid.fit(edit self, chosen: Clues, allowance: Allowance) {
  cut = clues.cut_for(chosen, allowance)
  if cut > @cut {
    self = Grid { cut }
  } else if @age < settled_age {
    @age += 1
    if @age > onset_age {
      while @needed < @cut and clues.direction_bits(chosen, @needed) > allowance / 4 - spare_bits {
        @needed += 1
      }
    }

    if @age == settled_age { @cut = @needed }
  }
}
