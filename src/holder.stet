// Holds a sound's estimates still, for as long as the sound is.
//
// Estimates waver by chance. One that's between two steps of what a frame can store would be
// rounded first one way and then the other, and a tone's level in each ear would jump. So each has
// some slack, like a loose gear: it only moves when what's measured is further from it than that.

import ./analysis { Estimates }
import ./bands { Band, band_count }
import ./clues { Allowance, Cut, Placement, Placements }
import ./directions { Vector, nowhere }
import ./frame { Frame }
import ./grid { Grid }
import ./pulses { Spectrum }

data Held {
  direction: Vector = nowhere,
  diffuseness: F32 = 1.0,
  average: F32 = 1.0,     // Of the diffusenesses that were measured since the sound began.
  was_far: Bool = false,  // Whether the last of those was far from it.
}

pub type Holder { held: [Held; band_count] = [Held {}; band_count], grid: Grid = Grid() }

pub fn Holder.new() -> Holder { Holder {} }

// Takes the next frame's estimates and spectrum, and returns where to place each band.
pub fn Holder.hold(
  edit self,
  estimates: Estimates,
  pressure: Spectrum,
  allowance: Allowance,
) -> Placements {
  (loudest, can_be_coarse) = (loudest_band(estimates), clues.most_cut(allowance) > 0)
  @steady_spreads(estimates)
  @steady_directions(estimates, can_be_coarse)
  @align_with(loudest, estimates, can_be_coarse)

  var placements = @placements()
  if can_be_coarse {
    @grid.round(edit placements, loudest, bands.measure_levels(pressure), allowance)
  }

  placements
}

// The cut for the last frame's footer.
pub fn Holder.cut(self) -> Cut { @grid.cut }

// Carries on from a frame that another holder chose, and so rounds as that one did.
pub fn Holder.follow(edit self, other: Frame) {
  for band, clue in other.clues {
    @held[band].direction = clue.direction
    @held[band].diffuseness = clue.diffuseness()
  }

  @grid = grid.settled_at(other.footer.cut)
}

// Returns the band with the most direct sound.
inline fn loudest_band(estimates: Estimates) -> Band {
  var loudest: Band = 0, most: F32 = 0.0
  for band, estimate in estimates {
    if estimate.intensity.length() > most { (loudest, most) = (band, estimate.intensity.length()) }
  }

  loudest
}

inline fn Holder.steady_spreads(edit self, estimates: Estimates) {
  for band, estimate in estimates { @held[band].take_diffuseness(estimate.diffuseness) }
}

// This comes after the spreads, since a direction's slack depends on its band's.
inline fn Holder.steady_directions(edit self, estimates: Estimates, can_be_coarse: Bool) {
  for band, estimate in estimates {
    @held[band].take_direction(estimate.intensity.unit(), can_be_coarse)
  }
}

// Gives one band's direction to each band that's within its own slack of that. All of one source's
// bands have to round the same way, or a tone between two of them would beat.
inline fn Holder.align_with(edit self, leader: Band, estimates: Estimates, can_be_coarse: Bool) {
  lead = @held[leader].direction
  for band, estimate in estimates {
    edit held = @held[band]
    if lead.minus(estimate.intensity.unit()).length() < held.slack(can_be_coarse) {
      held.direction = lead
    }
  }
}

inline fn Holder.placements(self) -> Placements {
  var all = [Placement { direction: nowhere, diffuseness: 1.0 }; band_count]
  for band, held in @held {
    all[band] = Placement { direction: held.direction, diffuseness: held.diffuseness }
  }

  all
}

// Nothing is held in the two widest spreads, where no tone has half of a band's power.
const most_held = clues.thresholds[5]

// These are factors of the ratio of wash to direct sound. A tone's energy in one frame depends on
// its phase, and can change sevenfold in the next. So it takes a larger change than that to show
// that there's a new sound, or a far one that lasts for two frames.
const most_wavering: F32 = 10.0
const far: F32 = 3.0
const wash_slack: F32 = 1.45

inline fn Held.take_diffuseness(edit self, measured: F32) {
  is_far = within_factor(measured, @average, far) != measured
  is_new = (is_far and @was_far) or within_factor(measured, @average, most_wavering) != measured
  if is_new or @average > most_held or measured == 0.0 {
    (@average, @diffuseness, @was_far) = (measured, measured, false)
    return
  }

  // It's the inverse that grows with a tone's energy, so that's what is averaged.
  @average = 1.0 / (0.85 / @average + 0.15 / measured)
  @diffuseness = within_factor(@diffuseness, @average, wash_slack)
  @was_far = is_far
}

// Returns the nearest diffuseness to a wanted one that's within a factor of another.
inline fn within_factor(wanted: F32, other: F32, factor: F32) -> F32 {
  least = other / (other + factor * (1.0 - other))
  most = factor * other / (factor * other + (1.0 - other))
  min(max(wanted, least), most)
}

// In radians. It's within what README.md's table of degrees has to spare.
const lone_slack: F32 = 0.003

// On a grid that isn't cut, a direction is only held in the sharpest spread. With more wash than
// that, a step hardly changes an ear's level, and wavering helps, since it evens out the rounding.
const most_held_if_fine = clues.thresholds[0]

inline fn Held.slack(self, can_be_coarse: Bool) -> F32 {
  if @diffuseness > if can_be_coarse { most_held } else { most_held_if_fine } { return 0.0 }

  // Wash makes a direction waver by about a quarter of this.
  lone_slack + 0.3 * @diffuseness.sqrt()
}

inline fn Held.take_direction(edit self, measured: Vector, can_be_coarse: Bool) {
  (gap, slack) = (@direction.minus(measured), @slack(can_be_coarse))
  if gap.length() > slack {
    @direction = measured.plus(gap.times(slack / gap.length())).unit()
  }
}
