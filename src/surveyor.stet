// Chooses the borders between bands, so that each bin is played with the sound that it belongs to.

import ./bands { Band, band_count }
import ./borders { Borders, Shift }
import ./directions { Vector }
import ./mdct { Block }
import ./sums { Sums, sum_bins }

// A band's sums, keeping apart the two bins that a border can pass.
data Parts {
  first: Sums = Sums {},
  middle: Sums = Sums {},
  last: Sums = Sums {},
  ends: [F32; 2] = [0.0; 2],  // The energies of the middle's own first and last bins.
}

pub type Survey { parts: [Parts; band_count] = [Parts {}; band_count] }

pub inline fn Survey.new(spectrum: Block) -> Survey {
  var survey = Survey {}
  for band in 0..band_count {
    (start, end) = bands.bins(band)
    survey.parts[band] = Parts {
      first: sum_bins(spectrum[start..start + 1]),
      middle: sum_bins(spectrum[start + 1..end - 1]),
      last: sum_bins(spectrum[end - 1..end]),
      ends: [
        sum_bins(spectrum[start + 1..start + 2]).energy,
        sum_bins(spectrum[end - 2..end - 1]).energy,
      ],
    }
  }

  survey
}

// Returns the sums of the bins that a band has to itself, if its borders have these shifts.
pub inline fn Survey.within(self, band: Band, below: Shift, above: Shift) -> Sums {
  var total = @parts[band].middle
  if below <= 0 { total = total.plus(@parts[band].first) }
  if above >= 0 { total = total.plus(@parts[band].last) }
  if below == -2 and band > 0 { total = total.plus(@parts[band - 1].last) }
  if above == 2 and band < band_count - 1 { total = total.plus(@parts[band + 1].first) }
  total
}

// A bin's share of a tone changes from frame to frame, so this keeps running sums of them.
pub type Surveyor { past: Survey = Survey {}, energies: [F32; band_count] = [0.0; band_count] }

pub fn Surveyor.new() -> Surveyor { Surveyor {} }

const decay: F32 = 0.875

// Takes the next frame's survey, and returns where the last frame's borders should now be.
pub simd fn Surveyor.choose(edit self, survey: Survey, last: Borders) -> Borders {
  for band, now in survey.parts {
    // This counts the bins beside the band, between which a tone on its edge comes and goes.
    energy = survey.within(band, -2, 2).energy
    weight = sums.weight_of_past(energy, @energies[band], decay, 2.0)
    @energies[band] = energy + weight * @energies[band]

    edit past = @past.parts[band]
    past.first = now.first.plus(past.first, weight)
    past.middle = now.middle.plus(past.middle, weight)
    past.last = now.last.plus(past.last, weight)
    for k in 0..2 { past.ends[k] = now.ends[k] + weight * past.ends[k] }
  }

  var chosen = last
  for band in 1..band_count {
    chosen.shifts[band - 1] = Choice {
      lower: @past.within(band - 1, chosen.below(band - 1), -2),
      below: @past.parts[band - 1].last,
      above: @past.parts[band].first,
      upper: @past.within(band, 2, chosen.above(band)),
      next_below: @past.parts[band - 1].ends[1],
      next_above: @past.parts[band].ends[0],
      bin_count: bands.bins(band).1 - bands.bins(band - 1).0,
    }.best_shift(last.below(band))
  }

  chosen
}

// The bin on each side of an edge, the rest of each band, and the energies of the next bins out.
data Choice {
  lower: Sums,
  below: Sums,
  above: Sums,
  upper: Sums,
  next_below: F32,
  next_above: F32,
  bin_count: Int,
}

// The factors and shares from here on were only found by trial. After changing one, give a long run
// to the tests of two tones, and of a tone's level beside an edge.

// Wash always fits one way a little better by chance, so only a clear gain moves a border. A
// shift's misfit is multiplied by one of these, unless it's the shift that clears a tone. Staying
// put has the smaller one, so that a border doesn't go back and forth.
const handicap_to_stay: F32 = 1.08
const handicap_to_move: F32 = 1.35

// A lone source fits every way, and a border that's off its edge takes bits in the footer. So that
// also costs this share of the two bands' energy.
const toll_share: F32 = 0.0001

inline fn Choice.best_shift(self, last: Shift) -> Shift {
  (whole_lower, whole_upper) = (@lower.plus(@below), @upper.plus(@above))
  misfits = [
    misfit(@lower) + misfit(whole_upper.plus(@below)),
    misfit(@lower) + shared_misfit(@below, @lower, whole_upper) + misfit(whole_upper),
    misfit(whole_lower) + misfit(whole_upper),
    misfit(whole_lower) + shared_misfit(@above, whole_lower, @upper) + misfit(@upper),
    misfit(whole_lower.plus(@above)) + misfit(@upper),
  ]

  energy = whole_lower.energy + whole_upper.energy
  favorite = @clear_of_tone(energy, last)
  var best: Shift = 0, least = F32.infinity()
  for shift in -2..=2 {
    handicap: F32 = if shift == favorite {
      1.0
    } else if shift == last {
      handicap_to_stay
    } else {
      handicap_to_move
    }

    toll = if shift == 0 { 0.0 } else { toll_share * energy }
    cost = handicap * misfits[shift + 2] + toll
    if cost < least { (best, least) = (shift, cost) }
  }

  best
}

// Even wash puts 2 / bin_count of two bands' energy in the two bins at their edge. A tone stands
// out there if they have a fifth more than that, and this share of the whole as well. It keeps a
// chance peak in wide bands from counting.
const tone_share: F32 = 0.15

// Once a border has moved, this much of that is enough, or a tone near the limit would come and go.
const moved_discount: F32 = 0.7

// Returns the shift that puts a tone on the edge wholly in one band, or 0 if none stands out there.
inline fn Choice.clear_of_tone(self, energy: F32, last: Shift) -> Shift {
  on_edge = @below.energy + @above.energy
  least_share = (tone_share + 2.4 / F32(@bin_count)) * if last == 0 { 1.0 } else { moved_discount }
  if on_edge <= least_share * energy { return 0 }
  if last.abs() != 2 {
    return if @below.energy > @above.energy { 2 } else { -2 }
  }

  // A tone right on the edge is in each bin by turns, and either way will do. So the border only
  // changes sides if the tone clearly reaches past it.
  (past_it, opposite) = if last == 2 {
    (@next_above, @next_below)
  } else {
    (@next_below, @next_above)
  }

  if past_it > max(3.0 * opposite, 0.03 * on_edge) { -last } else { last }
}

// Returns the sound's direction, times the share of it that's direct.
inline fn place(bins: Sums) -> Vector { bins.intensity().times(1.0 / (bins.energy + 1e-30)) }

// How far some bins are from the one place at which they'd be played: the squares of the distances,
// each times its bin's energy.
inline fn misfit(bins: Sums) -> F32 { bins.energy - bins.intensity().dot(place(bins)) }

// The same for a bin that two bands share, which is played halfway between them.
inline fn shared_misfit(bin: Sums, lower: Sums, upper: Sums) -> F32 {
  half_gap = place(upper).minus(place(lower)).times(0.5)
  middle = place(lower).plus(half_gap)
  plain = bin.energy * (1.0 + middle.dot(middle)) - 2.0 * bin.intensity().dot(middle)

  // The renderer partly sorts out a bin that mixes two tones from different places. That draws
  // them both in, so it's only a gain if the bin is a small part of each.
  smallness = max(3.0 - 4.0 * bin.energy / (min(lower.energy, upper.energy) + 1e-30), 0.0)
  plain - smallness * half_gap.dot(half_gap) * misfit(bin)
}
