// Estimates where each band's sound comes from, and how widely it's scattered.
//
// The pressure times the directional channels is the sound's intensity, which points at its source.
// One source has as much intensity as energy, while sounds from all around cancel each other's. So
// the diffuseness is the share of the energy that has no intensity to show for it.

import ./bands { Band, band_count }
import ./borders { Borders }
import ./directions { Vector, nowhere }
import ./mdct { Block, Row, frame_size }
import ./sums { Sums, sum_bins }
import ./surveyor { Survey, Surveyor }

// The diffuseness is 0 for a single source, and 1 for sound that comes equally from everywhere.
pub data Estimate { intensity: Vector, diffuseness: F32 }
pub type Estimates = [Estimate; band_count]

// Any few bins seem to have a direction, so a band with fewer than this borrows from earlier
// frames.
const bins_per_estimate = 64

// Running sums over a band's frames.
data History {
  sums: Sums = Sums {},
  lengths: F32 = 0.0,  // Of each frame's own intensity.
  leaked: F32 = 0.0,   // The most intensity that tones beside the band can have canceled.
  is_moving: Bool = false,
}

pub type Analyzer {
  histories: [History; band_count] = [History {}; band_count],
  surveyor: Surveyor = Surveyor(),
  pub readonly borders: Borders = Borders {},  // Those of the last frame.
}

pub fn Analyzer.new() -> Analyzer { Analyzer {} }

// Carries on as if the last frame had these borders.
pub fn Analyzer.follow(edit self, borders: Borders) { @borders = borders }

// Takes the next frame's spectrum, in AmbiX's order: pressure, left, up and front. It also chooses
// the borders between the bands.
pub simd fn Analyzer.estimate(edit self, spectrum: Block) -> Estimates {
  survey = Survey(spectrum)
  @borders = @surveyor.choose(survey, @borders)

  var estimates = [Estimate { intensity: nowhere, diffuseness: 1.0 }; band_count]
  for band in 0..band_count {
    edit history = @histories[band]
    now = survey.within(band, @borders.below(band), @borders.above(band))

    // A source that fades as it moves away would lag too far behind its louder past.
    most_times: F32 = if history.is_moving { 1.2 } else { 2.0 }
    weight = sums.weight_of_past(now.energy, history.sums.energy, decay_of(band), most_times)
    history.sums = now.plus(history.sums, weight)
    history.lengths = now.intensity().length() + weight * history.lengths

    (start, end) = @borders.bins(band)
    direction = history.sums.intensity().unit()
    history.leaked = most_leaked(spectrum[max(start - leak_reach, 0)..start], direction)
      + most_leaked(spectrum[end..min(end + leak_reach, frame_size)], direction)
      + weight * history.leaked
    estimates[band] = history.estimate()
  }

  estimates
}

inline fn decay_of(band: Band) -> F32 {
  (start, end) = bands.bins(band)
  F32(max(bins_per_estimate - (end - start), 0)) / F32(bins_per_estimate + end - start)
}

// A tone within this many bins of a border puts up to this share of its energy across it. That's
// enough to make a much weaker tone there seem diffuse.
const leak_reach = 4
const leak_share: F32 = 0.02

inline fn most_leaked(beside: [Row], direction: Vector) -> F32 {
  intensity = sum_bins(beside).intensity()
  leak_share * (intensity.length() - intensity.dot(direction))
}

// Averaging makes a source that turns by about 300 degrees a second seem this diffuse.
const most_smear: F32 = 0.33

inline fn History.estimate(edit self) -> Estimate {
  (intensity, energy) = (@sums.intensity(), @sums.energy)
  if energy == 0.0 { return Estimate { intensity, diffuseness: 1.0 } }

  // Wash beside a loud tone mustn't seem direct, so only so much of a leak is made up for.
  direct = intensity.length()
  restored: F32 = if 3.0 * direct > energy { min(@leaked, direct / 2.0) } else { 0.0 }
  overall = 1.0 - (direct + restored) / energy

  // Wash cancels within each frame, by well over a quarter of what it does overall. A source that
  // moves only cancels from one frame to another, and mustn't be played as wash.
  within_frames = 1.0 - @lengths / energy
  @is_moving = 4.0 * within_frames < overall < most_smear
  Estimate {
    intensity,
    diffuseness: max(if @is_moving { 4.0 * within_frames } else { overall }, 0.0),
  }
}
