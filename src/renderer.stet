// Turns frames into stereo, one after another.

import math
import ./bands { Band }
import ./clues { Clue }
import ./decorrelator { Decorrelator }
import ./directions { Vector }
import ./frame { Frame }
import ./mdct { Overlap, Row, frame_size }
import ./stereo { Gains }
import ./tones { Steadiness }

// A frame's samples, with left and right interleaved.
pub type Stereo = [F32; 2 * frame_size]

pub type Renderer {
  overlap: Overlap = mdct.no_overlap,
  decorrelator: Decorrelator = Decorrelator(),
  pub readonly was_silent: Bool = true,
}

pub fn Renderer.new() -> Renderer {
  claim result.was_silent

  Renderer {}
}

// Gives the samples that this frame shares with the one before it. If the head has turned between
// them, their overlap fades from one angle to the other. `index` is its place in the recording.
pub simd fn Renderer.render(
  edit self,
  frame: Frame,
  index: Size,
  steadiness: Steadiness,
  left_ear: Vector,
  edit out: Stereo,
) {
  claim @was_silent == frame.is_silent()
  claim if frame.is_silent() and old @was_silent {
    every sample in out { sample == 0.0 }
  }

  is_silent = frame.is_silent()
  if is_silent and @was_silent {
    out.fill(0.0)
    return
  }

  // The block's channels are the left ear, the right ear, and the wash that's to be scrambled or
  // turned.
  var block = mdct.silent_block, below = Gains { left: 0.0, right: 0.0, wash: 0.0 }
  for band, clue in frame.clues {
    var gains = stereo.gains(clue.direction, clue.diffuseness(), left_ear)
    (start, end) = frame.footer.borders.bins(band)
    if frame.footer.borders.below(band) % 2 != 0 {
      block[start - 1] = pan_shared(frame.spectrum[start - 2..start + 1], below, gains)
    }

    below = gains
    if is_turned(band, clue) {
      for bin in start..end {
        swayed = gains.for_steadiness(steadiness[bin]).swayed(sway(bin, index))
        block[bin] = pan_turned(frame.spectrum[bin], swayed)
      }

      continue
    }

    gains.wash *= wash_sign(clue, index)
    for bin in start..end { block[bin] = pan(frame.spectrum[bin], gains) }

    // Few bands have a tone, and the loop above is much faster without this test in it.
    if math.sum(steadiness[start..end]) == 0.0 { continue }
    for bin in start..end {
      block[bin] = pan(frame.spectrum[bin], gains.for_steadiness(steadiness[bin]))
    }
  }

  // Reversing a spectrum, and then negating every other sample, turns each cosine into a sine.
  for bin in 0..frame_size / 2 {
    mirror = frame_size - 1 - bin
    (block[bin][3], block[mirror][3]) = (block[mirror][3], block[bin][3])
  }

  mdct.inverse(edit block, edit @overlap)

  var wash = [F32(0); frame_size]
  for i in 0..frame_size { wash[i] = block[i][2] }
  @decorrelator.apply(edit wash)

  // The wash would ring on into the silence, so it's faded out and forgotten.
  if is_silent {
    for i in 0..frame_size { wash[i] *= F32(frame_size - 1 - i) / F32(frame_size) }
    @decorrelator = Decorrelator()
  }

  @was_silent = is_silent
  for i in 0..frame_size {
    side = wash[i] + if i % 2 == 0 { block[i][3] } else { -block[i][3] }
    out[2 * i] = block[i][0] + side
    out[2 * i + 1] = block[i][1] - side
  }
}

// At any one frequency the decorrelator only shifts the phase, so narrow wash would add to one ear
// and take from the other. Reversing it in every other frame evens that out. It would also make a
// tone that isn't steady flutter, so it's only done where a band is mostly wash.
inline fn wash_sign(clue: Clue, index: Size) -> F32 {
  if clue.diffuseness() > 0.5 and index % 2 == 1 { -1.0 } else { 1.0 }
}

// From this bin up, 3% of a pitch is wide enough for the decorrelator's phases to even out.
const first_wide_bin = 256

// Wash that's neither reversed nor that wide has its phase turned by a right angle instead. It then
// adds just its own power to each ear, at any frequency, and needs no evening out.
inline fn is_turned(band: Band, clue: Clue) -> Bool {
  0.0 < clue.diffuseness() <= 0.5 and bands.bins(band).0 < first_wide_bin
}

// Turned wash puts one ear's phase ahead, which would be heard as a side. So it sways between the
// ears, both up the spectrum and over time, too gently to make a tone flutter. The lowest bin is
// too near to 0 Hz to be turned.
inline fn sway(bin: Size, index: Size) -> F32 {
  if bin == 0 { 0.0 } else { sways[(bin + index) % sway_period] }
}

const sway_period = 32
const sways = sine_wave()

// A peak of √2 would be as wide as scrambled wash, but would blur a wandering tone by over 1 dB.
fn sine_wave() -> [F32; sway_period] {
  var wave = [F32(0); sway_period]
  for i in 0..sway_period {
    wave[i] = F32(1.25 * (math.tau * F64(i) / F64(sway_period)).sin())
  }

  wave
}

inline fn pan(value: F32, gains: Gains) -> Row {
  var row: Row = [gains.left, gains.right, gains.wash, 0.0]
  for k in 0..4 { row[k] *= value }
  row
}

inline fn pan_turned(value: F32, gains: Gains) -> Row {
  [gains.left * value, gains.right * value, 0.0, gains.wash * value]
}

// Pans the middle one of three bins, which holds part of a tone from the band on each side.
inline fn pan_shared(values: [F32], below: Gains, above: Gains) -> Row {
  require values.size == 3

  (low, high) = (below.for_steadiness(1.0), above.for_steadiness(1.0))

  // A change of gain between a tone's bins mirrors part of it to another pitch. A little of the
  // bins beside this one, turned by a right angle, cancels about half of that.
  change = (high.left - high.right) - (low.left - low.right)
  turned = -0.03 * change * (values[0] + values[2])
  [
    (low.left + high.left) / 2.0 * values[1],
    (low.right + high.right) / 2.0 * values[1],
    0.0,
    turned,
  ]
}
