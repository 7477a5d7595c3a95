// Shares out a frame's spectrum between the two ears and the wash.
//
// Wash is a copy of the sound that's added to one ear and taken from the other. To be heard as
// width and not as a side, its phases have to differ from the sound's. Each band gets one of three
// treatments for that, which is chosen here and finished by the renderer.

import math
import ./bands { Band, Edge }
import ./clues { Clue }
import ./directions { Vector }
import ./frame { Frame }
import ./mdct { Block, Row }
import ./stereo { Gains }
import ./tones { Steadiness }

// The channels of a block that has been panned.
pub const left_channel = 0
pub const right_channel = 1
pub const scrambled_channel = 2  // Wash that's to go through the decorrelator.
pub const turned_channel = 3     // Wash that's to have its phase turned by a right angle.

type Treatment =
  // The wash goes through the decorrelator. At any one frequency that only shifts the phase, so
  // narrow wash would add to one ear and take from the other.
  | scrambled
  // It's scrambled, and also negated in every other frame, which evens that out. But a tone that
  // isn't steady then flutters.
  | reversed
  // Its phase is turned by a right angle instead. It then adds just its own power to each ear, at
  // any frequency, and needs no evening out.
  | turned

// From this bin up, 3% of a pitch is wide enough for the decorrelator's phases to even out.
const first_wide_bin = 256

inline fn treatment_of(band: Band, clue: Clue) -> Treatment {
  // Only a band that's mostly wash can afford the flutter.
  if clue.diffuseness() > 0.5 { return :reversed }

  has_narrow_wash = clue.diffuseness() > 0.0 and bands.bins(band).0 < first_wide_bin
  if has_narrow_wash { :turned } else { :scrambled }
}

// Fills a block with a frame's four channels. `index` is the frame's place in the recording.
pub inline fn pan(
  frame: Frame,
  index: Size,
  steadiness: Steadiness,
  left_ear: Vector,
  edit block: Block,
) {
  var below = Gains { left: 0.0, right: 0.0, wash: 0.0 }
  for band, clue in frame.clues {
    gains = stereo.gains(clue.direction, clue.diffuseness(), left_ear)
    (start, end) = frame.footer.borders.bins(band)
    if frame.footer.borders.below(band) % 2 != 0 {
      block[start - 1] = pan_shared(frame.spectrum[start - 2..start + 1], below, gains)
    }

    (values, steady) = (frame.spectrum[start..end], steadiness[start..end])
    match treatment_of(band, clue) {
      :scrambled => pan_scrambled(values, steady, gains, edit block[start..end])
      :reversed =>
        pan_scrambled(values, steady, reverse_if_odd(gains, index), edit block[start..end])
      :turned => pan_turned(values, steady, gains, start, index, edit block[start..end])
    }

    below = gains
  }
}

inline fn pan_scrambled(values: [F32], steadiness: [F32], gains: Gains, edit rows: [Row]) {
  require steadiness.size == values.size, rows.size == values.size

  for i, value in values { rows[i] = scrambled_row(value, gains) }

  // Few bands have a tone, and the loop above is much faster without this test in it.
  if math.sum(steadiness) == 0.0 { return }
  for i, value in values {
    rows[i] = scrambled_row(value, gains.for_steadiness(steadiness[i]))
  }
}

inline fn scrambled_row(value: F32, gains: Gains) -> Row {
  var row = row_of(gains.left, gains.right, scrambled: gains.wash)
  for k in 0..4 { row[k] *= value }
  row
}

inline fn reverse_if_odd(gains: Gains, index: Size) -> Gains {
  Gains { ..gains, wash: if index % 2 == 1 { -gains.wash } else { gains.wash } }
}

inline fn pan_turned(
  values: [F32],
  steadiness: [F32],
  gains: Gains,
  first_bin: Edge,
  index: Size,
  edit rows: [Row],
) {
  require steadiness.size == values.size, rows.size == values.size

  for i, value in values {
    swayed = gains.for_steadiness(steadiness[i]).swayed(sway(first_bin + i, index))
    rows[i] = row_of(swayed.left * value, swayed.right * value, turned: swayed.wash * value)
  }
}

// Turned wash puts one ear's phase ahead, which would be heard as a side. So it sways between the
// ears, both up the spectrum and over time, too gently to make a tone flutter. The lowest bin is
// too near to 0 Hz to be turned.
inline fn sway(bin: Size, index: Size) -> F32 {
  if bin == 0 { 0.0 } else { sways[(bin + index) % sway_period] }
}

const sway_period = 32
const sways = sine_wave()

// A peak of √2 would be as wide as scrambled wash, but would blur a wandering tone by over 1 dB.
fn sine_wave() -> [F32; sway_period] {
  var wave = [F32(0); sway_period]
  for i in 0..sway_period {
    wave[i] = F32(1.25 * (math.tau * F64(i) / F64(sway_period)).sin())
  }

  wave
}

// Pans the middle one of three bins, which holds part of a tone from the band on each side.
inline fn pan_shared(values: [F32], below: Gains, above: Gains) -> Row {
  require values.size == 3

  (low, high) = (below.for_steadiness(1.0), above.for_steadiness(1.0))

  // A change of gain between a tone's bins mirrors part of it to another pitch. A little of the
  // bins beside this one, turned by a right angle, cancels about half of that.
  change = (high.left - high.right) - (low.left - low.right)
  turned = -0.03 * change * (values[0] + values[2])
  row_of(
    (low.left + high.left) / 2.0 * values[1],
    (low.right + high.right) / 2.0 * values[1],
    turned: turned,
  )
}

inline fn row_of(left: F32, right: F32, scrambled: F32 = 0.0, turned: F32 = 0.0) -> Row {
  var row = mdct.silent_row
  (row[left_channel], row[right_channel]) = (left, right)
  (row[scrambled_channel], row[turned_channel]) = (scrambled, turned)
  row
}
