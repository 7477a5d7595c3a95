// Turns frames into stereo, one after another.

import math
import ./bands
import ./clues { Clue }
import ./decorrelator { Decorrelator }
import ./directions { Vector }
import ./frame { Frame }
import ./mdct { Overlap, Row, frame_size }
import ./stereo { Gains }
import ./tones { Steadiness }

// A frame's samples, with left and right interleaved.
pub type Stereo = [F32; 2 * frame_size]

pub type Renderer {
  overlap: Overlap = mdct.no_overlap,
  decorrelator: Decorrelator = Decorrelator(),
  pub readonly was_silent: Bool = true,
}

pub fn Renderer.new() -> Renderer {
  claim result.was_silent

  Renderer {}
}

// Gives the samples that this frame shares with the one before it. If the head has turned between
// them, their overlap fades from one angle to the other. `index` is its place in the recording.
pub simd fn Renderer.render(
  edit self,
  frame: Frame,
  index: Size,
  steadiness: Steadiness,
  left_ear: Vector,
  edit out: Stereo,
) {
  claim @was_silent == frame.is_silent()
  claim if frame.is_silent() and old @was_silent {
    every sample in out { sample == 0.0 }
  }

  is_silent = frame.is_silent()
  if is_silent and @was_silent {
    out.fill(0.0)
    return
  }

  // The block's channels are the left ear, the right ear, the wash and a spare.
  var block = mdct.silent_block
  for band, clue in frame.clues {
    var gains = stereo.gains(clue.direction, clue.diffuseness(), left_ear)
    gains.wash *= wash_sign(clue, index)
    (start, end) = bands.bins(band)
    for bin in start..end { block[bin] = pan(frame.spectrum[bin], gains) }

    // Few bands have a tone, and the loop above is much faster without this test in it.
    if math.sum(steadiness[start..end]) == 0.0 { continue }
    for bin in start..end {
      block[bin] = pan(frame.spectrum[bin], gains.for_steadiness(steadiness[bin]))
    }
  }

  mdct.inverse(edit block, edit @overlap)

  var wash = [F32(0); frame_size]
  for i in 0..frame_size { wash[i] = block[i][2] }
  @decorrelator.apply(edit wash)

  // The wash would ring on into the silence, so it's faded out and forgotten.
  if is_silent {
    for i in 0..frame_size { wash[i] *= F32(frame_size - 1 - i) / F32(frame_size) }
    @decorrelator = Decorrelator()
  }

  @was_silent = is_silent
  for i in 0..frame_size {
    out[2 * i] = block[i][0] + wash[i]
    out[2 * i + 1] = block[i][1] - wash[i]
  }
}

// At any one frequency the decorrelator only shifts the phase, so narrow wash would add to one ear
// and take from the other. Reversing it in every other frame evens that out. It would also make a
// tone that isn't steady flutter, so it's only done where a band is mostly wash.
inline fn wash_sign(clue: Clue, index: Size) -> F32 {
  if clue.diffuseness() > 0.5 and index % 2 == 1 { -1.0 } else { 1.0 }
}

inline fn pan(value: F32, gains: Gains) -> Row {
  var row: Row = [gains.left, gains.right, gains.wash, 0.0]
  for k in 0..4 { row[k] *= value }
  row
}
