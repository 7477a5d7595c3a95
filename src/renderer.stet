// Turns frames into stereo, one after another.

import ./decorrelator { Decorrelator }
import ./directions { Vector }
import ./frame { Frame }
import ./mdct { Block, Overlap, frame_size }
import ./panner { left_channel, right_channel, scrambled_channel, turned_channel }
import ./tones { Steadiness }

// A frame's samples, with left and right interleaved.
pub type Stereo = [F32; 2 * frame_size]

pub type Renderer {
  overlap: Overlap = mdct.no_overlap,
  decorrelator: Decorrelator = Decorrelator(),
  pub readonly was_silent: Bool = true,
}

pub fn Renderer.new() -> Renderer {
  claim result.was_silent

  Renderer {}
}

// Gives the samples that this frame shares with the one before it. If the head has turned between
// them, their overlap fades from one angle to the other. `index` is its place in the recording.
pub simd fn Renderer.render(
  edit self,
  frame: Frame,
  index: Size,
  steadiness: Steadiness,
  left_ear: Vector,
  edit out: Stereo,
) {
  claim @was_silent == frame.is_silent()
  claim if frame.is_silent() and old @was_silent {
    every sample in out { sample == 0.0 }
  }

  is_silent = frame.is_silent()
  if is_silent and @was_silent {
    out.fill(0.0)
    return
  }

  var block = mdct.silent_block
  panner.pan(frame, index, steadiness, left_ear, edit block)
  flip_turned_spectrum(edit block)
  mdct.inverse(edit block, edit @overlap)

  var scrambled = [F32(0); frame_size]
  for i in 0..frame_size { scrambled[i] = block[i][scrambled_channel] }
  @decorrelator.apply(edit scrambled)
  if is_silent { @fade_into_silence(edit scrambled) }
  @was_silent = is_silent

  for i in 0..frame_size {
    wash = scrambled[i] + turned_sample(block, i)
    out[2 * i] = block[i][left_channel] + wash
    out[2 * i + 1] = block[i][right_channel] - wash
  }
}

// Flipping a spectrum from end to end, and then negating every other sample, turns each cosine into
// a sine. This is the first of those steps, and `turned_sample` is the second.
inline fn flip_turned_spectrum(edit block: Block) {
  for bin in 0..frame_size / 2 {
    mirror = frame_size - 1 - bin
    (block[bin][turned_channel], block[mirror][turned_channel]) =
      (block[mirror][turned_channel], block[bin][turned_channel])
  }
}

inline fn turned_sample(block: Block, i: Size) -> F32 {
  require i < frame_size

  if i % 2 == 0 { block[i][turned_channel] } else { -block[i][turned_channel] }
}

// Scrambled wash would ring on into the silence, so it's faded out and forgotten.
inline fn Renderer.fade_into_silence(edit self, edit scrambled: [F32; frame_size]) {
  for i in 0..frame_size { scrambled[i] *= F32(frame_size - 1 - i) / F32(frame_size) }
  @decorrelator = Decorrelator()
}
