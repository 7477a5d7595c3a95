// Turns four channels of samples into a recording that has a loop.

import ./container { SampleRate }
import ./encoder { BadSamples, Encoder, Options }
import ./loops { BadLoop, Loop, LoopOptions }
import ./seam { margin }

// The most samples that any recording can have.
const max_length = 1 << 56

// An Encoder whose recording has a loop. It also keeps the samples around the loop's two ends.
pub unique type LoopEncoder {
  plain: Encoder,
  options: Options,
  wanted: LoopOptions,
  longest: Loop,            // The loop as it would be if the samples never ended.
  opening: List<F32> = [],  // From a fade before the start until a margin after it.
  closing: List<F32> = [],  // The latest samples before the end.
}

// Fails if no recording could have this loop. Whether this one can is only known in `finish`.
pub fn LoopEncoder.new(
  sample_rate: SampleRate,
  wanted: LoopOptions = LoopOptions {},
  options: Options = Options {},
) -> LoopEncoder fails BadLoop {
  longest = wanted.for_length(max_length)
  LoopEncoder { plain: Encoder(sample_rate, options), options, wanted, longest }
}

// How many samples of each channel it has been given.
pub fn LoopEncoder.length(self) -> Size { @plain.length() }

// Adds samples, with the four channels interleaved. If it fails, it has added none of them.
pub fn LoopEncoder.push(edit self, samples: [F32]) fails BadSamples {
  at = @length()
  @plain.push(samples)

  Loop { start, end, fade } = @longest
  @opening.extend(part_of(samples, start - fade - at, start + margin - at))

  // Old samples are dropped in bulk, so that a small piece doesn't move all the others.
  needed = 4 * (margin + fade)
  @closing.extend(part_of(samples, 0, end - at).last_items(needed))
  if @closing.size > 2 * needed { @closing.remove_range(0, @closing.size - needed) }
}

// Returns the recording, or fails if it's too short for its loop.
pub fn LoopEncoder.finish(take self) -> List<u8> fails BadLoop {
  region = @wanted.for_length(@length())
  joined = seam.join(copy @closing.last_items(4 * (margin + region.fade)), @opening, region.fade)
  seam_bytes = seam.write(joined, region, @options)

  var recording = (take @plain).finish()
  container.add_loop(edit recording, region, seam_bytes)
  recording
}

// Returns whichever of the samples are from one moment up to another.
fn part_of(samples: [F32], start: Int, end: Int) -> [F32] {
  require start <= end or start <= 0

  samples[4 * start.clamp(0, samples.size / 4)..4 * end.clamp(0, samples.size / 4)]
}
