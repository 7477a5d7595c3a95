// Turns four channels of samples into a recording that has a loop.

import ./container { SampleRate }
import ./encoder { BadSamples, Encoder, Options }
import ./loops { BadLoop, LoopOptions }

// The most samples that any recording can have.
const max_length = 1 << 56

// An Encoder whose recording has a loop.
pub unique type LoopEncoder { plain: Encoder, wanted: LoopOptions }

// Fails if no recording could have this loop. Whether this one can is only known in `finish`.
pub fn LoopEncoder.new(
  sample_rate: SampleRate,
  wanted: LoopOptions = LoopOptions {},
  options: Options = Options {},
) -> LoopEncoder fails BadLoop {
  _ = wanted.for_length(max_length)
  LoopEncoder { plain: Encoder(sample_rate, options), wanted }
}

// How many samples of each channel it has been given.
pub fn LoopEncoder.length(self) -> Size { @plain.length() }

// Adds samples, with the four channels interleaved. If it fails, it has added none of them.
pub fn LoopEncoder.push(edit self, samples: [F32]) fails BadSamples { @plain.push(samples) }

// Returns the recording, or fails if it's too short for its loop.
pub fn LoopEncoder.finish(take self) -> List<u8> fails BadLoop {
  region = @wanted.for_length(@length())
  var recording = (take @plain).finish()
  container.add_loop(edit recording, region)
  recording
}
