// Turns four channels of samples into a recording that has a loop.

import ./container { Header, SampleRate }
import ./encoder { BadSamples, Encoder, Options, header_of }
import ./loops { BadLoop, Loop, LoopOptions }
import ./seam { margin }

// The most samples that any recording can have.
const max_length = 1 << 56

// An Encoder whose recording has a loop. It also keeps the samples around the loop's two ends.
pub unique type LoopEncoder {
  plain: Encoder,
  options: Options,
  wanted: LoopOptions,
  longest: Loop,            // The loop as it would be if the samples never ended.
  opening: List<F32> = [],  // From a fade before the start until a margin after it.
  closing: List<F32> = [],  // The latest samples before the end.
}
  claim header_of(@plain).allowance == @options.allowance and @wanted.asks_for(@longest, max_length)
  // What's kept grows with the fade, but not with the length.
  claim @opening.size
    == 4 * (@plain.length() - @longest.start + @longest.fade).clamp(0, margin + @longest.fade)
  claim 4 * min(min(@plain.length(), @longest.end), margin + @longest.fade)
    <= @closing.size
    <= 8 * (margin + @longest.fade)

// The header that the recording would have if it were finished now, without its loop.
pub spec fn plain_header_of(whole: LoopEncoder) -> Header { header_of(whole.plain) }
pub spec fn wanted_by(whole: LoopEncoder) -> LoopOptions { whole.wanted }

// Whether the bytes are a recording that has this header, and the loop that was wanted.
pub spec fn is_looped(bytes: [u8], plain: Header, wanted: LoopOptions) -> Bool {
  wanted.fits(plain.length) and container.is_recording(bytes, Header {
    ..plain,
    loop: Loop { start: wanted.start, end: wanted.end else plain.length, fade: wanted.fade },
  })
}

// Fails if no recording could have this loop. Whether this one can is only known in `finish`.
pub fn LoopEncoder.new(
  sample_rate: SampleRate,
  wanted: LoopOptions = LoopOptions {},
  options: Options = Options {},
) -> LoopEncoder fails BadLoop {
  claim succeeds == wanted.fits(max_length)
  claim if succeeds {
    plain_header_of(result) == Header { allowance: options.allowance, sample_rate, length: 0 }
      and wanted_by(result) == wanted
  }

  claim never panics

  longest = wanted.for_length(max_length)
  LoopEncoder { plain: Encoder(sample_rate, options), options, wanted, longest }
}

// How many samples of each channel it has been given.
pub fn LoopEncoder.length(self) -> Size { @plain.length() }

// Adds samples, with the four channels interleaved. If it fails, it has added none of them.
pub fn LoopEncoder.push(edit self, samples: [F32]) fails BadSamples {
  claim succeeds == (samples.size % 4 == 0 and samples.all(sample => sample.abs() <= 16.0))
  claim if succeeds {
    plain_header_of(self) == Header { ..plain_header_of(old self), length: @length() }
      and @length() == old @length() + samples.size / 4
      and @wanted == old @wanted
  } else {
    identical(self, old self)
  }

  claim never panics
  claim terminates

  at = @length()
  @plain.push(samples)

  Loop { start, end, fade } = @longest
  @opening.extend(part_of(samples, start - fade - at, start + margin - at))

  // Old samples are dropped in bulk, so that a small piece doesn't move all the others.
  needed = 4 * (margin + fade)
  @closing.extend(part_of(samples, 0, end - at).last_items(needed))
  if @closing.size > 2 * needed { @closing.remove_range(0, @closing.size - needed) }
}

// Returns the recording, or fails if it's too short for its loop.
pub fn LoopEncoder.finish(take self) -> List<u8> fails BadLoop {
  claim succeeds == (old @wanted).fits(old @length())
  claim if succeeds { is_looped(result, plain_header_of(old self), old @wanted) }
  claim never panics
  claim terminates

  region = @wanted.for_length(@length())
  joined = seam.join(copy @closing.last_items(4 * (margin + region.fade)), @opening, region.fade)

  var recording = (take @plain).finish()
  seam_bytes = seam.write(joined, recording[container.header_size..], region, @options)
  container.add_loop(edit recording, region, seam_bytes)
  recording
}

// Returns whichever of the samples are from one moment up to another.
fn part_of(samples: [F32], start: Int, end: Int) -> [F32] {
  require start <= end or start <= 0

  samples[4 * start.clamp(0, samples.size / 4)..4 * end.clamp(0, samples.size / 4)]
}
