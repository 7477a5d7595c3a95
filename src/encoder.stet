// Turns four channels of samples into a recording.

import ./clues { Allowance }
import ./container { Header, SampleRate }
import ./mdct { Block, Row, frame_size }
import ./track { Track }

part proofs/encoder

// The order and scale of the four channels. AmbiX is W, Y, Z, X, with SN3D scaling. FuMa is W, X,
// Y, Z, with W 3 dB down.
pub type Layout = ambix | fuma

pub data Options {
  // The most bits that each frame of 1,024 samples may take. At 48 kHz the default is 96 kbit/s.
  allowance: Allowance = 2_048,
  layout: Layout = :ambix,
}

// Full scale is 1. This is 24 dB above that, and is as much as a band's level can express.
const max_sample = 16.0

// `out_of_range` has the index of a number that's NaN or beyond ±16, in the slice that was passed.
pub type BadSamples = not_four_channels | out_of_range(Size)

BadSamples is Shown {
  fn text(self) -> Text {
    match self {
      :not_four_channels => "the number of samples isn't a multiple of four"
      :out_of_range(index) => "sample {index} isn't a number from -16 to 16, where full scale is 1"
    }
  }
}

// Whether the pressure is zero at a moment. It is before the first sample, and after the last.
pub spec fn is_silent_at(samples: [F32], moment: Int) -> Bool {
  if 0 <= moment < samples.size / 4 { samples[4 * moment] == 0.0 }
}

pub spec fn is_silent_during(samples: [F32], start: Int, end: Int) -> Bool {
  every moment in start..end { is_silent_at(samples, moment) }
}

// Whether each frame that covers only silence is stored as silent.
pub spec fn stores_silence(recording: [u8], header: Header, samples: [F32]) -> Bool {
  every index in 0..header.frame_count() {
    if is_silent_during(samples, (index - 1) * frame_size, (index + 1) * frame_size) {
      container.has_silent_frame(recording, header.allowance, index)
    }
  }
}

// Takes samples a piece at a time, and keeps only what it has compressed.
pub unique type Encoder {
  header: Header,
  layout: Layout,
  track: Track,
  later: Block,  // The frame that's being filled.
  given: ProofOnly<List<F32>>,
}
  claim @given.size == 4 * @header.length and @header.loop is none
  // Each frame is written as soon as it's full.
  claim @track.was_silent.size == @header.length / frame_size
    and @track.allowance == @header.allowance
  claim blocks_follow(@track.was_silent, @given)
  claim rows_follow(@later, @header.length % frame_size, @given, @header.length / frame_size)

// How many samples of each channel it has been given.
pub fn Encoder.length(self) -> Size { @header.length }

// The header that the recording would have if it were finished now.
pub spec fn header_of(encoder: Encoder) -> Header { encoder.header }

// All the samples that it has accepted.
pub spec fn samples_of(encoder: Encoder) -> [F32] { encoder.given }

pub fn Encoder.new(sample_rate: SampleRate, options: Options = Options {}) -> Encoder {
  claim header_of(result) == Header { allowance: options.allowance, sample_rate, length: 0 }
  claim samples_of(result).is_empty()
  claim never panics

  Encoder {
    header: Header { allowance: options.allowance, sample_rate, length: 0 },
    layout: options.layout,
    track: Track(options.allowance),
    later: mdct.silent_block,
    given: proof_only([]),
  }
}

// Adds samples, with the four channels interleaved. If it fails, it has added none of them.
pub fn Encoder.push(edit self, samples: [F32]) fails BadSamples {
  claim succeeds == (samples.size % 4 == 0 and samples.all(sample => sample.abs() <= 16.0))
  claim if succeeds {
    @length() == old @length() + samples.size / 4
      and @header == Header { ..old @header, length: @length() }
      and identical(@given, old @given + samples)
  } else {
    identical(self, old self)
  }

  claim never panics
  claim terminates

  if samples.size % 4 != 0 { fail :not_four_channels }
  if find_out_of_range(samples) is some(index) { fail :out_of_range(index) }

  @given = proof_only(@given + samples)

  var rest = samples
  while not rest.is_empty() {
    invariant rest.size % 4 == 0
    invariant @track.was_silent.size == @header.length / frame_size
      and @track.allowance == @header.allowance
    invariant identical(rest, @given[4 * @header.length..])
    decreases rest.size

    filled = @header.length % frame_size
    count = min(rest.size / 4, frame_size - filled)
    copy_as_ambix(rest[..4 * count], @layout, edit @later[filled..filled + count])
    rest = rest[4 * count..]
    @header.length += count
    if filled + count == frame_size { @track.add(@later) }
  }
}

// Returns the recording.
pub fn Encoder.finish(take self) -> List<u8> {
  claim container.is_recording(result, old @header)
  claim stores_silence(result, old @header, old @given)
  claim never panics
  claim terminates

  filled = @header.length % frame_size
  if filled > 0 {
    @later[filled..].fill(mdct.silent_row)
    @track.add(@later)
  }

  // Every sample is in two frames, so the last ones need a frame of silence after them.
  @track.add(mdct.silent_block)
  (take @track).seal(@header)
}

simd fn find_out_of_range(samples: [F32]) -> Size? {
  for index, sample in samples {
    if not (sample.abs() <= max_sample) { return index }
  }

  none
}

pub simd fn copy_as_ambix(samples: [F32], layout: Layout, edit rows: [Row]) {
  require samples.size == 4 * rows.size
  claim every i in 0..rows.size {
    if samples[4 * i] == 0.0 { rows[i][0] == 0.0 }
  }

  for i in 0..rows.size {
    var row = mdct.silent_row
    for k in 0..4 { row[k] = samples[4 * i + k] }
    rows[i] = match layout {
      :ambix => row
      :fuma => [row[0] * F32(2).sqrt(), row[2], row[3], row[1]]
    }
  }
}
