// Reduces four-channel spatial sound to one channel, plus a direction and a spread for each
// frequency band, and plays it in stereo for any angle of the head.

pub module

import ./src/clues
import ./src/container
import ./src/encoder
import ./src/loop_encoder
import ./src/loops
import ./src/player
import ./src/stereo

pub type Allowance = clues.Allowance
pub type SampleRate = container.SampleRate
pub type Layout = encoder.Layout
pub type Options = encoder.Options
pub type BadSamples = encoder.BadSamples
pub type Encoder = encoder.Encoder

pub type Loop = loops.Loop
pub type LoopOptions = loops.LoopOptions
pub type BadLoop = loops.BadLoop
pub type LoopEncoder = loop_encoder.LoopEncoder

pub type Angle = stereo.Angle
pub type Head = stereo.Head
pub type Damaged = container.Damaged
pub type NoLoop = player.NoLoop
pub type Player = player.Player

// Compresses a whole recording, whose four channels are interleaved. To pass it a piece at a time,
// use an Encoder.
pub fn encode(samples: [F32], sample_rate: SampleRate, options: Options = Options {}) -> List<u8>
    fails BadSamples {
  spec header = container.Header {
    allowance: options.allowance,
    sample_rate,
    length: samples.size / 4,
  }

  claim succeeds == (samples.size % 4 == 0 and samples.all(sample => sample.abs() <= 16.0))
  claim if succeeds { container.is_recording(result, header) }
  claim if succeeds { encoder.stores_silence(result, header, samples) }
  claim never panics
  claim terminates

  var whole = Encoder(sample_rate, options)
  whole.push(samples)
  whole.finish()
}

// Compresses a whole recording that has a loop. To pass it a piece at a time, use a LoopEncoder.
pub fn encode_loop(
  samples: [F32],
  sample_rate: SampleRate,
  wanted: LoopOptions = LoopOptions {},
  options: Options = Options {},
) -> List<u8> fails BadSamples | BadLoop {
  spec plain = container.Header {
    allowance: options.allowance,
    sample_rate,
    length: samples.size / 4,
  }

  claim succeeds
    == (samples.size % 4 == 0
      and samples.all(sample => sample.abs() <= 16.0)
      and wanted.fits(plain.length))
  claim if succeeds { loop_encoder.is_looped(result, plain, wanted) }

  // The loop adds at most the size of its fade's frames, and 20 more.
  claim if succeeds {
    frames = plain.frame_count() + (wanted.fade + 1_023) / 1_024 + 20
    result.size <= 22 + frames * (options.allowance / 8)
  }

  claim never panics
  claim terminates

  var whole = LoopEncoder(sample_rate, wanted, options)
  whole.push(samples)
  whole.finish()
}
