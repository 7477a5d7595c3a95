// Times a studio's library: 300 recordings of a minute each, at 48 kHz and the default allowance.

import dirac { Encoder, Head, Player }
import random

const sample_rate = 48_000
const recordings = 300
const seconds_each = 60

// Ten seconds of a hiss to one side, over a rumble from everywhere.
fn ambience() -> List<F32> {
  var samples = List<F32>(), rng = random.new(1), rumble = [0.0; 4]
  for _ in 0..10 * sample_rate {
    hiss = 0.02 * rng.normal()
    for k, gain in [1.0, 0.6, 0.0, 0.8] {
      rumble[k] = 0.95 * rumble[k] + rng.normal() * if k == 0 { 0.02 } else { 0.012 }
      samples.push(F32(rumble[k] + gain * hiss))
    }
  }

  samples
}

fn report(job: Str, time: Duration) {
  speed = F64(recordings * seconds_each) / time.float_seconds()
  Console.print("{job} took {time}, which is {speed.to_fixed(0)} times as fast as the sound")
}

fn main() {
  samples = ambience()
  var library = List<List<u8>>()

  start = Clock.monotonic()
  for _ in 0..recordings {
    var encoder = Encoder(sample_rate)
    for _ in 0..seconds_each / 10 { encoder.push(samples) }
    library.push(encoder.finish())
  }

  encoded = Clock.monotonic()
  var buffer = [F32(0); 2 * 480], played = 0
  for recording in take library {
    var player = Player.open(recording)
    while player.position < player.length() {
      played += player.play(Head { yaw: F64(played) / 1e5 }, edit buffer)
    }
  }

  report("encoding", encoded - start)
  report("playing", Clock.monotonic() - encoded)
  Console.print("{played / sample_rate} seconds were played")
}
