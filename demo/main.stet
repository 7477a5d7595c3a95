// Encodes a garden, with a bird in front, a bee to the right and wind all around. Then it plays it
// to a listener who turns a full circle to the left, and saves what they hear as garden.wav.

import dirac { Head, Player }
import io
import math { tau }
import random

const sample_rate = 48_000
const length = 12 * sample_rate

// Returns W, Y, Z and X for each moment. A real program would read these from a file.
fn garden() -> List<F32> {
  var samples = List<F32>(), rng = random.new(1), wind = [0.0; 4]
  for i in 0..length {
    time = F64(i) / F64(sample_rate)
    chirp = time % 0.4
    loudness = if chirp < 0.15 { (tau * chirp / 0.3).sin() } else { 0.0 }
    bird = 0.3 * loudness * (tau * (3_000.0 * chirp + 4_000.0 * chirp * chirp)).sin()
    buzz = tau * 210.0 * time + 2.0 * (tau * 3.0 * time).sin()
    bee = 0.08 * buzz.sin() + 0.05 * (2.0 * buzz).sin() + 0.03 * (3.0 * buzz).sin()
    for k in 0..4 {
      wind[k] = 0.95 * wind[k] + rng.normal() * if k == 0 { 0.005 } else { 0.003 }
    }

    samples.extend([
      F32(bird + bee + wind[0]),
      F32(wind[1] - bee),
      F32(wind[2]),
      F32(bird + wind[3]),
    ])
  }

  samples
}

// Plays 10 ms at a time, as an audio callback would.
fn listen(take player: Player) -> List<i16> {
  var heard = List<i16>(), buffer = [i16(0); 2 * 480]
  while player.position < player.length() {
    head = Head { yaw: tau * F64(player.position) / F64(player.length()) }
    count = player.play_i16(head, edit buffer)
    heard.extend(buffer[..2 * count])
  }

  heard
}

fn stereo_wav(samples: [i16]) -> List<u8> {
  var wav = copy "RIFF".bytes
  wav.put_le32(u32(36 + 2 * samples.size))
  wav.extend("WAVEfmt ")
  wav.put_le32(16)
  wav.put_le16(1)  // Whole numbers
  wav.put_le16(2)  // Channels
  wav.put_le32(sample_rate)
  wav.put_le32(4 * sample_rate)  // Bytes in a second
  wav.put_le16(4)                // Bytes in a pair
  wav.put_le16(16)               // Bits in a sample
  wav.extend("data")
  wav.put_le32(u32(2 * samples.size))
  for sample in samples { wav.put_le16(u16.wrap(sample)) }

  wav
}

fn main() {
  recording = dirac.encode(garden(), sample_rate)
  Console.print("{4 * length} samples became {recording.size} bytes")
  io.save("garden.wav", stereo_wav(listen(Player.open(recording))))
  Console.print("saved garden.wav, which is best on headphones")
}
