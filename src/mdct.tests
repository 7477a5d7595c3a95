import random

fn noise_block(edit rng: random.Rng) -> Block {
  var block = silent_block
  for i in 0..frame_size {
    for k in 0..4 { block[i][k] = F32(rng.float() * 2.0 - 1.0) }
  }

  block
}

// One bin of the MDCT, straight from its definition.
fn plain_bin(samples: [F64], bin: Int) -> F64 {
  n = F64(samples.size / 2)
  var sum = 0.0
  for i, sample in samples {
    time = F64(i) + 0.5
    weight = (pi / 2.0 * (pi * time / (2.0 * n)).sin().powi(2)).sin()
    sum += weight * sample * (pi / n * (time + n / 2.0) * (F64(bin) + 0.5)).cos()
  }

  sum * (2.0 / n).sqrt()
}

test "every bin matches the definition" {
  var rng = random.new(1), spectrum = silent_block
  (earlier, later) = (noise_block(edit rng), noise_block(edit rng))
  forward(earlier, later, edit spectrum)

  channels = List.filled_by(4, k => earlier.map(row => F64(row[k])) + later.map(row => F64(row[k])))
  for bin in 0..frame_size {
    k = bin / 2 % 4
    expect F64(spectrum[bin][k]).is_near(plain_bin(channels[k], bin), 1e-5)
  }
}

test "the inverse gives back the samples, one frame later" (seed: u8) {
  var rng = random.new(seed), earlier = silent_block, overlap = no_overlap
  for _ in 0..3 {
    later = noise_block(edit rng)
    var block = silent_block
    forward(earlier, later, edit block)
    inverse(edit block, edit overlap)
    for i in 0..frame_size {
      for k in 0..4 { expect block[i][k].is_near(earlier[i][k], 1e-5) }
    }

    earlier = later
  }
}
