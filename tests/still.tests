// A lone source that holds still, read from a 16-bit file, at allowances that place it coarsely.

import dirac { Options }
import random
import ./scenes { gain_in_decibels, hum_in, mix, noise, open, place, play_rest, sine }

// Rounds each channel with its own triangular dither.
fn as_sixteen_bits(samples: [F32], seed: Int = 1) -> List<F32> {
  var rng = random.new(seed)
  samples.map(x => F32((32_768.0 * F64(x) + rng.float() - rng.float()).round() / 32_768.0))
}

fn tone_with_hiss(length: Size, hertz: F64, hiss: F32) -> List<F32> {
  mix(sine(length, hertz, 0.2), noise(length).map(sample => hiss * sample))
}

fn extremes(numbers: [F64]) -> (F64, F64) {
  sorted = numbers.sorted()
  (sorted[0], sorted[sorted.size - 1])
}

test "a source halfway between two coarse directions holds its level in each ear" {
  samples = as_sixteen_bits(place(tone_with_hiss(192_000, 1_000.0, 0.02), each(45.0, 135.0)))
  stereo = play_rest(open(samples, Options { allowance: each(512, 588, 672) }))
  hums = stereo[2 * 24_000..2 * 168_000].chunks(2 * 480).map(part => hum_in(part, 1_000.0))
  for (least, most) in [extremes(hums.map(hum => hum.left)), extremes(hums.map(hum => hum.right))] {
    expect gain_in_decibels(most, least) <= 2.0
  }
}
