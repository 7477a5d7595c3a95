// A lone source that holds still, read from a 16-bit file, at allowances that place it coarsely.

import dirac { LoopOptions, Options }
import random
import ./ranges { SmallAllowance }
import ./scenes {
  gain_in_decibels, hum_in, mix, noise, open, open_looping, place, play, play_rest, sine,
}

// Rounds each channel with its own triangular dither.
fn as_sixteen_bits(samples: [F32], seed: Int = 1) -> List<F32> {
  var rng = random.new(seed)
  samples.map(x => F32((32_768.0 * F64(x) + rng.float() - rng.float()).round() / 32_768.0))
}

fn tone_with_hiss(length: Size, hertz: F64, hiss: F32) -> List<F32> {
  mix(sine(length, hertz, 0.2), noise(length).map(sample => hiss * sample))
}

fn extremes(numbers: [F64]) -> (F64, F64) {
  sorted = numbers.sorted()
  (sorted[0], sorted[sorted.size - 1])
}

test "a source halfway between two coarse directions holds its level in each ear" {
  samples = as_sixteen_bits(place(tone_with_hiss(192_000, 1_000.0, 0.02), each(45.0, 135.0)))
  stereo = play_rest(open(samples, Options { allowance: each(512, 588, 672) }))
  hums = stereo[2 * 24_000..2 * 168_000].chunks(2 * 480).map(part => hum_in(part, 1_000.0))
  for (least, most) in [extremes(hums.map(hum => hum.left)), extremes(hums.map(hum => hum.right))] {
    expect gain_in_decibels(most, least) <= 2.0
  }
}

// One step of even the finest grid is 1.8 degrees.
fn expect_still(stereo: [F32], hertz: F64) {
  (least, most) = extremes(stereo.chunks(2 * 480).map(part => hum_in(part, hertz).degrees_left()))
  expect most - least < 1.0
}

// Directions with small whole parts are often just halfway between two points of a grid.
type Part = Int where -6 <= it <= 6
type Hundreds = Int where 1 <= it <= 100

// A hiss near the file's own noise has bands that come and go, and those change the grid.
type Halvings = Int where 0 <= it <= 12

test "a lone source that holds still is heard in one place, in any direction and on any grid" (
  front: Part,
  left: Part,
  up: Part,
  pitch: Hundreds,
  fainter: Halvings,
  is_rounded: Bool,
  allowance: SmallAllowance,
  seed: u16,
) {
  set_time_limit(120s)
  hertz = 100.0 * F64(pitch)
  sound = tone_with_hiss(72_000, hertz, if fainter == 12 { 0.0 } else { 0.02 / F32(1 << fainter) })
  azimuth = F64(left).atan2(F64(front)).to_degrees()
  exact = place(sound, azimuth, F64(up).atan2(F64(front).hypot(F64(left))).to_degrees())

  samples = if is_rounded { as_sixteen_bits(exact, seed) } else { exact }
  expect_still(play_rest(open(samples, Options { allowance }))[2 * 24_000..2 * 67_200], hertz)
}

test "a lone source that holds still doesn't move at a loop's join" {
  samples = as_sixteen_bits(place(tone_with_hiss(80_000, 1_000.0, 0.02), 45.0), each(1..=8))
  wanted = LoopOptions { start: 12_000, end: 72_000, fade: 4_800 }
  var player = open_looping(samples, wanted, Options { allowance: 512 })
  expect_still(play(edit player, 144_000), 1_000.0)
}
