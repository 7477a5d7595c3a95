// Two steady tones in different bands, one at each ear.

import ./scenes { energy, hum_in, mix, open, place, play_rest, sine }

const length = 4 * 48_000

fn at_each_ear(left: [F32], right: [F32]) -> List<F32> {
  mix(place(left, 90.0), place(right, -90.0))
}

fn expect_own_sides(stereo: [F32], left_hertz: F64, right_hertz: F64) {
  expect hum_in(stereo, left_hertz).degrees_left() >= 55.0
  expect hum_in(stereo, right_hertz).degrees_left() <= -55.0
}

// Returns how many decibels below the whole sound is what's at neither pitch.
fn purity(stereo: [F32], left_hertz: F64, right_hertz: F64) -> F64 {
  strength = hum_in(stereo, left_hertz).strength().hypot(hum_in(stereo, right_hertz).strength())
  on_pitch = strength * strength / 2.0 * F64(stereo.size / 2)
  -10.0 * (1.0 - on_pitch / F64(energy(stereo))).abs().log10()
}

test "two hums keep their sides, and make no third" {
  (left, right) = each((100.0, 50.0), (180.0, 240.0))
  stereo = play_rest(open(at_each_ear(sine(length, left, 0.1), sine(length, right, 0.1))))
  expect_own_sides(stereo, left, right)
  expect purity(stereo, left, right) >= 15.0
}

test "a weaker tone keeps its side" {
  (left, right) = each((100.0, 50.0), (740.0, 880.0), (2_995.0, 3_500.0))
  stereo = play_rest(open(at_each_ear(sine(length, left, 0.1), sine(length, right, 0.03))))
  expect_own_sides(stereo, left, right)
}
