// Converts a level that holds still, given in steps.
fn held(steps: F64, pairs: Size, dither: Dither = Dither(1)) -> List<i16> {
  var out = List.filled(2 * pairs, i16(99))
  dither.convert(List.filled(2 * pairs, F32(steps / 32_768.0)), edit out)
  out
}

// Only triangular dither of the right size does this. Any other leaves the error's mean or its
// power following the sound.
test "the error's mean and power are the same at any level" {
  level = each(0.0, -1.0, 1_000.0, 32_760.0, -32_760.0) + each(0.001, 0.125, 0.25, 0.5, 0.75)
  errors = held(level, 100_000).map(sample => F64(sample) - level)
  expect errors.all(error => error.abs() <= 1.5)
  expect (errors.sum(error => error) / 200_000.0).is_near(0.0, 0.005)
  expect (errors.sum(error => error * error) / 200_000.0).is_near(0.25, 0.005)
}

test "a result beyond 16 bits stops there" {
  steps = each(32_768.0, 32_769.0, 65_536.0, 3e9, 1e30, F64.infinity())
  expect held(steps, 1_000).all(sample => sample == 32_767)
  expect held(-steps - 1.0, 1_000).all(sample => sample == -32_768)
}

test "silence stays zeros" {
  expect held(each(0.0, -0.0), 1_000).all(sample => sample == 0)
}

test "an ear that's silent is dithered while the other has sound" {
  silent_ear = each(0, 1)
  var out = [i16(0); 2 * 10_000]
  Dither(1).convert(List.filled_by(out.size, i => F32(Int(i % 2 != silent_ear)) / 4.0), edit out)
  expect 2_300 < out.count(sample => sample.abs() == 1) < 2_700
}

test "a pair's hiss is the same however it's reached" (seed: u32, first: u8, second: u8) {
  var dither = Dither(seed)
  start = Int(first) + second
  expected = held(0.5, start + 100, dither)[2 * start..]

  dither.skip(1_000)
  dither.seek(first)
  dither.skip(second)
  expect held(0.5, 100, dither) == expected
}
