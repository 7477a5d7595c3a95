// What a caller is told about a mistake.

import dirac { Allowance, Angle, LoopOptions, Player, SampleRate }
import sim
import tasks
import ./scenes { open, wash }

test "a seek past the end panics" {
  sim.allow_panics(1)
  player = open(wash(3_000))
  expect tasks.isolated(() => {
    var own = copy player
    own.seek(3_001)
  }) fails tasks.StopReport { .. }
}

test "a number can be tested before it's used as an allowance, a sample rate or an angle" {
  for bits in [511, 16_385] { expect Allowance.of(bits) is none }
  for bits in [512, 16_384] { expect Allowance.of(bits) is not none }
  for rate in [0, 4_294_967_296] { expect SampleRate.of(rate) is none }
  for rate in [1, 4_294_967_295] { expect SampleRate.of(rate) is not none }
  for angle in [F64.nan(), F64.infinity()] { expect Angle.of(angle) is none }
  expect Angle.of(1e300) is not none
}

fn text_of_failure<E: Shown>(attempt: fn() fails E) -> Text? {
  attempt() catch e { return "{e}" }
  none
}

test "a failure's text says what's wrong" {
  expect text_of_failure(() => { _ = dirac.encode([0.0, 0.0, 0.0, 17.0], 48_000) })
    == "sample 3 isn't a number from -16 to 16, where full scale is 1"
  expect text_of_failure(() => {
    _ = dirac.encode_loop(wash(50_000), 48_000, LoopOptions { start: 0, fade: 1 })
  }) == "the loop's fade is longer than the intro before its start"

  plain = dirac.encode(wash(3_000), 48_000)
  expect text_of_failure(() => { _ = Player.open_looping(copy plain) })
    == "the recording was encoded without a loop"
}
