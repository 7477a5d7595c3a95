// Two steady tones in different bands, one at each ear.

import dirac { LoopOptions }
import ./ranges { Degrees, Percent, UpperBand }
import ./scenes {
  edge_hertz, energy, hum_in, mix, open, open_looping, place, play, play_rest, sine,
}

const length = 4 * 48_000

fn at_each_ear(left: [F32], right: [F32]) -> List<F32> {
  mix(place(left, 90.0), place(right, -90.0))
}

fn expect_own_sides(stereo: [F32], left_hertz: F64, right_hertz: F64) {
  expect hum_in(stereo, left_hertz).degrees_left() >= 55.0
  expect hum_in(stereo, right_hertz).degrees_left() <= -55.0
}

// Returns how many decibels below the whole sound is what's at neither pitch.
fn purity(stereo: [F32], left_hertz: F64, right_hertz: F64) -> F64 {
  strength = hum_in(stereo, left_hertz).strength().hypot(hum_in(stereo, right_hertz).strength())
  on_pitch = strength * strength / 2.0 * F64(stereo.size / 2)
  -10.0 * (1.0 - on_pitch / F64(energy(stereo))).abs().log10()
}

test "two hums keep their sides, and make no third" {
  (left, right) = each((100.0, 50.0), (180.0, 240.0))
  stereo = play_rest(open(at_each_ear(sine(length, left, 0.1), sine(length, right, 0.1))))
  expect_own_sides(stereo, left, right)
  expect purity(stereo, left, right) >= 15.0
}

test "a weaker tone keeps its side" {
  (left, right) = each((100.0, 50.0), (740.0, 880.0), (2_995.0, 3_500.0))
  stereo = play_rest(open(at_each_ear(sine(length, left, 0.1), sine(length, right, 0.03))))
  expect_own_sides(stereo, left, right)
}

// These are README.md's limits. Tones that are further apart than this are easier.
type HertzApart = Int where 50 <= it <= 120
type DecibelsApart = Int where -11 <= it <= 11

test "tones keep their sides and their pitches, however near to the edge between their bands" (
  band: UpperBand,
  gap: HertzApart,
  below_edge: Percent,
  louder: DecibelsApart,
  phase: Degrees,
) {
  set_time_limit(120s)
  edge = edge_hertz(band)

  // Both are audible, and each fits the second that's measured a whole number of times.
  low = (edge - 0.1 - min(F64(gap) - 1.0, edge - 21.0) * F64(below_edge) / 100.0).floor()
  high = low + F64(gap)
  peak = 0.1 * 10.0.pow(F64(louder) / 20.0)
  samples = at_each_ear(sine(60_000, low, 0.1), sine(60_000, high, peak, F64(phase).to_radians()))

  stereo = play_rest(open(samples))[2 * 8_000..2 * 56_000]
  expect_own_sides(stereo, low, high)
  expect purity(stereo, low, high) >= if gap < 60 { 13.0 } else { 15.0 }
}

test "two hums keep their sides across a loop's join, whatever was in the intro" {
  intro = place(sine(each(0, 20_000, 20_700), 80.0, 0.5), 0.0)
  samples = intro + at_each_ear(sine(96_000, 100.0, 0.1), sine(96_000, 50.0, 0.03))
  var player = open_looping(samples, LoopOptions { start: intro.size / 4 })
  player.seek(intro.size / 4 + 86_400)
  for part in play(edit player, 72_000).chunks(2 * 4_800) { expect_own_sides(part, 100.0, 50.0) }
}
