// Steady tones in wash, as a loop goes round.

import dirac { Head, LoopOptions }
import ./ranges { Hertz }
import ./rumble { Share, amplitude, expect_centered, length, peak_for_share, rumble }
import ./scenes {
  correlation, crest, difference, ears, hertz_per_bin, hum_in, mix, open_looping, place, play,
  pressure_only, sine,
}

test "a hum is centered across a loop's join" {
  azimuth = each(0.0, 70.0)
  hum = sine(100_000, 60.0, amplitude, crest)
  var player = open_looping(mix(place(hum, azimuth), rumble(each(1..=4))))
  stereo = play(edit player, 204_800, Head { yaw: azimuth.to_radians() })
  for join in [100_000, 200_000] {
    expect_centered(hum_in(stereo[2 * (join - 4_800)..2 * (join + 4_800)], 60.0))
  }
}

type LoopLength = Int where 44_100 <= it <= 140_000

// Returns the nearest pitch that fits a loop a whole number of times.
fn fitted(hertz: F64, loop_length: Size) -> F64 {
  (hertz * F64(loop_length) / 48_000.0).round() * 48_000.0 / F64(loop_length)
}

// The tone has no direction, so wherever it's taken for wash it flutters, and loses strength.
test "a steady tone stays a tone all the way round a loop" (
  whole_hertz: Hertz,
  share: Share,
  loop_length: LoopLength,
  seed: u16,
) {
  set_time_limit(120s)
  (start, hertz) = (40_000, fitted(F64(whole_hertz), loop_length))
  var sound = sine(length, hertz, peak_for_share(hertz, share))
  sound[..start].fill(0.0)

  wanted = LoopOptions { start, end: start + loop_length }
  var player = open_looping(mix(pressure_only(sound), rumble(seed)), wanted)
  player.seek(start + loop_length - 24_000)
  expect_pure(play(edit player, 96_000), hertz)
}

fn expect_pure(stereo: [F32], hertz: F64) {
  (left, right) = ears(stereo)
  mono = List.filled_by(stereo.size, i => (left[i / 2] + right[i / 2]) / 2.0)
  beside = difference(stereo, mono)
  for offset in [-hertz_per_bin, 0.0, hertz_per_bin] {
    expect hum_in(beside, hertz + offset).strength() < 0.2 * hum_in(mono, hertz).strength()
  }
}

test "a tone that lasts a second, half of it on each side of the join, is steady" {
  (start, end) = (50_000, each(170_000, 170_300, 170_700))
  hertz = fitted(each(60.0, 130.0, 220.0, 330.0), end - start)
  var sound = sine(length, hertz, peak_for_share(hertz, 75))
  for (from, to) in [(0, start), (start + 24_000, end - 24_000), (end, length)] {
    sound[from..to].fill(0.0)
  }

  var player = open_looping(mix(pressure_only(sound), rumble()), LoopOptions { start, end })
  player.seek(end - 24_000)
  for part in play(edit player, 48_000).chunks(2 * 24_000) { expect_pure(part, hertz) }
}

test "a hum that's only in the intro or the tail doesn't narrow the loop's wash" {
  (start, end) = (40_000, 144_000)
  var hums = sine(length, 60.0, 0.5)
  for hertz in 120..=600 by 60 { hums = mix(hums, sine(length, F64(hertz), 0.5)) }
  hums[start..end].fill(0.0)

  var player = open_looping(mix(place(hums, 0.0), rumble()), LoopOptions { start, end })
  player.seek(end - 24_000)
  for part in play(edit player, 48_000).chunks(2 * 12_000) { expect correlation(part).abs() < 0.2 }
}
