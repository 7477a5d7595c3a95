import dirac { Allowance, Head, Options, Player }
import ./ranges { Length }
import ./scenes {
  correlation, decibels, difference, ears, noise, open, place, play_rest, play_rest_i16, sine, wash,
}

test "a sound comes back sample for sample, from the first to the last" {
  sound = noise(each(1, 1_023, 1_024, 1_025, 3_000))
  player = open(place(sound, 90.0), Options { allowance: 16_384 })
  expect player.sample_rate() == 48_000

  (left, right) = ears(play_rest(player))
  expect decibels(sound, difference(left, sound)) > 55.0
  expect right.all(sample => sample == 0.0)
}

test "playback is as long as the recording, whichever way the head turns" (
  length: Length,
  steps: [(Head, Length); 3],
) {
  var player = open(wash(length)), played = 0
  for (head, wanted) in steps[..] + [(Head {}, 2_500)] {
    var out = List.filled(2 * wanted, F32.nan())
    count = player.play(head, edit out)
    expect count == min(wanted, length - played)
    expect out.all(sample => sample.is_finite()) and out[2 * count..].all(sample => sample == 0.0)
    played += count
  }

  expect played == length and player.length() == length
}

test "the size of the caller's buffer makes no difference" {
  var player = open(wash(3_000)), out = List.filled(6_000, F32(0))
  expected = play_rest(player)
  size = 2 * each(1, 480, 1_024, 1_500)
  for start in 0..out.size by size {
    _ = player.play(Head {}, edit out[start..min(start + size, out.size)])
  }

  expect out == expected
}

test "silence decodes to exact zeros" (length: Length, allowance: Allowance, head: Head) {
  silence = List.filled(4 * length, F32(0))
  expect play_rest(open(silence, Options { allowance }), head).all(sample => sample.bits() == 0)
}

test "a sound that has no pressure is silence" {
  player = open(sine(10_000, 440.0, 0.5).flat_map(sample => [0.0, sample, sample, sample]))
  expect play_rest(player, Head { yaw: 1.0 }).all(sample => sample.bits() == 0)
  expect play_rest_i16(player, Head { yaw: 1.0 }).all(sample => sample == 0)
}

test "a gap is exact zeros, apart from two frames at each end" {
  start = each(1, 1_024, 1_500)
  gap = List.filled(4 * 6_000, F32(0))
  (left, right) = ears(play_rest(open(wash(start) + gap + wash(500)), Head { yaw: 1.0 }))
  for i in start + 2_048..start + 6_000 - 2_048 {
    expect left[i].bits() == 0 and right[i].bits() == 0
  }

  expect left[start + 6_000..].any(sample => sample.abs() > 0.1)
}

test "a damaged recording is refused" {
  var recording = dirac.encode(wash(100), 48_000)
  recording[100] ^= 1
  expect Player.open(recording) fails :bad_checksum
}

test "seeking plays what would have been played there" {
  position = each(0, 700, 2_048, 3_333, 4_999)
  var player = open(wash(5_000))
  expected = play_rest(player)[2 * position..]

  var skipped = List.filled(2 * each(0, 2_100, 5_000), F32(0))
  _ = player.play(Head { yaw: 2.0 }, edit skipped)
  player.seek(position)

  // Only the faint end of the wash from before the seek is missing.
  actual = play_rest(player)
  expect actual.size == expected.size and decibels(expected, difference(actual, expected)) > 25.0
  if position == 0 { expect actual == expected }
}

test "nothing is left after seeking to the end" {
  var player = open(wash(each(0, 1_024, 1_500)))
  player.seek(player.length())
  expect play_rest(player).is_empty()
}

test "nothing that was played before a seek is heard after it" (
  played: Length,
  position: Length,
  head: Head,
) {
  var fresh = open(wash(2_500)), used = open(wash(2_500))
  var skipped = List.filled(2 * played, F32(0))
  _ = used.play(head, edit skipped)

  fresh.seek(position)
  used.seek(position)
  expect play_rest(used) == play_rest(fresh)
}

test "a turn is complete within 2,048 samples, wherever it starts" (
  start: Length,
  from: Head,
  to: Head,
) {
  var player = open(place(noise(5_000), 37.0, 20.0))
  expected = play_rest(player, to)[2 * (start + 2_048)..]

  var before = List.filled(2 * start, F32(0))
  _ = player.play(from, edit before)
  expect play_rest(player, to)[2 * 2_048..] == expected
}

// At this allowance, most of a hiss is played as noise that the player makes up.
test "two recordings don't share their noise" {
  played = [1, 2].map(seed => play_rest(open(place(noise(20_000, seed), 90.0), Options {
    allowance: 512,
  })))

  together = List.filled_by(2 * 20_000, i => played[i % 2][i / 2 * 2])
  expect correlation(together).abs() < 0.05
}
