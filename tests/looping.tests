// Where a looping player is, and how much more it plays.

import dirac { Head, Loop, LoopOptions, Options, Player }
import ./scenes {
  decibels, difference, ears, mix, noise, normal_wash, open, open_looping, place, play, play_i16,
  play_rest, sine, unroll, wash,
}

fn example() -> Player {
  open_looping(normal_wash(200_000), LoopOptions { start: 30_000, end: 150_000, fade: 10_000 })
}

// Plays until a buffer comes up short, and returns how many pairs there were.
fn count_rest(edit player: Player, keeps_releasing: Bool = false) -> Int {
  var total = 0
  loop {
    var out = List.filled(2 * 777, F32.nan())
    count = player.play(Head { yaw: F64(total) }, edit out)
    total += count
    expect out[2 * count..].all(sample => sample == 0.0) and total < 1_000_000
    if count < 777 { return total }
    if keeps_releasing { player.release() }
  }
}

test "a recording that has no loop can't be opened to loop" {
  expect Player.open_looping(dirac.encode(normal_wash(50_000), 48_000)) fails dirac.NoLoop {}
  expect Player.open_looping([1, 2, 3]) fails :not_a_recording
}

test "on reaching the end, the position becomes the start, however the head moves" {
  set_time_limit(480s)
  var player = example(), played = 0, buffer = [F32(0); 2 * 1_000]
  expect player.length() == 200_000
  for (total, position) in [(150_000, 30_000), (500_000, 140_000), (3_600 * 48_000, 120_000)] {
    while played < total {
      expect player.play(Head { yaw: F64(played), roll: F64(played) / 1e5 }, edit buffer) == 1_000
      played += 1_000
    }

    expect player.position == position
  }
}

// The last two are at the join and at the splice.
test "playing into an empty buffer changes nothing" {
  var player = open_looping(wash(60_000), LoopOptions { start: 5_000, end: 55_000, fade: 2_000 })
  _ = play(edit player, each(0, 1_024, 55_000, 57_168))
  var undisturbed = copy player, floats = List<F32>(), whole = List<i16>()

  expect player.play(Head { yaw: 2.0 }, edit floats) == 0
  expect player.position == undisturbed.position
  expect player.play_i16(Head { yaw: 2.0 }, edit whole) == 0
  expect player.position == undisturbed.position
  expect play_i16(edit player, 5_000) == play_i16(edit undisturbed, 5_000)
}

test "a seek before the end keeps it looping" {
  var player = example()
  _ = play(edit player, each(0, 150_001, 160_000))
  player.seek(149_999)
  _ = play(edit player, 2)
  expect player.position == 30_001
}

test "a seek plays what the first pass would have played there" {
  var player = example()
  expected = play(edit player, 180_000)
  _ = play(edit player, each(0, 91_000))

  position = each(30_000, 145_000, 149_999)
  player.seek(position)
  wanted = expected[2 * position..2 * (position + 10_000)]
  expect decibels(wanted, difference(play(edit player, 10_000), wanted)) > 25.0
}

test "a seek to the end or after it plays the tail, and the looping is over" {
  var player = example()
  _ = play(edit player, each(0, 150_001))
  position = each(150_000, 170_000, 200_000)
  player.seek(position)
  expect count_rest(edit player) == 200_000 - position
  player.seek(0)
  expect count_rest(edit player) == 200_000
}

test "a release plays on to the tail, unless it's too near the fade" {
  (position, more) =
    each((0, 200_000), (135_903, 64_097), (135_904, 184_096), (149_999, 170_001), (30_000, 170_000))
  var player = example()
  _ = play(edit player, position + each(0, 120_000) * Int(position > 0))
  expect player.position == position
  player.release()
  expect count_rest(edit player, keeps_releasing: each(false, true)) == more
  expect player.position == 200_000
}

test "after a release, any seek plays straight on" {
  var player = example()
  player.seek(149_999)
  player.release()
  player.seek(149_000)
  expect count_rest(edit player) == 51_000
}

test "releasing a player that isn't looping does nothing" {
  var player = if each(false, true) { open(normal_wash(50_000)) } else { example() }
  player.seek(player.length() - 50_000)
  _ = play(edit player, 1_500)
  expected = play_rest(player)
  player.release()
  expect play_rest(player) == expected
}

test "a player that's released at once plays what one that never looped does" {
  var player = example()
  player.release()
  expect play_rest(player) == play_rest(open(normal_wash(200_000)))
}

type Played = Int where 0 <= it <= 110_000

fn expect_whole_passes(released: Played) {
  (start, end, fade) = (5_000, 55_001, 3_000)
  samples = place(noise(58_000), 90.0)
  var player =
    open_looping(samples, LoopOptions { start, end, fade }, Options { allowance: 16_384 })
  before = play(edit player, released)
  player.release()

  // It goes round at the end of each pass whose fade it came within 4,096 pairs of.
  rounds = (released - (end - fade - 4_096)).floor_div(end - start) + 1
  faded = unroll(samples, Loop { start, end, fade }, start + rounds * (end - start))
  expected = faded + samples[4 * start..]
  (left, _) = ears(before + play(edit player, expected.size / 4 - released))
  expect count_rest(edit player) == 0
  for i, sample in left { expect sample.is_near(expected[4 * i], 0.005) }
}

test "whenever it's released, it plays whole passes and then the end as it was recorded" (
  released: Played,
) {
  expect_whole_passes(released)
}

test "that holds on each side of the notice, at the join, and just before and in the splice" {
  expect_whole_passes(each(47_904, 47_905, 55_001, 57_169, 58_000))
}

// While it loops, the player reads ahead into the seam, which here has no tone.
test "after a release, a hum in the tail plays as it does without looping" {
  var hum = sine(120_000, 60.0)
  hum[..96_000].fill(0.0)
  samples = mix(place(hum, 0.0), normal_wash(120_000, 1.0))
  var player = open_looping(samples, LoopOptions { end: 96_000 })
  _ = play(edit player, 91_000)
  player.release()

  expected = play_rest(open(samples))[2 * 96_000..]
  expect decibels(expected, difference(play_rest(player)[2 * 5_000..], expected)) > 60.0
}
