// Where a looping player is, and how much more it plays.

import dirac { Head, LoopOptions, Player }
import ./scenes { decibels, difference, normal_wash, open_looping, play, play_rest }

fn example() -> Player {
  open_looping(normal_wash(200_000), LoopOptions { start: 30_000, end: 150_000, fade: 10_000 })
}

// Plays until a buffer comes up short, and returns how many pairs there were.
fn count_rest(edit player: Player) -> Int {
  var total = 0
  loop {
    var out = List.filled(2 * 777, F32.nan())
    count = player.play(Head { yaw: F64(total) }, edit out)
    total += count
    expect out[2 * count..].all(sample => sample == 0.0) and total < 1_000_000
    if count < 777 { return total }
  }
}

test "a recording that has no loop can't be opened to loop" {
  expect Player.open_looping(dirac.encode(normal_wash(50_000), 48_000)) fails dirac.NoLoop {}
  expect Player.open_looping([1, 2, 3]) fails :not_a_recording
}

test "on reaching the end, the position becomes the start, however the head moves" {
  set_time_limit(120s)
  var player = example(), played = 0, buffer = [F32(0); 2 * 1_000]
  expect player.length() == 200_000
  for (total, position) in [(150_000, 30_000), (500_000, 140_000), (3_600 * 48_000, 120_000)] {
    while played < total {
      expect player.play(Head { yaw: F64(played), roll: F64(played) / 1e5 }, edit buffer) == 1_000
      played += 1_000
    }

    expect player.position == position
  }
}

test "a seek before the end keeps it looping" {
  var player = example()
  _ = play(edit player, each(0, 150_001, 160_000))
  player.seek(149_999)
  _ = play(edit player, 2)
  expect player.position == 30_001
}

test "a seek plays what the first pass would have played there" {
  var player = example()
  expected = play(edit player, 180_000)
  _ = play(edit player, each(0, 91_000))

  position = each(30_000, 145_000, 149_999)
  player.seek(position)
  wanted = expected[2 * position..2 * (position + 10_000)]
  expect decibels(wanted, difference(play(edit player, 10_000), wanted)) > 25.0
}

test "a seek to the end or after it plays the tail, and the looping is over" {
  var player = example()
  _ = play(edit player, each(0, 150_001))
  position = each(150_000, 170_000, 200_000)
  player.seek(position)
  expect count_rest(edit player) == 200_000 - position
  player.seek(0)
  expect count_rest(edit player) == 200_000
}
