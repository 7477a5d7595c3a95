// Playing into 16-bit buffers. A sample's error is its value less 32,768 times what `play` gives.

import dirac { Head, LoopOptions, Player }
import math
import random
import sim
import tasks
import ./scenes {
  ears, hum_in, noise, open, open_looping, place, play, play_i16, play_rest, play_rest_i16, sine,
  wash,
}

const step = 1.0 / 32_768.0

// Two seconds of 1,000 Hz, straight ahead.
fn open_tone(amplitude: F64) -> Player { open(place(sine(96_000, 1_000.0, amplitude), 0.0)) }

// Plays this many pairs, and returns each sample's error.
fn play_errors(edit player: Player, pairs: Size) -> List<F64> {
  var twin = copy player
  (floats, whole) = (play(edit twin, pairs), play_i16(edit player, pairs))
  List.filled_by(whole.size, i => F64(whole[i]) - 32_768.0 * F64(floats[i]))
}

fn mean(xs: [F64]) -> F64 { math.sum(xs) / F64(xs.size) }

fn covariance(a: [F64], b: [F64]) -> F64 { math.dot(a, b) / F64(a.size) - mean(a) * mean(b) }

fn expect_unrelated(a: [F64], b: [F64]) {
  expect (covariance(a, b) / (covariance(a, a) * covariance(b, b)).sqrt()).abs() <= 0.02
}

fn expect_plain_hiss(errors: [F64]) {
  expect errors.all(error => error.abs() <= 1.51)
  (left, right) = ears(errors)
  expect_unrelated(left, right)
  for hiss in [left, right] {
    expect mean(hiss).abs() <= 0.01 and 0.49 <= covariance(hiss, hiss).sqrt() <= 0.51
    for lag in [1, 2, 256, 480, 1_024] { expect_unrelated(hiss[lag..], hiss[..hiss.size - lag]) }
  }
}

// Returns a pitch's amplitude at each ear, in steps.
fn steps_at(stereo: [i16], hertz: F64) -> [F64; 2] {
  hum = hum_in(stereo.map(sample => F32(sample)), hertz)
  [hum.left, hum.right]
}

test "a tone's errors are a plain hiss, which is unrelated in the two ears" {
  var player = open_tone(each(0.5, 0.5 * step))
  expect_plain_hiss(play_errors(edit player, 96_000))
}

test "a tone of half a step isn't lost" {
  stereo = play_rest_i16(open_tone(0.5 * step))
  expect steps_at(stereo, 1_000.0).all(steps => 0.34 <= steps <= 0.37)
}

test "a tone of two steps isn't distorted" {
  stereo = play_rest_i16(open_tone(2.0 * step))
  expect steps_at(stereo, 1_000.0).all(steps => 1.40 <= steps <= 1.43)
  expect steps_at(stereo, 3_000.0).all(steps => steps < 0.015)
}

test "a tone that's too loud stops at the limits" {
  player = open_tone(4.0)
  (floats, whole) = (play_rest(player), play_rest_i16(player))
  for i, sample in floats {
    if sample > 1.001 { expect whole[i] == 32_767 }
    if sample < -1.001 { expect whole[i] == -32_768 }
  }

  expect (F64(floats.count(sample => sample.abs() > 1.001)) / 192_000.0).is_near(0.8, 0.02)
}

test "the samples are the same for any size of buffer, and from any player" {
  (head, pairs) = (Head { yaw: 1.0 }, each(1, 480, 96_000))
  var player = open_tone(0.5), heard = List<i16>()
  while player.position < 96_000 { heard.extend(play_i16(edit player, pairs, head)) }
  expect heard == play_rest_i16(open_tone(0.5), head)
}

test "each kind of buffer holds what it would if every buffer were of that kind" {
  var mixed = open_tone(0.5), all_floats = open_tone(0.5), all_whole = open_tone(0.5)
  for i in 0..200 {
    head = Head { yaw: 0.01 * F64(i) }
    (floats, whole) = (play(edit all_floats, 480, head), play_i16(edit all_whole, 480, head))
    if i % 2 == 0 {
      expect play_i16(edit mixed, 480, head) == whole
    } else {
      expect play(edit mixed, 480, head) == floats
    }
  }

  var out = [i16(99); 2 * 480]
  expect mixed.position == 96_000 and mixed.play_i16(Head {}, edit out) == 0
  expect out.all(sample => sample == 0)
}

test "a loop goes round and is released as it is with floats, and its hiss doesn't repeat" {
  var rng = random.new(1)
  samples = place(List.filled_by(200_000, _ => F32(0.1 * rng.normal())), 0.0)
  var player = open_looping(samples, LoopOptions { start: 30_000, end: 150_000, fade: 10_000 })
  errors = play_errors(edit player, 500_000)
  expect_plain_hiss(errors)
  expect_unrelated(errors[2 * 150_000..2 * 270_000], errors[2 * 270_000..2 * 390_000])
  expect player.position == 140_000

  player.release()
  var out = List.filled(2 * 200_000, i16(99))
  expect player.play_i16(Head {}, edit out) == 180_000 and player.position == 200_000
  expect out[2 * 180_000..].all(sample => sample == 0)
}

type Pairs = Int where 0 <= it <= 6_000
type Action = play_floats(Head, Pairs) | play_whole(Head, Pairs) | seek_from_end(Pairs) | release

// It starts just before the fade, so that the actions meet the join, the splice and the tail.
test "whatever a caller does, a player keeps step with one that only plays floats" (
  actions: [Action; 8],
) {
  var player = open_looping(wash(48_000), LoopOptions { start: 1_000, end: 46_000, fade: 500 })
  player.seek(41_000)
  var twin = copy player
  for action in actions {
    match action {
      :play_floats(head, pairs) => {
        var out = List.filled(2 * pairs, F32(9)), expected = List.filled(2 * pairs, F32(9))
        expect player.play(head, edit out) == twin.play(head, edit expected) and out == expected
      }
      :play_whole(head, pairs) => {
        var out = List.filled(2 * pairs, i16(99)), expected = List.filled(2 * pairs, F32(9))
        expect player.play_i16(head, edit out) == twin.play(head, edit expected)
        for i, sample in expected {
          expect F64(out[i]).is_near((32_768.0 * F64(sample)).clamp(-32_768.0, 32_767.0), 1.5)
        }
      }
      :seek_from_end(pairs) => {
        player.seek(48_000 - pairs)
        twin.seek(48_000 - pairs)
      }
      :release => {
        player.release()
        twin.release()
      }
    }

    expect player.position == twin.position
  }
}

test "a buffer of odd size panics, whichever kind it is" {
  sim.allow_panics(1)
  (player, size, is_whole) = (open(wash(each(0, 1_000))), each(1, 961), each(false, true))
  expect tasks.isolated(() => {
    var own = copy player, floats = List.filled(size, F32(0)), whole = List.filled(size, i16(0))
    if is_whole { own.play_i16(Head {}, edit whole) } else { own.play(Head {}, edit floats) }
  }) fails tasks.StopReport { .. }
}

test "nothing that was played before a seek changes what's played after it" {
  var fresh = open(wash(2_500)), used = open(wash(2_500))
  _ = play_i16(edit used, each(1, 1_300, 2_500))
  position = each(0, 700)
  if position > 0 { fresh.seek(position) }
  used.seek(position)
  expect play_rest_i16(used) == play_rest_i16(fresh)
}

test "silence is exact zeros, and so is a gap" {
  gap = List.filled(4 * 6_000, F32(0))
  expect play_rest_i16(open(gap)).all(sample => sample == 0)

  stereo = play_rest_i16(open(wash(1_500) + gap + wash(500)), Head { yaw: 1.0 })
  expect stereo[2 * (1_500 + 2_047)..2 * (7_500 - 2_047)].all(sample => sample == 0)
  expect stereo[2 * 7_500..].any(sample => sample > 3_000)
}

test "an ear that's silent while the other has sound gets only the dither" {
  sound = sine(48_000, 1_000.0, 0.5)
  player = open(sound.flat_map(sample => [sample, sample, 0.0, 0.0]))
  expect ears(play_rest(player)).1.all(sample => sample == 0.0)

  (_, right) = ears(play_rest_i16(player))
  expect right.all(sample => -1 <= sample <= 1)
  expect 0.24 <= F64(right.count(sample => sample != 0)) / 48_000.0 <= 0.26
}

test "silence that spans a loop's join is exact zeros" {
  var sound = noise(50_000)
  sound[..8_000].fill(0.0)
  sound[45_000..].fill(0.0)
  var player = open_looping(place(sound, 0.0))
  expect play_i16(edit player, 58_000)[2 * 47_047..2 * 55_953].all(sample => sample == 0)
}

test "played without looping, a recording has the hiss that it would have without its loop" {
  samples = wash(50_000)
  looped = dirac.encode_loop(samples, 48_000, LoopOptions { start: 2_000, fade: 1_000 })
  expected = play_rest_i16(open(samples))
  expect play_rest_i16(Player.open(looped)) == expected

  var released = Player.open_looping(looped)
  released.release()
  expect play_rest_i16(released) == expected
}

test "two recordings don't share their hiss" {
  var one = open(place(noise(50_000, 1), 0.0)), other = open(place(noise(50_000, 2), 0.0))
  expect_unrelated(play_errors(edit one, 50_000), play_errors(edit other, 50_000))
}
