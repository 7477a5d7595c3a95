// Where sounds are heard, all the way from the encoder to the ears.

import dirac { Head, Options }
import math { pi }
import ./scenes {
  correlation, decibels, difference, ears, energy, mix, noise, open, place, play_rest, tone, wash,
}

const length = 8_000

// How far to the left a listener would place a sound, in degrees, by the law of panning.
fn heard_angle(stereo: [F32]) -> F32 {
  (left, right) = ears(stereo)
  2.0 * energy(left).sqrt().atan2(energy(right).sqrt()).to_degrees() - 90.0
}

test "a source stays where it was, and as loud, as the head turns" {
  azimuth = each(0.0, 37.0, -100.0, 160.0)
  sound = noise(length)
  player = open(place(sound, azimuth))
  for yaw in [-170.0, -45.0, 0.0, 20.0, 90.0] {
    stereo = play_rest(player, Head { yaw: yaw.to_radians() })
    expected = (azimuth - yaw).to_radians().sin().asin().to_degrees()
    expect heard_angle(stereo).is_near(F32(expected), 2.7)
    expect decibels(stereo, sound).abs() < 0.7
  }
}

test "a source overhead is at the left ear when the head tilts right" {
  player = open(place(noise(length), 0.0, 90.0))
  expect heard_angle(play_rest(player)).is_near(0.0, 0.1)
  expect heard_angle(play_rest(player, Head { roll: pi / 2.0 })).is_near(90.0, 0.1)
}

test "sounds in different bands keep their own directions" {
  (low, high) = (tone(length, 300.0), tone(length, 5_000.0))
  player = open(mix(place(low, 90.0), place(high, -90.0)))

  (left, right) = ears(play_rest(player))
  expect decibels(low, difference(left, low)) > 25.0
  expect decibels(high, difference(right, high)) > 25.0

  (turned_left, _) = ears(play_rest(player, Head { yaw: pi }))
  expect decibels(high, difference(turned_left, high)) > 25.0
}

test "wash surrounds the head at every angle" {
  stereo = play_rest(open(wash(2 * length)), Head { yaw: each(0.0, 1.0, 4.0) })
  expect heard_angle(stereo).abs() < 2.0 and correlation(stereo).abs() < 0.15
  expect decibels(stereo, noise(2 * length)).abs() < 0.7
}

test "a source in wash is partly panned" {
  stereo = play_rest(open(mix(wash(length), place(noise(length), 90.0))))

  // The left ear should get the source and half the wash, which is three times the right's power.
  (left, right) = ears(stereo)
  expect decibels(left, right).is_near(4.8, 1.0)
}

test "a sudden turn is over within a frame, and doesn't click" {
  sound = tone(length, 200.0)
  var player = open(place(sound, 90.0)), out = List.filled(2 * length, F32(0))
  _ = player.play(Head {}, edit out[..2 * 4_096])
  _ = player.play(Head { yaw: pi }, edit out[2 * 4_096..])

  (left, right) = ears(out)
  expect energy(right[..4_096]) == 0.0 and energy(left[5_120..]) == 0.0

  // The tone itself moves by up to 0.013 from one sample to the next.
  for i in 3_000..6_000 {
    expect (left[i] - left[i - 1]).abs() < 0.02 and (right[i] - right[i - 1]).abs() < 0.02
  }
}

test "FuMa plays as AmbiX does" {
  ambix = place(noise(3_000), 50.0, 20.0)
  var fuma = List<F32>()
  for row in ambix.chunks(4) {
    fuma.extend([row[0] / F32(2).sqrt(), row[3], row[1], row[2]])
  }

  head = Head { yaw: 0.3, roll: 0.5 }
  expected = play_rest(open(ambix, Options { allowance: 16_384 }), head)
  actual = play_rest(open(fuma, Options { allowance: 16_384, layout: :fuma }), head)
  expect decibels(expected, difference(actual, expected)) > 50.0
}

test "the faintest and the loudest sounds keep their level" {
  sound = each(List.filled(length, F32(16)), noise(length).map(sample => sample * 1e-5))
  stereo = play_rest(open(place(sound, 30.0), Options { allowance: each(512, 16_384) }))
  expect decibels(stereo, sound).abs() < 0.7
}
