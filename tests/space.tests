// Where sounds are heard, all the way from the encoder to the ears.

import dirac { Allowance, Head, Options }
import math { pi, tau }
import ./ranges { Degrees, Hertz, SmallAllowance }
import ./scenes {
  Pose, as_fuma, correlation, decibels, difference, ears, energy, heard_angle, mirror, mix, noise,
  open, place, play_rest, sine, turn, wash,
}

const length = 8_000

test "a source stays where it was, and as loud, as the head turns" {
  azimuth = each(0.0, 37.0, -100.0, 160.0)
  sound = noise(length)
  player = open(place(sound, azimuth))
  for yaw in [-170.0, -45.0, 0.0, 20.0, 90.0] {
    stereo = play_rest(player, Head { yaw: yaw.to_radians() })
    expected = (azimuth - yaw).to_radians().sin().asin().to_degrees()
    expect heard_angle(stereo).is_near(F32(expected), 2.7)
    expect decibels(stereo, sound).abs() < 0.7
  }
}

// README.md's table of how far from its place a lone source may be heard.
table most_degrees_off(allowance: Allowance) -> F32 {
  512..=587   => 26.0
  588..=671   => 16.0
  672..=755   => 12.0
  756..=839   => 8.0
  840..=923   => 6.0
  924..=1_007 => 4.0
  else        => 3.0
}

// Returns what's heard of a sound that's some degrees to the left of where the head faces.
fn play_beside(sound: [F32], degrees: Degrees, pose: Pose, allowance: Allowance) -> List<F32> {
  scene = turn(place(sound, F64(degrees)), pose.head())
  stereo = play_rest(open(scene, Options { allowance }), pose.head())
  expected = F64(degrees).to_radians().sin().asin().to_degrees()
  expect heard_angle(stereo).is_near(F32(expected), most_degrees_off(allowance))
  stereo
}

type InTwoFrames = Int where 0 <= it < 2_048
type Source = hiss(u8) | rumble(u8) | whistle(Hertz)
type Budget = small(SmallAllowance) | large(Allowance)

fn Source.samples(self) -> List<F32> {
  match self {
    :hiss(seed) => noise(length, seed)
    :whistle(hertz) => sine(length, F64(hertz))
    :rumble(seed) => {
      var sound = noise(length, seed)
      for i in 1..length { sound[i] = 0.95 * sound[i - 1] + 0.2 * sound[i] }
      sound
    }
  }
}

test "a lone source keeps its place and its loudness at any allowance" (
  source: Source,
  degrees: Degrees,
  pose: Pose,
  budget: Budget,
) {
  allowance: Allowance = match budget {
    :small(bits) => bits
    :large(bits) => bits
  }

  sound = source.samples()
  expect decibels(play_beside(sound, degrees, pose, allowance), sound).abs() < 1.0
}

// A hiss has sound in every band, so it leaves the fewest bits for each direction.
test "a hiss keeps its place and its loudness at the least allowance for each grid" (
  degrees: Degrees,
  pose: Pose,
) {
  sound = noise(3_000)
  for allowance in [512, 588, 672, 756, 840, 924, 1_008] {
    expect decibels(play_beside(sound, degrees, pose, allowance), sound).abs() < 1.0
  }
}

// Each of these is about as far from its grid as a direction can be. The head faces it, and tilts
// so that the error is from side to side.
test "a hiss keeps its place where the grid is coarsest" {
  (allowance, pitch) =
    each((512, 10), (588, 35), (672, 35), (756, 35), (840, 41), (924, 35), (1_008, 35))
  for roll in 0..180 by 10 {
    _ = play_beside(noise(1_000), 0, Pose { yaw: 45, pitch, roll }, allowance)
  }
}

// The noise that stands in for what there are no bits for matches a click's level only roughly.
test "a click keeps its place, and roughly its loudness" (
  at: InTwoFrames,
  degrees: Degrees,
  pose: Pose,
) {
  click = List.filled_by(4_096, i => if i == 1_024 + at { F32(1) } else { F32(0) })
  for (allowance, most_decibels) in [(512, 3.5), (2_048, 1.5)] {
    expect F64(decibels(play_beside(click, degrees, pose, allowance), click)).abs() < most_decibels
  }
}

// README.md's limits on how long ago a moving source was where it's heard, in seconds.
table most_lag(hertz: Hertz) -> F64 {
  20..=399    => 0.2
  400..=4_599 => 0.1
  else        => 0.0
}

type DegreesPerSecond = Int where 0 <= it <= 360

test "a moving source is heard where it is, or a little behind that" (
  hertz: Hertz,
  speed: DegreesPerSecond,
) {
  // It circles to the left, and passes in front after a second.
  var scene = List<F32>()
  for i, sample in sine(52_000, F64(hertz)) {
    around = (F64(speed) * F64(i - 48_000) / 48_000.0).to_radians()
    scene.extend([sample, sample * F32(around.sin()), 0.0, sample * F32(around.cos())])
  }

  heard = F64(heard_angle(play_rest(open(scene))[2 * 46_000..2 * 50_000]))
  expect -F64(speed) * most_lag(hertz) - 3.0 < heard < 3.0
}

// A tone that passes 10 m in front from right to left, at some meters a second, with its Doppler
// shift. It's straight ahead at time 0, which is the middle of the scene.
fn passing(hertz: F64, speed: F64, seconds: Size) -> List<F32> {
  var scene = List<F32>()
  for i in 0..48_000 * seconds {
    time = F64(i) / 48_000.0 - F64(seconds) / 2.0
    distance = (speed * time).hypot(10.0)
    sample = 5.0 / distance * (tau * hertz * (time - distance / 343.0)).sin()
    for gain in [1.0, speed * time / distance, 0.0, 10.0 / distance] {
      scene.push(F32(gain * sample))
    }
  }

  scene
}

// Over the 50 ms around some milliseconds after the middle.
fn angle_around(stereo: [F32], ms: Int) -> F32 {
  heard_angle(stereo[stereo.size / 2 + 96 * (ms - 25)..][..96 * 50])
}

test "a passing car lags as little going left as going right" {
  scene = passing(each(250.0, 320.0), 14.0, 6)
  (going_left, going_right) = (play_rest(open(scene)), play_rest(open(mirror(scene))))
  for (ms, least, most) in [
    (0, -21.0, 5.0),
    (200, -5.0, 21.0),
    (400, 11.0, 34.0),
    (600, 24.0, 45.0),
  ] {
    heard = angle_around(going_left, ms)
    expect least <= F64(heard) <= most
    expect angle_around(going_right, ms).is_near(-heard, 5.0)
  }
}

type SemitonesOver40Hz = Int where 0 <= it < 104  // Each octave is drawn as often.
type MetersPerSecond = Int where 1 <= it <= 30

test "a passing source keeps up with its place, and its mirror image is heard as that" (
  pitch: SemitonesOver40Hz,
  speed: MetersPerSecond,
) {
  set_time_limit(120s)
  hertz = 40.0 * (F64(pitch) / 12.0).exp2()
  scene = passing(hertz, F64(speed), 2)
  (going_left, going_right) = (play_rest(open(scene)), play_rest(open(mirror(scene))))

  // Its pitch is lowest as it leaves.
  lag = most_lag((hertz * (1.0 - F64(speed) / 343.0)).to_int_clamped(20, 20_000))
  for ms in -500..=900 by 50 {
    heard = angle_around(going_left, ms)
    time = F64(ms) / 1_000.0
    expect F64(heard) > (F64(speed) * (time - lag)).atan2(10.0).to_degrees() - 5.0
    expect F64(heard) < (F64(speed) * time).atan2(10.0).to_degrees() + 5.0
    expect angle_around(going_right, ms).is_near(-heard, 1.0)
  }
}

test "a source overhead is at the left ear when the head tilts right" {
  player = open(place(noise(length), 0.0, 90.0))
  expect heard_angle(play_rest(player)).is_near(0.0, 0.1)
  expect heard_angle(play_rest(player, Head { roll: pi / 2.0 })).is_near(90.0, 0.1)
}

test "sounds in different bands keep their own directions" {
  (low, high) = (sine(length, 300.0), sine(length, 5_000.0))
  player = open(mix(place(low, 90.0), place(high, -90.0)))

  (left, right) = ears(play_rest(player))
  expect decibels(low, difference(left, low)) > 25.0
  expect decibels(high, difference(right, high)) > 25.0

  (turned_left, _) = ears(play_rest(player, Head { yaw: pi }))
  expect decibels(high, difference(turned_left, high)) > 25.0
}

test "wash surrounds the head at every angle" {
  stereo = play_rest(open(wash(2 * length)), Head { yaw: each(0.0, 1.0, 4.0) })
  expect heard_angle(stereo).abs() < 2.0 and correlation(stereo).abs() < 0.15
  expect decibels(stereo, noise(2 * length)).abs() < 0.7
}

test "a source in wash is partly panned" {
  stereo = play_rest(open(mix(wash(length), place(noise(length), 90.0))))

  // The left ear should get the source and half the wash, which is three times the right's power.
  (left, right) = ears(stereo)
  expect decibels(left, right).is_near(4.8, 1.0)
}

test "a sudden turn is over within a frame, and doesn't click" {
  sound = sine(length, 200.0)
  var player = open(place(sound, 90.0)), out = List.filled(2 * length, F32(0))
  _ = player.play(Head {}, edit out[..2 * 4_096])
  _ = player.play(Head { yaw: pi }, edit out[2 * 4_096..])

  (left, right) = ears(out)
  expect energy(right[..4_096]) == 0.0 and energy(left[5_120..]) == 0.0

  // The tone itself moves by up to 0.013 from one sample to the next.
  for i in 3_000..6_000 {
    expect (left[i] - left[i - 1]).abs() < 0.02 and (right[i] - right[i - 1]).abs() < 0.02
  }
}

test "FuMa plays as AmbiX does" {
  ambix = place(noise(3_000), 50.0, 20.0)
  head = Head { yaw: 0.3, roll: 0.5 }
  expected = play_rest(open(ambix, Options { allowance: 16_384 }), head)
  actual = play_rest(open(as_fuma(ambix), Options { allowance: 16_384, layout: :fuma }), head)
  expect decibels(expected, difference(actual, expected)) > 50.0
}

test "a FuMa source is in its place at the default allowance" {
  fuma = as_fuma(place(noise(length), 90.0))
  expect heard_angle(play_rest(open(fuma, Options { layout: :fuma }))).is_near(90.0, 0.1)
}

test "the faintest and the loudest sounds keep their level" {
  sound = each(List.filled(length, F32(16)), noise(length).map(sample => sample * 1e-5))
  stereo = play_rest(open(place(sound, 30.0), Options { allowance: each(512, 16_384) }))
  expect decibels(stereo, sound).abs() < 0.7
}
