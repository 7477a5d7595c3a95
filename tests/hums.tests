// Where a steady tone is heard when there's wash in its band.

import dirac { Head, Options, Player }
import math { tau }
import random
import ./scenes { correlation, decibels, ears, energy, mix, open, place, play_rest }

const length = 4 * 48_000
const amplitude = 0.15

// Each sample of the rumble is this times the one before, plus noise of this deviation.
const rumble_decay = 0.95
const rumble_deviation = 0.03

fn rumble(seed: Int = 1) -> List<F32> {
  var rng = random.new(seed), samples = List<F32>(), last = [0.0; 4]
  for _ in 0..length {
    for k, deviation in [rumble_deviation, 0.0173, 0.0173, 0.0173] {
      last[k] = rumble_decay * last[k] + deviation * rng.normal()
      samples.push(F32(last[k]))
    }
  }

  samples
}

fn sine(hertz: F64, peak: F64 = amplitude) -> List<F32> {
  List.filled_by(length, i => F32(peak * (tau * hertz * F64(i) / 48_000.0).sin()))
}

fn hum_over_rumble(hertz: F64, azimuth: F64) -> List<F32> {
  mix(place(sine(hertz), azimuth), rumble())
}

// The strength of one frequency in each ear, and the degrees of phase between them.
data Hum { left: F64, right: F64, phase: F64 }

fn hum_in(stereo: [F32], hertz: F64) -> Hum {
  pairs = stereo.size / 2
  var real = [0.0; 2], imaginary = [0.0; 2]
  for i in 0..pairs {
    angle = tau * hertz * F64(i) / 48_000.0
    (cosine, sine_part) = (angle.cos(), angle.sin())
    for ear in 0..2 {
      real[ear] += F64(stereo[2 * i + ear]) * cosine * 2.0 / F64(pairs)
      imaginary[ear] += F64(stereo[2 * i + ear]) * sine_part * 2.0 / F64(pairs)
    }
  }

  in_step = real[0] * real[1] + imaginary[0] * imaginary[1]
  Hum {
    left: real[0].hypot(imaginary[0]),
    right: real[1].hypot(imaginary[1]),
    phase: (imaginary[0] * real[1] - real[0] * imaginary[1]).atan2(in_step).to_degrees(),
  }
}

fn Hum.degrees_left(self) -> F64 { 2.0 * @left.atan2(@right).to_degrees() - 90.0 }
fn Hum.strength(self) -> F64 { @left.hypot(@right) }

fn gain_in_decibels(strength: F64, other: F64) -> F64 { 20.0 * (strength / other).log10() }

fn expect_centered(hum: Hum) {
  expect gain_in_decibels(hum.left, hum.right).is_near(0.0, 1.0)
  expect hum.phase.is_near(0.0, 10.0)
}

fn expect_centered_and_whole(hum: Hum) {
  expect_centered(hum)
  expect gain_in_decibels(hum.strength(), amplitude).is_near(0.0, 1.0)
}

test "a hum straight ahead is heard straight ahead" {
  hertz = each(50.0, 60.0, 100.0, 120.0, 220.0, 330.0, 440.0, 1_000.0)
  expect_centered_and_whole(hum_in(play_rest(open(hum_over_rumble(hertz, 0.0))), hertz))
}

test "a hum is centered at the largest allowance" {
  player = open(hum_over_rumble(60.0, 0.0), Options { allowance: 16_384 })
  expect_centered_and_whole(hum_in(play_rest(player), 60.0))
}

test "a hum a little to one side is heard there" {
  azimuth = each(-15.0, 15.0)
  hum = hum_in(play_rest(open(hum_over_rumble(60.0, azimuth))), 60.0)
  expect hum.degrees_left().is_near(azimuth, 5.0)
}

test "turning to face a hum centers it" {
  stereo = play_rest(open(hum_over_rumble(220.0, 70.0)), Head { yaw: 70.0.to_radians() })
  expect_centered_and_whole(hum_in(stereo, 220.0))
}

test "a hum at either ear is heard equally far out" {
  left = hum_in(play_rest(open(hum_over_rumble(60.0, 90.0))), 60.0).degrees_left()
  right = hum_in(play_rest(open(hum_over_rumble(60.0, -90.0))), 60.0).degrees_left()
  expect left > 0.0 and right < 0.0
  expect left.is_near(-right, 5.0)
}

test "rumble alone surrounds the head" {
  samples = rumble()
  stereo = play_rest(open(samples))
  (left, right) = ears(stereo)
  expect decibels(left, right).abs() < 0.5 and correlation(stereo).abs() < 0.15
  expect decibels(stereo, List.filled_by(length, i => samples[4 * i])).abs() < 1.0
}

test "a tone with no direction stays a tone" {
  pressure = sine(220.0)
  stereo =
    play_rest(open(List.filled_by(4 * length, i => if i % 4 == 0 { pressure[i / 4] } else { 0.0 })))
  expect hum_in(stereo, 220.0).strength().powi(2) / 2.0 * F64(length) >= 0.9 * F64(energy(stereo))
}

// The first second of hum_over_rumble(60.0, 0.0), saved by the first version.
const saved_hum: [u8] = embed "hum.dirac"

test "a hum that was saved earlier is centered" {
  expect_centered_and_whole(hum_in(play_rest(Player.open(copy saved_hum)), 60.0))
}
