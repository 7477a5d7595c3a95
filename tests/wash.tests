// Wash that isn't a broad hiss, such as a room's boom or the rumble of distant traffic.

import dirac { Allowance, Options }
import math { pi, tau }
import random
import ./ranges { Percent }
import ./scenes {
  Pose, correlation, decibels, ears, mirror, mix, open, place, play_rest, pressure_of, turn,
}

const length = 8 * 48_000

// Noise from everywhere that's strongest at one pitch, and about `width` hertz wide at half of that
// power. At a pitch of 0 it's a deep rumble.
fn boom(hertz: F64, width: F64, seed: Int = 1) -> List<F32> {
  // Each channel goes through the same resonator twice, which narrows it to 0.64 of the width.
  radius = (-pi * width / 0.64 / 48_000.0).exp()
  feedback = 2.0 * radius * (tau * hertz / 48_000.0).cos()

  var rng = random.new(seed), samples = List<F64>(), past = [[(0.0, 0.0); 2]; 4]
  for _ in 0..length {
    for k, scale in [3.0.sqrt(), 1.0, 1.0, 1.0] {
      var sample = scale * (rng.float() - 0.5)
      for edit stage in past[k] {
        sample += feedback * stage.0 - radius * radius * stage.1
        stage = (sample, stage.0)
      }

      samples.push(sample)
    }
  }

  loudness = (math.dot(samples, samples) / F64(samples.size)).sqrt()
  samples.map(sample => F32(0.1 * sample / loudness))
}

test "a boom from all around reaches both ears equally" {
  (hertz, width) = each((0.0, 25.0), (70.0, 25.0), (120.0, 25.0), (250.0, 25.0), (1_000.0, 30.0))
  (left, right) = ears(play_rest(open(boom(hertz, width))))
  expect decibels(left, right).is_near(0.0, 1.0)
}

type SemitonesOver20Hz = Int where 0 <= it < 120  // Each octave is drawn as often.
type Multiple = Int where 1 <= it <= 4

// README.md's limit. Anything narrower is more like a tone whose pitch wanders.
fn least_width(hertz: F64) -> F64 { max(25.0, 0.03 * hertz) }

// Narrow noise changes slowly, so over eight seconds chance alone can put the ears 1.5 dB apart.
test "wash of any pitch surrounds the head, and keeps its loudness" (
  pitch: SemitonesOver20Hz,
  wider: Multiple,
  pose: Pose,
  allowance: Allowance,
  seed: u16,
) {
  set_time_limit(120s)
  hertz = 20.0 * (F64(pitch) / 12.0).exp2()
  samples = boom(hertz, F64(wider) * least_width(hertz), seed)
  stereo = play_rest(open(samples, Options { allowance }), pose.head())

  (left, right) = ears(stereo)
  expect decibels(left, right).is_near(0.0, 2.0)
  expect correlation(stereo).abs() < 0.5
  expect decibels(stereo, pressure_of(samples)).is_near(0.0, 1.0)
}

// A boom with some of its power from one place, and the rest from all around.
fn partly_direct(hertz: F64, width: F64, percent: Int, azimuth: F64, seed: Int = 1) -> List<F32> {
  (direct, around) = ((F32(percent) / 100.0).sqrt(), (F32(100 - percent) / 100.0).sqrt())
  source = pressure_of(boom(hertz, width, seed + 1)).map(sample => direct * sample)
  mix(place(source, azimuth), boom(hertz, width, seed).map(sample => around * sample))
}

fn left_over_right(samples: [F32]) -> F32 {
  (left, right) = ears(play_rest(open(samples)))
  decibels(left, right)
}

test "a boom that's partly from straight ahead reaches both ears equally" {
  (hertz, width) = each((75.0, 25.0), (125.0, 25.0), (250.0, 25.0), (1_000.0, 30.0))
  samples = partly_direct(hertz, width, each(30, 50, 60, 80, 90), 0.0)
  expect left_over_right(samples).is_near(0.0, 2.0)
}

test "a boom that's partly from one side is louder on that side" {
  samples = partly_direct(75.0, 25.0, 60, -30.0)
  expect left_over_right(samples).is_near(-2.7, 2.0)
  expect left_over_right(mirror(samples)).is_near(2.7, 2.0)
}

type NearFront = Int where -45 <= it <= 45

// The direct share should be panned, and the rest split evenly.
test "wash favors neither ear and stays wide, whatever share of it is direct" (
  pitch: SemitonesOver20Hz,
  percent: Percent,
  azimuth: NearFront,
  pose: Pose,
  seed: u16,
) {
  set_time_limit(120s)
  hertz = 20.0 * (F64(pitch) / 12.0).exp2()
  samples = partly_direct(hertz, least_width(hertz), percent, F64(azimuth), seed)
  stereo = play_rest(open(turn(samples, pose.head())), pose.head())

  (left, right) = ears(stereo)
  leftness = F32(percent) / 100.0 * F32(azimuth).to_radians().sin()
  expect decibels(left, right).is_near(10.0 * ((1.0 + leftness) / (1.0 - leftness)).log10(), 2.0)

  // Leaving out the wash would balance the ears too. The direct share is the right correlation.
  if hertz >= 60.0 {
    expect correlation(stereo) < 0.45 + 0.6 * F32(percent) / 100.0
  }
}
