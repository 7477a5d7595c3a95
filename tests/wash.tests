// Wash that isn't a broad hiss, such as a room's boom or the rumble of distant traffic.

import math { pi, tau }
import random
import ./scenes { decibels, ears, open, play_rest }

const length = 8 * 48_000

// Noise from everywhere that's strongest at one pitch, and about `width` hertz wide at half of that
// power. At a pitch of 0 it's a deep rumble.
fn boom(hertz: F64, width: F64, seed: Int = 1) -> List<F32> {
  // Each channel goes through the same resonator twice, which narrows it to 0.64 of the width.
  radius = (-pi * width / 0.64 / 48_000.0).exp()
  feedback = 2.0 * radius * (tau * hertz / 48_000.0).cos()

  var rng = random.new(seed), samples = List<F64>(), past = [[(0.0, 0.0); 2]; 4]
  for _ in 0..length {
    for k, scale in [3.0.sqrt(), 1.0, 1.0, 1.0] {
      var sample = scale * (rng.float() - 0.5)
      for edit stage in past[k] {
        sample += feedback * stage.0 - radius * radius * stage.1
        stage = (sample, stage.0)
      }

      samples.push(sample)
    }
  }

  loudness = (math.dot(samples, samples) / F64(samples.size)).sqrt()
  samples.map(sample => F32(0.1 * sample / loudness))
}

test "a boom from all around reaches both ears equally" {
  (hertz, width) = each((0.0, 25.0), (70.0, 25.0), (120.0, 25.0), (250.0, 25.0), (1_000.0, 30.0))
  (left, right) = ears(play_rest(open(boom(hertz, width))))
  expect decibels(left, right).is_near(0.0, 1.0)
}
