// Sounds for the tests to encode, in AmbiX's order.

import random

// Places a sound at an azimuth, in degrees to the left of the front, and an elevation.
pub fn place(sound: [F32], azimuth: F64, elevation: F64 = 0.0) -> List<F32> {
  (around, up) = (azimuth.to_radians(), elevation.to_radians())
  gains = [1.0, around.sin() * up.cos(), up.sin(), around.cos() * up.cos()]
  List.filled_by(4 * sound.size, i => sound[i / 4] * F32(gains[i % 4]))
}

pub fn noise(length: Size, seed: Int = 1) -> List<F32> {
  var rng = random.new(seed)
  List.filled_by(length, _ => F32(rng.float() - 0.5))
}
