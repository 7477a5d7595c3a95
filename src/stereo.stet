// How much of a band goes to each ear, for a given angle of the head.

import ./directions { Vector }

// In radians.
pub type Angle = F64 where it.is_finite()

// The head turns left by `yaw`, then looks up by `pitch`, and then tilts to the right by `roll`.
pub data Head { yaw: Angle = 0.0, pitch: Angle = 0.0, roll: Angle = 0.0 }

// Returns the direction in which the left ear points.
pub fn left_ear(head: Head) -> Vector {
  (level, raised) = (head.roll.cos_full_range(), head.roll.sin_full_range())
  backward = raised * head.pitch.sin_full_range()
  (sine, cosine) = (head.yaw.sin_full_range(), head.yaw.cos_full_range())
  Vector {
    front: F32(-backward * cosine - level * sine),
    left: F32(level * cosine - backward * sine),
    up: F32(raised * head.pitch.cos_full_range()),
  }
}

// The wash is a copy of the sound with its phases scrambled or turned, as panner.stet chooses. It's
// added to the left ear and taken from the right, so it makes them differ, and cancels in mono.
pub data Gains { left: F32, right: F32, wash: F32 }

// The direct share of a band's power is panned, and the rest reaches each ear equally and unrelated
// to the other. These gains give the ears just those powers and that correlation.
pub fn gains(direction: Vector, diffuseness: F32, left_ear: Vector) -> Gains {
  // Rounding can take the product of two unit vectors just past 1.
  leftness = direction.dot(left_ear).clamp(-1.0, 1.0)
  direct = 1.0 - diffuseness

  left_power = (1.0 + direct * leftness) / 2.0
  shared_power = direct * (1.0 - leftness * leftness).sqrt() / 2.0
  scale = 1.0 / (1.0 + 2.0 * shared_power).sqrt()
  Gains {
    left: (left_power + shared_power) * scale,
    right: (1.0 - left_power + shared_power) * scale,
    wash: (1.0 - direct * direct).sqrt() / 2.0 * scale,
  }
}

// A steady tone's phase can't be scrambled, only shifted, so its wash would add to it in one ear
// and take from it in the other. Each ear gets that power as more of the tone itself.
pub inline fn Gains.for_steadiness(self, steadiness: F32) -> Gains {
  moved = steadiness * @wash * @wash
  Gains {
    left: (@left * @left + moved).sqrt(),
    right: (@right * @right + moved).sqrt(),
    wash: @wash * (1.0 - steadiness).sqrt(),
  }
}

// Multiplies the wash by a factor, as far as it can while each ear keeps its power.
pub inline fn Gains.swayed(self, factor: F32) -> Gains {
  (left_power, right_power) = (@left * @left + @wash * @wash, @right * @right + @wash * @wash)
  power = min(factor * factor * @wash * @wash, min(left_power, right_power))
  Gains {
    left: (left_power - power).sqrt(),
    right: (right_power - power).sqrt(),
    wash: if factor < 0.0 { -power.sqrt() } else { power.sqrt() },
  }
}
