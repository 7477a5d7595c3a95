import math { pi }
import /tests/ranges { Percent }

const ahead = Vector { front: 1.0, left: 0.0, up: 0.0 }

fn Vector.is_near(self, front: F32, left: F32, up: F32) -> Bool {
  @dot(Vector { front, left, up }).is_near(1.0, 1e-6)
}

test "where the left ear points" {
  quarter = pi / 2.0
  expect left_ear(Head {}).is_near(0.0, 1.0, 0.0)
  expect left_ear(Head { yaw: quarter }).is_near(-1.0, 0.0, 0.0)
  expect left_ear(Head { pitch: quarter }).is_near(0.0, 1.0, 0.0)
  expect left_ear(Head { roll: quarter }).is_near(0.0, 0.0, 1.0)
  expect left_ear(Head { pitch: quarter, roll: quarter }).is_near(-1.0, 0.0, 0.0)
  expect left_ear(Head { yaw: quarter, pitch: quarter, roll: quarter }).is_near(0.0, -1.0, 0.0)
}

test "any angles give a direction" (head: Head) {
  for each_head in [head, Head { yaw: F64.max_value(), pitch: -1e300, roll: 1e22 }] {
    ear = left_ear(each_head)
    expect ear.dot(ear).is_near(1.0, 1e-6)
  }
}

test "the ears get a panned source plus an even, unrelated wash" (degrees: i16, percent: Percent) {
  (yaw, diffuseness) = (F64(degrees).to_radians(), F32(percent) / 100.0)
  Gains { left, right, wash } = gains(ahead, diffuseness, left_ear(Head { yaw }))

  // This is the usual law for panning at constant power.
  pan = pi / 4.0 + yaw.sin().asin() / 2.0
  (to_left, to_right, direct) = (F32(pan.cos()), F32(pan.sin()), 1.0 - diffuseness)
  expect (left * left + wash * wash).is_near(direct * to_left * to_left + diffuseness / 2.0, 1e-4)
  expect (right * right + wash * wash).is_near(
    direct * to_right * to_right + diffuseness / 2.0,
    1e-4,
  )
  expect (left * right - wash * wash).is_near(direct * to_left * to_right, 1e-4)
}

test "a steady tone has no wash, and each ear keeps its power" (
  head: Head,
  percent: Percent,
  steadiness: Percent,
) {
  usual = gains(ahead, F32(percent) / 100.0, left_ear(head))
  expect usual.for_steadiness(1.0).wash == 0.0

  Gains { left, right, wash } = usual.for_steadiness(F32(steadiness) / 100.0)
  expect left.hypot(wash).is_near(usual.left.hypot(usual.wash), 1e-6)
  expect right.hypot(wash).is_near(usual.right.hypot(usual.wash), 1e-6)
}

test "swaying the wash leaves each ear's power as it was" (
  head: Head,
  percent: Percent,
  sway: Percent,
) {
  usual = gains(ahead, F32(percent) / 100.0, left_ear(head))
  expect usual.swayed(-1.0).wash.is_near(-usual.wash, 1e-6)

  Gains { left, right, wash } = usual.swayed(F32(sway - 50) / 25.0)
  expect left.hypot(wash).is_near(usual.left.hypot(usual.wash), 1e-6)
  expect right.hypot(wash).is_near(usual.right.hypot(usual.wash), 1e-6)
}

test "a lone source has the same gains whether or not it's a tone" (head: Head) {
  usual = gains(ahead, 0.0, left_ear(head))
  expect usual.for_steadiness(1.0) == usual
}

// The product of two unit vectors can round to just over 1.
test "a source right at one ear has finite gains" {
  ears = List.filled_by(1_000, i => left_ear(Head { yaw: F64(i), pitch: 0.4, roll: F64(i) / 7.0 }))
  expect ears.any(ear => ear.dot(ear) > 1.0)
  for ear in ears {
    Gains { left, right, wash } = gains(ear, 0.0, ear)
    expect left.is_finite() and right.is_finite() and wash.is_finite()
  }
}
