import math { pi }

fn round_trip(direction: Vector, precision: Precision) -> Vector {
  var writer = Writer.new()
  write(direction, precision, edit writer)
  bytes = writer.finish()
  var reader = Reader(bytes)
  decoded = read(edit reader, precision)
  expect reader.position <= max_bits(precision)
  decoded
}

// The largest error in degrees, over directions that spiral evenly around the sphere.
fn worst_error(precision: Precision) -> F32 {
  var worst = F32(0)
  for i in 0..5000 {
    up = 1.0 - (F64(i) + 0.5) / 2500.0
    (angle, across) = (F64(i) * pi * (3.0 - 5.0.sqrt()), (1.0 - up * up).sqrt())
    direction = Vector {
      front: F32(across * angle.cos()),
      left: F32(across * angle.sin()),
      up: F32(up),
    }

    worst =
      max(worst, min(direction.dot(round_trip(direction, precision)), 1.0).acos().to_degrees())
  }

  worst
}

test "every index is a different point of its grid" {
  for radius in radii {
    for index in 0..=last_index(radius) {
      point = point_at(index, radius)
      expect point.front.abs() + point.left.abs() + point.up.abs() == radius
      expect index_of(point, radius) == index
    }
  }
}

test "each precision is finer than the one below it" {
  errors = List.filled_by(max_precision + 1, precision => worst_error(precision))
  for precision in 1..=max_precision { expect errors[precision] < errors[precision - 1] }
  expect errors[1] < 55.0 and errors[max_precision] < 2.7
}

test "the axes are exact at every precision, however faint or loud the sound" {
  (precision, sign, zero) = (each(1..=max_precision), each(F32(1), -1.0), F32(0))
  for size in [F32(1e-44), 1.0, 1e12] {
    for (front, left, up) in [(sign, zero, zero), (zero, sign, zero), (zero, zero, sign)] {
      scaled = Vector { front: front * size, left: left * size, up: up * size }
      expect round_trip(scaled, precision) == Vector { front, left, up }
    }
  }
}

test "a zero vector is straight ahead" {
  expect round_trip(Vector { front: 0.0, left: 0.0, up: 0.0 }, 5).front == 1.0
}
