import math

fn impulse_response(piece_size: Size) -> List<F32> {
  var samples = List.filled(20_480, F32(0)), decorrelator = Decorrelator()
  samples[0] = 1.0
  for start in 0..samples.size by piece_size {
    decorrelator.apply(edit samples[start..start + piece_size])
  }

  samples
}

test "a click is spread out, with none of it left in place, and then dies away" {
  response = impulse_response(1_024)
  expect response[0] == 0.0 and response.all(sample => sample.abs() < 0.5)
  expect response[18_000..].all(sample => sample == 0.0)
  expect response == impulse_response(5)
}

test "no frequency gets louder or quieter" {
  response = impulse_response(1_024)[..8_000]
  for radians in [0.0, 0.003, 0.05, 0.7, 3.0] {
    real = math.sum(List.filled_by(8_000, i => F64(response[i]) * (radians * F64(i)).cos()))
    imaginary = math.sum(List.filled_by(8_000, i => F64(response[i]) * (radians * F64(i)).sin()))
    expect real.hypot(imaginary).is_near(1.0, 1e-4)
  }
}
