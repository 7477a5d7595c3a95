import random
import ./bands { band_count }
import ./clues { Clue, Placement }
import ./footer { Footer }
import ./pulses

const left = Vector { front: 0.0, left: 1.0, up: 0.0 }

// A frame of noise from everywhere, which is silent if its size is 0.
fn wash_frame(size: F64) -> Frame {
  var rng = random.new(1), spectrum = pulses.silent_spectrum, bytes = List<u8>()
  for bin in 0..frame_size { spectrum[bin] = F32(size * rng.normal()) }
  frame.write(
    spectrum,
    [Placement { direction: left, diffuseness: 1.0 }; band_count],
    Footer {},
    2_048,
    edit bytes,
  )
  frame.read(bytes, 2_048)
}

// Renders a frame of each size, and returns what the last one gives, which is always frame 9.
fn render_sizes(sizes: [F64]) -> Stereo {
  var renderer = Renderer(), out: Stereo = [0.0; 2 * frame_size]
  for i, size in sizes {
    renderer.render(wash_frame(size), 10 - sizes.size + i, tones.no_tones, left, edit out)
  }

  out
}

test "wash fades into a silence, and isn't cut off" {
  out = render_sizes([1.0, 1.0, 0.0])
  expect out[..32].any(sample => sample.abs() > 0.5)
  expect out[out.size - 16..].all(sample => sample.abs() < 0.01)
}

test "the bins that a border has passed are played with the band that they're now in" {
  (shift, left_share) = each((-2, 0.0), (-1, 0.5), (0, 1.0))
  var moved = wash_frame(1.0), renderer = Renderer(), out: Stereo = [0.0; 2 * frame_size]
  moved.spectrum = pulses.silent_spectrum
  moved.spectrum[7] = 1.0
  moved.clues[1] = Clue { spread: 0, precision: 9, direction: left }
  moved.clues[2] = Clue { spread: 0, precision: 9, direction: Vector { ..left, left: -1.0 } }
  moved.footer.borders.shifts[1] = shift
  renderer.render(moved, 0, tones.no_tones, left, edit out)

  (to_left, to_right) = (F64(out[2_000]), F64(out[2_001]))
  expect (to_left / (to_left + to_right)).is_near(left_share, 1e-6)
}

test "no echo of a sound is left for after a silence" {
  expect render_sizes([1.0, 1.0, 0.0, 1e-4]) == render_sizes([1e-4])
}
