import random
import ./mdct { frame_size }

type Room = Int where min_bits <= it <= 16_384

// Noise that falls with frequency, as most ambient sound does.
fn pink_spectrum(seed: Int) -> Spectrum {
  var rng = random.new(seed), spectrum = pulses.silent_spectrum
  for bin in 0..frame_size { spectrum[bin] = F32(rng.normal() / F64(bin + 4).sqrt()) }
  spectrum
}

fn round_trip(spectrum: Spectrum, room: Room) -> Spectrum {
  levels = bands.measure_levels(spectrum)
  var writer = Writer.new()
  write(spectrum, levels, room, edit writer)
  bytes = writer.finish()

  var reader = Reader(bytes), decoded = pulses.silent_spectrum
  read(edit reader, levels, 1, edit decoded)
  expect reader.position <= room
  expect reader.position.ceil_div(8) == bytes.size
  decoded
}

// The ratio of signal to noise, in dB.
fn fidelity(spectrum: Spectrum, room: Room) -> F32 {
  decoded = round_trip(spectrum, room)
  errors = List.filled_by(frame_size, bin => decoded[bin] - spectrum[bin])
  10.0 * (math.dot(spectrum, spectrum) / math.dot(errors, errors)).log10()
}

test "gain_factor is a power of two" {
  for gain in -4 * max_level..=4 * max_level {
    expect (gain_factor(gain) / (F32(gain) / 8.0).exp2()).is_near(1.0, 1e-6)
  }
}

test "every band keeps its level, however little room there is" (seed: u8, room: Room) {
  spectrum = pink_spectrum(seed)
  (before, after) =
    (bands.measure_levels(spectrum), bands.measure_levels(round_trip(spectrum, room)))
  for band in 0..band_count { expect (after[band] - before[band]).abs() <= 4 }
}

// Noise that stands in for empty bins counts as error here, though it sounds like what it replaces.
test "more room gives less noise" {
  spectrum = pink_spectrum(1)
  expect fidelity(spectrum, 1_000) > 3.0
  expect fidelity(spectrum, 4_000) > 15.0
  expect fidelity(spectrum, 8_000) > 38.0
  expect fidelity(spectrum, 16_000) > 65.0
}

test "a lone tone is nearly exact, whether it's faint or loud" {
  var spectrum = pulses.silent_spectrum
  spectrum[each(0, 300, 1023)] = each(F32(1e-5), -0.3, 700.0)

  // The top band is the worst, since its finest step is 21 dB coarser and 255 bins get noise.
  expect fidelity(spectrum, 200) > 65.0
}

test "a silent band stays silent beside a noisy one" {
  var spectrum = pink_spectrum(1)
  spectrum[512..].fill(0.0)
  expect round_trip(spectrum, 200)[512..].all(value => value == 0.0)
}
