import random
import ./bands { band_count }
import ./borders { Borders }
import ./clues { Placement }
import ./directions { Vector }

const up = Vector { front: 0.0, left: 0.0, up: 1.0 }
const all_sharp: Placements = [Placement { direction: up, diffuseness: 0.0 }; band_count]

// Every band is sharp, and its level is far from its neighbors', so the clues take the most bits.
fn hardest_spectrum() -> Spectrum {
  var rng = random.new(1), spectrum = pulses.silent_spectrum
  for band in 0..band_count {
    (start, end) = bands.bins(band)
    for bin in start..end {
      spectrum[bin] = F32(rng.normal() * if band % 2 == 0 { 1.0 } else { 0.01 })
    }
  }

  spectrum
}

test "the hardest frame fits, and keeps its levels and directions" {
  allowance = each(512, 519, 520, 1_365, 16_384)
  var out: List<u8> = [7]
  write(hardest_spectrum(), all_sharp, Footer {}, allowance, edit out)
  expect out[0] == 7 and allowance - 8 < 8 * (out.size - 1) <= allowance

  frame = read(out[1..], allowance)
  expect frame.levels == bands.measure_levels(hardest_spectrum())
  expect frame.clues.all(clue => clue.spread == 0 and clue.direction == up)
}

test "a footer reads back after the hardest frame, and after its patch if there's room" (
  ending: Footer,
  allowance: Allowance,
) {
  var out = List<u8>(), patch = List<u8>()
  write(hardest_spectrum(), all_sharp, ending, allowance, edit out)
  var frame = read(out, allowance)
  expect frame.footer == ending

  write_patch(hardest_spectrum(), all_sharp, ending, 2_048, edit patch)
  frame.footer = Footer {}
  frame.apply_patch(patch, 2_048)
  expect frame.footer == ending
}

test "the longest footer fits the smallest frame, and a patch that has no room leaves it there" {
  longest = Footer { borders: Borders { shifts: [2; band_count - 1] } }
  var out = List<u8>(), patch = List<u8>()
  write(hardest_spectrum(), all_sharp, longest, 512, edit out)
  other = Footer { borders: Borders { shifts: [1; band_count - 1] } }
  write_patch(hardest_spectrum(), all_sharp, other, 512, edit patch)

  var frame = read(out, 512)
  frame.apply_patch(patch, 512)
  expect frame.footer == longest
}

test "a silent frame reads back as silent" {
  var out = List<u8>()
  write(pulses.silent_spectrum, all_sharp, Footer {}, 512, edit out)
  expect read(out, 512).is_silent() and read(out, 512).spectrum == pulses.silent_spectrum
}

test "any bytes read as a finite spectrum" (bytes: List<u8>, seed: u32, allowance: Allowance) {
  var rng = random.new(seed)
  for frame in [bytes, rng.bytes(byte_size(allowance)), List.filled(2048, u8(0xff))] {
    expect read(frame, allowance).spectrum.all(value => value.is_finite())
  }
}

test "a frame's pulses have the signs of its spectrum" {
  (spectrum, allowance) = (hardest_spectrum(), each(512, 2_048, 16_384))
  var out = List<u8>()
  write(spectrum, all_sharp, Footer {}, allowance, edit out)

  (counts, decoded) = (read_pulses(out, allowance), read(out, allowance).spectrum)
  expect counts.any(count => count > 0.0) and counts.any(count => count < 0.0)
  for bin, count in counts {
    if count != 0.0 {
      expect count * spectrum[bin] > 0.0 and count * decoded[bin] > 0.0
    }
  }
}
