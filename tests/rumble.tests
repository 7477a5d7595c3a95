// The wash that tones are tested in, and ways to judge a tone that's played in it.

import math { pi }
import random
import /src/bands
import /src/container
import /src/frame
import /src/mdct
import ./scenes { Hum, gain_in_decibels, hertz_per_bin }

pub const length = 4 * 48_000
pub const amplitude = 0.15  // Of a hum that stands well out of the rumble.

// Each sample of the rumble is this times the one before, plus noise of this deviation.
const rumble_decay = 0.95
const rumble_deviation = 0.03

pub fn rumble(seed: Int = 1) -> List<F32> {
  var rng = random.new(seed), samples = List<F32>(), last = [0.0; 4]
  for _ in 0..length {
    for k, deviation in [rumble_deviation, 0.0173, 0.0173, 0.0173] {
      last[k] = rumble_decay * last[k] + deviation * rng.normal()
      samples.push(F32(last[k]))
    }
  }

  samples
}

pub type Share = Int where 50 <= it <= 99  // The percentage of its band's power that a tone has.

// Returns the amplitude that gives a tone this share of its band's power, over the rumble.
pub fn peak_for_share(hertz: F64, percent: Share) -> F64 {
  var band = 0, power = 0.0
  while F64(bands.bins(band).1) * hertz_per_bin <= hertz { band += 1 }

  (start, end) = bands.bins(band)
  for bin in start..end {
    cosine = (pi * (F64(bin) + 0.5) / 1_024.0).cos()
    damping = 1.0 - 2.0 * rumble_decay * cosine + rumble_decay.powi(2)
    power += rumble_deviation.powi(2) / damping / 1_024.0
  }

  (2.0 * power * F64(percent) / F64(100 - percent)).sqrt()
}

// Returns a recording's one channel in both ears, at half its power and with no wash.
pub fn play_plainly(recording: [u8]) -> List<F32> {
  header = container.check(recording)
  var stereo = List<F32>(), overlap = mdct.no_overlap
  for index in 0..header.frame_count() {
    bytes = recording[header.offset_of(index)..header.offset_of(index + 1)]
    var block = mdct.silent_block
    for bin, value in frame.read(bytes, header.allowance).spectrum {
      block[bin] = [value / F32(2).sqrt(); 4]
    }

    mdct.inverse(edit block, edit overlap)
    if index == 0 { continue }
    for row in block { stereo.extend(row[..2]) }
  }

  stereo
}

pub fn expect_centered(hum: Hum) {
  expect gain_in_decibels(hum.left, hum.right).is_near(0.0, 1.0)
  expect hum.phase.is_near(0.0, 10.0)
}
