// Sounds for the tests to encode, in AmbiX's order, and ways to measure what's played.

import dirac { Head, Loop, LoopOptions, Options, Player }
import math { pi, tau }
import random
import /src/bands { Band }
import ./ranges { Degrees }

// Places a sound at an azimuth, in degrees to the left of the front, and an elevation.
pub fn place(sound: [F32], azimuth: F64, elevation: F64 = 0.0) -> List<F32> {
  (around, up) = (azimuth.to_radians(), elevation.to_radians())
  gains = [1.0, around.sin() * up.cos(), up.sin(), around.cos() * up.cos()]
  List.filled_by(4 * sound.size, i => sound[i / 4] * F32(gains[i % 4]))
}

pub fn noise(length: Size, seed: Int = 1) -> List<F32> {
  var rng = random.new(seed)
  List.filled_by(length, _ => F32(rng.float() - 0.5))
}

pub fn sine(length: Size, hertz: F64, peak: F64 = 0.5, phase: F64 = 0.0) -> List<F32> {
  List.filled_by(length, i => F32(peak * (phase + tau * hertz * F64(i) / 48_000.0).sin()))
}

// The phase that starts a sine at its peak, where a join would be easiest to hear.
pub const crest = pi / 2.0

pub const hertz_per_bin = 48_000.0 / 2_048.0

// Returns the pitch at which a band starts.
pub fn edge_hertz(band: Band) -> F64 { F64(bands.bins(band).0) * hertz_per_bin }

pub fn middle_hertz(band: Band) -> F64 {
  (start, end) = bands.bins(band)
  (F64(start + end) / 2.0 * hertz_per_bin).round()
}

// Noise that comes equally from everywhere.
pub fn wash(length: Size) -> List<F32> {
  samples = noise(4 * length, seed: 2)
  List.filled_by(samples.size, i => if i % 4 == 0 {
    samples[i]
  } else {
    samples[i] / F32(3).sqrt()
  })
}

// Normal noise from everywhere, whose pressure has this deviation.
pub fn normal_wash(length: Size, deviation: F64 = 0.1, seed: Int = 1) -> List<F32> {
  var rng = random.new(seed)
  List.filled_by(
    4 * length,
    i => F32(deviation * rng.normal() * if i % 4 == 0 { 1.0 } else { 0.577 }),
  )
}

pub fn mix(a: [F32], b: [F32]) -> List<F32> { List.filled_by(a.size, i => a[i] + b[i]) }

// Swaps a scene's left and right.
pub fn mirror(samples: [F32]) -> List<F32> {
  List.filled_by(samples.size, i => if i % 4 == 1 { -samples[i] } else { samples[i] })
}

// Gives a sound no direction.
pub fn pressure_only(sound: [F32]) -> List<F32> {
  List.filled_by(4 * sound.size, i => if i % 4 == 0 { sound[i / 4] } else { 0.0 })
}

pub fn pressure_of(samples: [F32]) -> List<F32> {
  List.filled_by(samples.size / 4, i => samples[4 * i])
}

pub fn as_fuma(samples: [F32]) -> List<F32> {
  var fuma = List<F32>()
  for row in samples.chunks(4) {
    fuma.extend([row[0] / F32(2).sqrt(), row[3], row[1], row[2]])
  }

  fuma
}

pub data Pose { yaw: Degrees, pitch: Degrees, roll: Degrees }

pub fn Pose.head(self) -> Head {
  Head {
    yaw: F64(@yaw).to_radians(),
    pitch: F64(@pitch).to_radians(),
    roll: F64(@roll).to_radians(),
  }
}

// Turns a scene along with the head, so that what was on the left is at the left ear.
pub fn turn(take samples: List<F32>, head: Head) -> List<F32> {
  (left, up, front) = (1, 2, 3)
  for (from, to, angle) in [
    (left, up, head.roll),
    (front, up, head.pitch),
    (front, left, head.yaw),
  ] {
    (cosine, sine_part) = (F32(angle.cos()), F32(angle.sin()))
    for row in 0..samples.size by 4 {
      (a, b) = (samples[row + from], samples[row + to])
      samples[row + from] = a * cosine - b * sine_part
      samples[row + to] = a * sine_part + b * cosine
    }
  }

  samples
}

// Returns the first samples of one long recording that goes round a loop forever.
pub fn unroll(samples: [F32], region: Loop, length: Size) -> List<F32> {
  Loop { start, end, fade } = region
  var long = List<F32>(), position = 0
  for _ in 0..length {
    into_fade = position - (end - fade)
    for k in 0..4 {
      sample = samples[4 * position + k]
      if into_fade < 0 {
        long.push(sample)
      } else {
        angle = pi / 2.0 * (F64(into_fade) + 0.5) / F64(fade)
        long.push(
          F32(angle.cos()) * sample + F32(angle.sin()) * samples[4 * (start - fade + into_fade) + k]
        )
      }
    }

    position = if position + 1 == end { start } else { position + 1 }
  }

  long
}

pub fn open(samples: [F32], options: Options = Options {}) -> Player {
  Player.open(dirac.encode(samples, 48_000, options))
}

pub fn play_rest(take player: Player, head: Head = Head {}) -> List<F32> {
  var out = List.filled(2 * (player.length() - player.position), F32.nan())
  expect 2 * player.play(head, edit out) == out.size
  out
}

pub fn open_looping(
  samples: [F32],
  wanted: LoopOptions = LoopOptions {},
  options: Options = Options {},
) -> Player {
  Player.open_looping(dirac.encode_loop(samples, 48_000, wanted, options))
}

// Plays exactly this many pairs.
pub fn play(edit player: Player, pairs: Size, head: Head = Head {}) -> List<F32> {
  var out = List.filled(2 * pairs, F32.nan())
  expect player.play(head, edit out) == pairs
  out
}

pub fn play_i16(edit player: Player, pairs: Size, head: Head = Head {}) -> List<i16> {
  var out = List.filled(2 * pairs, i16(99))
  expect player.play_i16(head, edit out) == pairs
  out
}

pub fn play_rest_i16(take player: Player, head: Head = Head {}) -> List<i16> {
  play_i16(edit player, player.length() - player.position, head)
}

pub fn ears<T: Plain>(stereo: [T]) -> (List<T>, List<T>) {
  pairs = stereo.size / 2
  (List.filled_by(pairs, i => stereo[2 * i]), List.filled_by(pairs, i => stereo[2 * i + 1]))
}

pub fn energy(sound: [F32]) -> F32 { math.dot(sound, sound) }

// How much more energy one sound has than another.
pub fn decibels(sound: [F32], other: [F32]) -> F32 {
  10.0 * (energy(sound) / energy(other)).log10()
}

// How far to the left a listener would place a sound, in degrees, by the law of panning.
pub fn heard_angle(stereo: [F32]) -> F32 {
  (left, right) = ears(stereo)
  2.0 * energy(left).sqrt().atan2(energy(right).sqrt()).to_degrees() - 90.0
}

pub fn correlation(stereo: [F32]) -> F32 {
  (left, right) = ears(stereo)
  math.dot(left, right) / (energy(left) * energy(right)).sqrt()
}

pub fn difference(a: [F32], b: [F32]) -> List<F32> { List.filled_by(a.size, i => a[i] - b[i]) }

// The strength of one frequency in each ear, and the degrees of phase between them.
pub data Hum { left: F64, right: F64, phase: F64 }

pub fn hum_in(stereo: [F32], hertz: F64) -> Hum {
  hum_along(stereo, i => tau * hertz * F64(i) / 48_000.0)
}

// The same, for a tone whose phase at each moment is given.
pub fn hum_along(stereo: [F32], phase_at: fn(Int) -> F64) -> Hum {
  pairs = stereo.size / 2
  var real = [0.0; 2], imaginary = [0.0; 2]
  for i in 0..pairs {
    angle = phase_at(i)
    (cosine, sine_part) = (angle.cos(), angle.sin())
    for ear in 0..2 {
      real[ear] += F64(stereo[2 * i + ear]) * cosine * 2.0 / F64(pairs)
      imaginary[ear] += F64(stereo[2 * i + ear]) * sine_part * 2.0 / F64(pairs)
    }
  }

  in_step = real[0] * real[1] + imaginary[0] * imaginary[1]
  Hum {
    left: real[0].hypot(imaginary[0]),
    right: real[1].hypot(imaginary[1]),
    phase: (imaginary[0] * real[1] - real[0] * imaginary[1]).atan2(in_step).to_degrees(),
  }
}

pub fn Hum.degrees_left(self) -> F64 { 2.0 * @left.atan2(@right).to_degrees() - 90.0 }
pub fn Hum.strength(self) -> F64 { @left.hypot(@right) }

pub fn gain_in_decibels(strength: F64, other: F64) -> F64 { 20.0 * (strength / other).log10() }
