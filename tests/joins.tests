// What's heard as a loop goes round.

import dirac { Allowance, Head, Layout, Loop, LoopOptions, Options }
import math { tau }
import ./ranges { Extra }
import ./scenes {
  as_fuma, crest, difference, ears, energy, heard_angle, noise, normal_wash, open, open_looping,
  place, play, play_rest, pressure_of, sine, unroll,
}

test "a hum that loops perfectly plays on unbroken, in buffers of any size" {
  var player = open_looping(place(sine(100_000, 60.0, 0.3, crest), 90.0)), other = copy player
  stereo = play(edit player, 350_000)
  expect player.position == 50_000

  unbroken = sine(350_000, 60.0, 0.3, crest)
  expect difference(ears(stereo).0, unbroken)[4_096..].all(error => error.abs() <= 0.003)

  for piece in stereo.chunks(2 * each(1, 480)) { expect play(edit other, piece.size / 2) == piece }
}

fn largest_step(sound: [F32]) -> F32 {
  var largest: F32 = 0.0
  for i in 1..sound.size { largest = max(largest, (sound[i] - sound[i - 1]).abs()) }
  largest
}

fn smooth(edit samples: [F32], decay: F32) {
  for i in 0..samples.size {
    samples[i] = decay * (samples.get(i - 4) else 0.0) + (1.0 - decay) * samples[i]
  }
}

const long_fade = LoopOptions { start: 48_000, fade: 48_000 }

test "a deep rumble doesn't tick" {
  var rumble = normal_wash(288_000, 2.0, seed: each(1..=4))
  for _ in 0..2 { smooth(edit rumble, 0.99) }

  var player = open_looping(rumble, long_fade)
  (left, right) = ears(play(edit player, 300_000))
  for ear in [left, right] {
    expect largest_step(ear[230_000..]) <= 1.5 * largest_step(ear[10_000..230_000])
  }
}

// Returns what's above about 400 Hz.
fn treble(take sound: List<F32>) -> List<F32> {
  for _ in 0..4 {
    var low: F32 = 0.0
    for edit sample in sound {
      low += 0.026 * (sample - low)
      sample -= low
    }
  }

  sound
}

// This has almost no treble to hide a thump. What it has comes from reversing the wash in every
// other frame, and the splice is like one more reversal on top of that, so it has a few dB more.
test "the deepest rumble has little more treble after the join than before it" {
  var rumble = normal_wash(90_000, 2.0, seed: each(1..=8))
  for _ in 0..3 { smooth(edit rumble, 0.9975) }

  end = each(88_000, 88_400, 88_800)
  var player = open_looping(rumble, LoopOptions { start: 20_000, end, fade: 10_000 })
  (left, right) = ears(play(edit player, end + 10_000))
  for ear in [treble(left), treble(right)] {
    before = ear[10_000..end].chunks(512).map(part => energy(part)).max() else 0.0
    for part in ear[end..].chunks(512) { expect energy(part) < 4.0 * before }
  }
}

test "noise keeps its loudness through the fade and the join" {
  samples = normal_wash(288_000, seed: each(1..=4))
  pressure = energy(pressure_of(samples)) / 60.0
  var player = open_looping(samples, long_fade)
  stereo = play(edit player, 302_400)
  for tenth in stereo[2 * 230_400..].chunks(2 * 4_800) {
    expect (10.0 * (energy(tenth) / pressure).log10()).abs() <= 1.0
  }
}

data Shape { intro: Extra, fade: Extra, extra: Extra, tail: Extra }

fn Shape.region(self) -> Loop {
  start = @intro + @fade
  Loop { start, end: start + @fade + 44_100 + @extra, fade: @fade }
}

fn Shape.wanted(self) -> LoopOptions {
  Loop { start, end, fade } = @region()
  LoopOptions { start, end, fade }
}

fn Shape.length(self) -> Size { @region().end + @tail }

test "a loop comes back sample for sample, on every pass" (shape: Shape) {
  set_time_limit(120s)
  samples = place(noise(shape.length()), 90.0)
  var player = open_looping(samples, shape.wanted(), Options { allowance: 16_384 })
  (left, _) = ears(play(edit player, 150_000))
  long = unroll(samples, shape.region(), 150_000)
  for i, sample in left { expect sample.is_near(long[4 * i], 0.005) }
}

test "silence that spans the join is exact zeros" {
  var sound = pressure_of(normal_wash(130_000))
  sound[20_000..40_000].fill(0.0)
  sound[80_000..100_000].fill(0.0)

  var player = open_looping(place(sound, 0.0), LoopOptions { start: 20_000, end: 100_000 })
  stereo = play(edit player, 130_000)
  expect stereo[2 * 82_047..2 * 117_953].all(sample => sample.bits() == 0)
  expect energy(stereo[2 * 120_000..]) > 90.0
}

type FromJoin = Int where -9_000 <= it <= 7_000

// The gap is only just long enough, and may be anywhere from before the fade to after the splice.
test "a gap near the join is exact zeros, apart from 2,047 samples at each end" (
  shape: Shape,
  offset: FromJoin,
  allowance: Allowance,
  head: Head,
) {
  region = shape.region()
  (from, to) = (region.end + offset, region.end + offset + 4_095)
  var samples = normal_wash(shape.length())
  for moment in from..to {
    if moment < region.end { samples[4 * moment] = 0.0 }
    if moment >= region.end - region.fade { samples[4 * (moment - region.length())] = 0.0 }
  }

  var player = open_looping(samples, shape.wanted(), Options { allowance })
  stereo = play(edit player, to + region.length(), head)
  for middle in [from + 2_047, from + 2_047 + region.length()] {
    expect stereo[2 * middle].bits() == 0 and stereo[2 * middle + 1].bits() == 0
  }
}

test "a turn near the join is complete within 2,048 samples" (
  shape: Shape,
  offset: FromJoin,
  from: Head,
  to: Head,
) {
  var player = open_looping(place(noise(shape.length()), 37.0, 20.0), shape.wanted())
  player.seek(shape.region().end - 9_000)
  var turned = copy player
  _ = play(edit player, 9_000 + offset, from)
  _ = play(edit turned, 9_000 + offset, to)
  expect play(edit player, 9_000, to)[2 * 2_048..] == play(edit turned, 9_000, to)[2 * 2_048..]
}

test "a sudden turn near the join doesn't click" (extra: Extra, offset: FromJoin) {
  length = 44_100 + extra
  hertz = 200.0 * 48_000.0 / F64(length)
  var player = open_looping(place(sine(length, hertz, 0.5, crest), 90.0))
  player.seek(length - 9_000)
  before = play(edit player, 9_000 + offset)
  (left, right) = ears(before + play(edit player, 9_000, Head { yaw: tau / 2.0 }))

  // The tone itself moves by up to 0.015 from one sample to the next.
  expect largest_step(left) < 0.02 and largest_step(right) < 0.02
}

// Low bands average their direction over time, so the recording's own frames remember the intro.
test "a low sound stays in its place after the join, wherever the intro was" {
  (start, allowance) = (each(20_000, 20_700), each(1_008, 2_048, 16_384))
  (hertz, intro_peak) = (each(60.0, 220.0, 500.0), each(0.1, 0.9))
  (intro, body) = (sine(start, hertz, intro_peak, crest), sine(96_000, hertz, 0.1, crest))
  samples = place(intro, -90.0) + place(body, 30.0)

  var player = open_looping(samples, LoopOptions { start }, Options { allowance })
  player.seek(start + 90_000)
  for part in play(edit player, 72_000).chunks(2 * 2_400) {
    expect heard_angle(part).is_near(30.0, 3.0)
  }
}

test "a low sound that changes place at the join settles as it would in one long recording" {
  (layout, end) = (each(Layout.all), each(96_000, 96_800))
  hum = sine(end, 60.0, 0.3, crest)
  samples = place(hum[..48_000], 20.0) + place(hum[48_000..], -40.0)
  long = play_rest(open(unroll(samples, Loop { start: 0, end, fade: 0 }, end + 60_000)))

  given = if layout is :fuma { as_fuma(samples) } else { samples }
  var player = open_looping(given, LoopOptions {}, Options { layout })
  stereo = play(edit player, end + 48_000)
  for at in 2 * end..stereo.size by 4_800 {
    expect heard_angle(stereo[at..][..4_800]).is_near(heard_angle(long[at..][..4_800]), 5.0)
  }
}
