// Where a steady tone is heard when there's wash in its band.

import dirac { Head, Options, Player }
import random
import /src/bands
import /src/mdct
import ./ranges { AmpleAllowance, Degrees, Hertz }
import ./rumble { Share, amplitude, expect_centered, length, peak_for_share, play_plainly, rumble }
import ./scenes {
  Hum, Pose, correlation, decibels, difference, ears, gain_in_decibels, hertz_per_bin, hum_in,
  middle_hertz, mirror, mix, open, place, play_rest, pressure_of, sine, turn,
}

fn hum_over_rumble(hertz: F64, azimuth: F64) -> List<F32> {
  mix(place(sine(length, hertz, amplitude), azimuth), rumble())
}

fn expect_centered_and_whole(hum: Hum) {
  expect_centered(hum)
  expect gain_in_decibels(hum.strength(), amplitude).is_near(0.0, 1.0)
}

test "a hum straight ahead is heard straight ahead" {
  hertz = each(50.0, 60.0, 100.0, 120.0, 220.0, 330.0, 440.0, 1_000.0)
  expect_centered_and_whole(hum_in(play_rest(open(hum_over_rumble(hertz, 0.0))), hertz))
}

test "a hum is centered at the largest allowance" {
  player = open(hum_over_rumble(60.0, 0.0), Options { allowance: 16_384 })
  expect_centered_and_whole(hum_in(play_rest(player), 60.0))
}

test "a hum a little to one side is heard there" {
  azimuth = each(-15.0, 15.0)
  hum = hum_in(play_rest(open(hum_over_rumble(60.0, azimuth))), 60.0)
  expect hum.degrees_left().is_near(azimuth, 5.0)
}

test "turning to face a hum centers it" {
  stereo = play_rest(open(hum_over_rumble(220.0, 70.0)), Head { yaw: 70.0.to_radians() })
  expect_centered_and_whole(hum_in(stereo, 220.0))
}

test "a hum at either ear is heard equally far out" {
  left = hum_in(play_rest(open(hum_over_rumble(60.0, 90.0))), 60.0).degrees_left()
  right = hum_in(play_rest(open(hum_over_rumble(60.0, -90.0))), 60.0).degrees_left()
  expect left > 0.0 and right < 0.0
  expect left.is_near(-right, 5.0)
}

test "rumble alone surrounds the head" {
  samples = rumble()
  stereo = play_rest(open(samples))
  (left, right) = ears(stereo)
  expect decibels(left, right).abs() < 0.5 and correlation(stereo).abs() < 0.15
  expect decibels(stereo, pressure_of(samples)).abs() < 1.0
}

// The first second of hum_over_rumble(60.0, 0.0), saved by the first version.
const saved_hum: [u8] = embed "hum.dirac"

test "a hum that was saved earlier is centered" {
  expect_centered_and_whole(hum_in(play_rest(Player.open(copy saved_hum)), 60.0))
}

// The next tests are of any tone with at least half of its band's power.

type Leftward = Int where 0 <= it <= 90

// Checks that in each half second, each ear gets all that the recording has of a centered tone.
fn expect_unwavering(stereo: [F32], recording: [u8], hertz: F64) {
  plain = play_plainly(recording)
  for start in 0..stereo.size by 48_000 {
    hum = hum_in(stereo[start..start + 48_000], hertz)
    wanted = hum_in(plain[start..start + 48_000], hertz)
    expect gain_in_decibels(hum.left, wanted.left).is_near(0.0, 1.5)
    expect gain_in_decibels(hum.right, wanted.right).is_near(0.0, 1.5)
  }
}

test "a tone that's as near to one ear as the other is centered and steady" (
  whole_hertz: Hertz,
  share: Share,
  elevation: Degrees,
  pose: Pose,
  allowance: AmpleAllowance,
  seed: u16,
) {
  set_time_limit(120s)
  hertz = F64(whole_hertz)
  tone = sine(length, hertz, peak_for_share(hertz, share))
  samples = mix(place(tone, 0.0, F64(elevation)), rumble(seed))
  recording = dirac.encode(turn(samples, pose.head()), 48_000, Options { allowance })
  stereo = play_rest(Player.open(recording), pose.head())
  expect_centered(hum_in(stereo, hertz))
  expect_unwavering(stereo, recording, hertz)
}

// The rumble is mirrored with the tone. Otherwise the two recordings would differ by chance.
test "a tone and its mirror image are equally far out, and no farther than they are" (
  whole_hertz: Hertz,
  share: Share,
  azimuth: Leftward,
  pose: Pose,
  allowance: AmpleAllowance,
  seed: u16,
) {
  set_time_limit(120s)
  hertz = F64(whole_hertz)
  samples =
    mix(place(sine(length, hertz, peak_for_share(hertz, share)), F64(azimuth)), rumble(seed))
  heard_at = [samples, mirror(samples)].map(scene => {
    player = open(turn(scene, pose.head()), Options { allowance })
    hum_in(play_rest(player, pose.head()), hertz).degrees_left()
  })

  (left, right) = (heard_at[0], -heard_at[1])
  expect left.is_near(right, 5.0)

  // Wash that's as strong as the tone may draw it more than halfway in, but not to the middle.
  for heard in [left, right] { expect F64(azimuth) / 4.0 - 5.0 < heard < F64(azimuth) + 5.0 }
}

// The narrowest bands are the hardest, and on these frequencies a tone's bins repeat exactly.
test "the weakest tone is centered in the middle of a bin, between two and between bands" {
  hertz = F64(each(2..=33)) * hertz_per_bin / 2.0
  samples = mix(place(sine(length, hertz, peak_for_share(hertz, 50)), 0.0), rumble())
  expect_centered(hum_in(play_rest(open(samples)), hertz))
}

test "each of a hum's harmonics is centered" {
  var samples = rumble()
  for hertz in 60..=480 by 60 {
    samples = mix(samples, place(sine(length, F64(hertz), 0.1), 0.0))
  }

  stereo = play_rest(open(samples))
  for hertz in 60..=480 by 60 { expect_centered(hum_in(stereo, F64(hertz))) }
}

test "a hum is centered from when it's switched on until it's switched off" {
  (on, off) = (each(0, 50_000, 57_000), 150_000)
  var sound = sine(length, 60.0, amplitude)
  sound[..on].fill(0.0)
  sound[off..].fill(0.0)

  stereo = play_rest(open(mix(place(sound, 0.0), rumble())))
  for start in on..off - 12_000 by 6_000 {
    expect_centered(hum_in(stereo[2 * start..2 * (start + 12_000)], 60.0))
  }
}

test "a hum is centered straight after a seek, as it would have been without one" {
  var player = open(hum_over_rumble(60.0, 0.0))
  position = each(0, 20_000, 100_000, 180_000)
  expected = play_rest(player)[2 * position..]

  var skipped = List.filled(2 * each(0, 110_000, length), F32(0))
  _ = player.play(Head {}, edit skipped)
  player.seek(position)
  actual = play_rest(player)
  expect_centered(hum_in(actual[..2 * 12_000], 60.0))
  expect decibels(expected, difference(actual, expected)) > 50.0
}

test "the rumble around a hum is still wide" {
  hum = sine(length, each(60.0, 220.0, 1_000.0), amplitude)
  stereo = play_rest(open(mix(place(hum, 0.0), rumble())))
  rest = List.filled_by(stereo.size, i => stereo[i] - hum[i / 2] / F32(2).sqrt())
  expect correlation(rest).abs() < 0.25
}

test "a tone in the top band, where compression is coarsest, is centered and steady" {
  (hertz, share) = each((18_492.0, 65), (18_711.0, 50))
  samples = mix(place(sine(length, hertz, peak_for_share(hertz, share)), 0.0), rumble())
  recording = dirac.encode(samples, 48_000)
  stereo = play_rest(Player.open(recording))
  expect_centered(hum_in(stereo, hertz))
  expect_unwavering(stereo, recording, hertz)
}

// Wash from everywhere, with this deviation in each bin.
fn wash_of(deviations: [F64]) -> List<F32> {
  var rng = random.new(1), samples = List<F32>(), overlap = mdct.no_overlap
  while samples.size < 4 * length {
    var block = mdct.silent_block
    for bin, deviation in deviations {
      for k, scale in [1.0, 0.577, 0.577, 0.577] {
        block[bin][k] = F32(scale * deviation * rng.normal())
      }
    }

    mdct.inverse(edit block, edit overlap)
    for row in block { samples.extend(row) }
  }

  samples.truncate(4 * length)
  samples
}

// The hiss takes nearly all of the bits. 30 dB is README.md's limit on how faint a tone may be.
test "a faint tone is still a centered tone, under a loud hiss in every other band" {
  band = each(0..bands.band_count)
  (start, end) = bands.bins(band)
  hertz = middle_hertz(band)

  // The tone has half of its band's power.
  (hiss, faint) = (0.1, 0.1 * 10.0.pow(-30.0 / 20.0))
  in_band = faint * (1_024.0 / F64(end - start)).sqrt()
  around = wash_of(List.filled_by(1_024, bin => if start <= bin < end { in_band } else { hiss }))

  peak = faint * 2.0.sqrt()
  hum = hum_in(play_rest(open(mix(place(sine(length, hertz, peak), 0.0), around))), hertz)
  expect_centered(hum)

  // The highest bands have the coarsest steps, and there the tone rounds to nothing in some frames.
  most_lost = if hertz < 15_000.0 { 1.5 } else if hertz < 18_000.0 { 3.0 } else { 6.0 }
  expect gain_in_decibels(hum.strength(), peak).is_near(0.0, most_lost)
}
