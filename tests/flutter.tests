// A tone stays a tone, and doesn't flutter.

import dirac { Allowance, Options, Player }
import math
import /src/bands
import ./ranges { AmpleAllowance, Degrees, Hertz }
import ./rumble { Share, amplitude, length, peak_for_share, play_plainly, rumble }
import ./scenes {
  Pose, ears, energy, gain_in_decibels, hum_in, middle_hertz, mix, open, place, play_rest,
  pressure_only, sine,
}

test "a tone with no direction stays a tone" {
  stereo = play_rest(open(pressure_only(sine(length, 220.0, amplitude))))
  expect hum_in(stereo, 220.0).strength().powi(2) / 2.0 * F64(length) >= 0.9 * F64(energy(stereo))
}

// Flutter would move up to half of a tone's power away from its pitch. That's likeliest where the
// band is mostly wash, so the tone may have no direction at all.
fn expect_no_flutter(
  hertz: F64,
  share: Share,
  azimuth: Degrees?,
  pose: Pose,
  allowance: Allowance,
  seed: Int,
) {
  tone = sine(length, hertz, peak_for_share(hertz, share))
  scene = if azimuth is some(degrees) { place(tone, F64(degrees)) } else { pressure_only(tone) }
  recording = dirac.encode(mix(scene, rumble(seed)), 48_000, Options { allowance })
  heard = hum_in(play_rest(Player.open(recording), pose.head()), hertz)
  stored = hum_in(play_plainly(recording), hertz)
  expect gain_in_decibels(heard.strength(), stored.strength()).is_near(0.0, 0.25)
}

test "a steady tone with half of its band's power doesn't flutter, wherever it is" (
  whole_hertz: Hertz,
  share: Share,
  azimuth: Degrees?,
  pose: Pose,
  allowance: AmpleAllowance,
  seed: u16,
) {
  set_time_limit(120s)
  expect_no_flutter(F64(whole_hertz), share, azimuth, pose, allowance, seed)
}

test "the weakest steady tone doesn't flutter in any band, even if it has no direction" {
  hertz = middle_hertz(each(0..bands.band_count))
  pose = Pose { yaw: 0, pitch: 0, roll: 0 }
  expect_no_flutter(hertz, 50, none, pose, 2_048, 1)

  // The least allowance has no bits for a higher tone, so the recording doesn't hold it.
  if hertz < 15_000.0 { expect_no_flutter(hertz, 50, none, pose, 512, 1) }
}

type Moments = Int where 1 <= it <= 12_000

// What each ear gets is just the one channel, scaled, so there's no wash in it to flutter.
test "a lone tone stays a tone, however short it is" (
  whole_hertz: Hertz,
  start: Moments,
  duration: Moments,
  azimuth: Degrees,
  elevation: Degrees,
  pose: Pose,
  allowance: Allowance,
) {
  var beep = List.filled(24_000, F32(0))
  beep[start..start + duration].copy_from(sine(duration + 1, F64(whole_hertz))[1..])
  samples = place(beep, F64(azimuth), F64(elevation))
  recording = dirac.encode(samples, 48_000, Options { allowance })

  (left, right) = ears(play_rest(Player.open(recording), pose.head()))
  (stored, _) = ears(play_plainly(recording)[..2 * beep.size])
  kept = (math.dot(left, stored).powi(2) + math.dot(right, stored).powi(2)) / energy(stored)

  // A small allowance can change its grid between frames, which pans a tone by up to 13 degrees.
  most_lost: F32 = if allowance < 1_008 { 0.05 } else { 0.001 }
  expect (kept / (energy(left) + energy(right))).is_near(1.0, most_lost)
}
