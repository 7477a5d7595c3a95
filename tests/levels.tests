// A steady tone in wash holds its level in each ear.

import dirac { Player }
import math { pi }
import ./ranges { Hertz, UpperBand }
import ./rumble { length, peak_for_share, play_plainly, rumble }
import ./scenes {
  edge_hertz, gain_in_decibels, hum_in, mix, normal_wash, open, place, play_rest, sine,
}

test "a tone in light wash doesn't switch on and off in the far ear" {
  set_time_limit(120s)
  deviation = F64(each(12..=40)) * 0.005
  stereo =
    play_rest(open(mix(place(sine(length, 1_000.0, 0.1), 90.0), normal_wash(length, deviation))))

  var states = List<Bool>()
  for part in stereo[2 * 24_000..2 * 168_000].chunks(2 * 1_920) {
    hum = hum_in(part, 1_000.0)
    down = gain_in_decibels(hum.left, hum.right)
    if down <= 20.0 or down > 30.0 { states.push(down <= 20.0) }
  }

  states.dedup()
  expect states.size <= 2
}

type OverWash = Int where 0 <= it <= 26  // In decibels, over the wash in the tone's band.
type NearEar = Int where 60 <= it <= 90  // The far ear's level then depends most on the spread.
type BesideEdge = Int where -30 <= it <= 30
type Pitch = anywhere(Hertz) | near_edge(UpperBand, BesideEdge)

// Fades a stretch in and out, so that wash at other pitches isn't measured with its tone.
fn faded(stereo: [F32]) -> List<F32> {
  List.filled_by(stereo.size, i => stereo[i] * F32((pi * F64(i) / F64(stereo.size)).sin().powi(2)))
}

// Whether a level both rises and falls by over 3 dB. One step is allowed, as the estimates settle.
fn goes_both_ways(levels: [F64]) -> Bool {
  var lowest = levels[0], highest = levels[0], has_risen = false, has_fallen = false
  for level in levels {
    (lowest, highest) = (min(lowest, level), max(highest, level))
    has_risen = has_risen or level > lowest + 3.0
    has_fallen = has_fallen or level < highest - 3.0
  }

  has_risen and has_fallen
}

// The wash at the tone's own pitch makes it waver in the recording too, so each ear is compared
// with that. An ear that gets 30 dB less counts as silent.
fn expect_level_held(hertz: F64, over: OverWash, azimuth: F64, seed: Int) {
  peak = peak_for_share(hertz, 50) * 10.0.pow(F64(over) / 20.0)
  recording = dirac.encode(mix(place(sine(length, hertz, peak), azimuth), rumble(seed)), 48_000)
  (stereo, plain) = (play_rest(Player.open(copy recording)), play_plainly(recording))

  var left = List<F64>(), right = List<F64>()
  for start in 48_000..336_000 by 4_000 {
    heard = hum_in(faded(stereo[start..][..8_000]), hertz)
    stored = hum_in(faded(plain[start..][..8_000]), hertz).strength()

    // Fading halves the tone. Where wash has canceled a third of that, wash is what's measured.
    if stored < peak / 3.0 { continue }
    left.push(max(gain_in_decibels(heard.left, stored), -30.0))
    right.push(max(gain_in_decibels(heard.right, stored), -30.0))
  }

  expect left.size > 36 and not goes_both_ways(left) and not goes_both_ways(right)
}

test "a steady tone holds its level in each ear, in any wash that leaves it half of its band" (
  pitch: Pitch,
  over: OverWash,
  azimuth: NearEar,
  seed: u16,
) {
  set_time_limit(120s)
  hertz = match pitch {
    :anywhere(whole) => F64(whole)
    :near_edge(band, beside) => edge_hertz(band) + F64(beside)
  }

  expect_level_held(hertz, over, F64(azimuth), seed)
}

// A long search found these. In most, the border was moved the wrong way, and stayed in the tone.
test "a tone beside an edge holds its level in each ear" {
  (hertz, over, azimuth, seed) = each(
    (18_019.7, 10, 77.0, 539),
    (18_018.6, 17, 69.0, 1_371),
    (17_974.8, 10, 77.0, 1_737),
    (568.5, 26, 84.0, 1_961),
  )

  expect_level_held(hertz, over, azimuth, seed)
}

// In the middle of a bin, a tone's energy differs most from one frame to the next.
test "a high tone in the middle of a bin holds its level in each ear" {
  expect_level_held(each(6_434.0, 15_013.0), each(3, 7, 11, 18), 60.0, 0)
}
