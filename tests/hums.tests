// Where a steady tone is heard when there's wash in its band.

import dirac { Allowance, Head, LoopOptions, Options, Player }
import math { pi, tau }
import random
import /src/bands
import /src/container
import /src/frame
import /src/mdct
import ./ranges { AmpleAllowance, Degrees, Hertz, UpperBand }
import ./scenes {
  Hum, Pose, correlation, crest, decibels, difference, ears, energy, gain_in_decibels, hum_along,
  hum_in, mirror, mix, normal_wash, open, open_looping, place, play, play_rest, pressure_of, sine,
  turn,
}

const length = 4 * 48_000
const amplitude = 0.15

// Each sample of the rumble is this times the one before, plus noise of this deviation.
const rumble_decay = 0.95
const rumble_deviation = 0.03

fn rumble(seed: Int = 1) -> List<F32> {
  var rng = random.new(seed), samples = List<F32>(), last = [0.0; 4]
  for _ in 0..length {
    for k, deviation in [rumble_deviation, 0.0173, 0.0173, 0.0173] {
      last[k] = rumble_decay * last[k] + deviation * rng.normal()
      samples.push(F32(last[k]))
    }
  }

  samples
}

fn hum_over_rumble(hertz: F64, azimuth: F64) -> List<F32> {
  mix(place(sine(length, hertz, amplitude), azimuth), rumble())
}

fn expect_centered(hum: Hum) {
  expect gain_in_decibels(hum.left, hum.right).is_near(0.0, 1.0)
  expect hum.phase.is_near(0.0, 10.0)
}

fn expect_centered_and_whole(hum: Hum) {
  expect_centered(hum)
  expect gain_in_decibels(hum.strength(), amplitude).is_near(0.0, 1.0)
}

test "a hum straight ahead is heard straight ahead" {
  hertz = each(50.0, 60.0, 100.0, 120.0, 220.0, 330.0, 440.0, 1_000.0)
  expect_centered_and_whole(hum_in(play_rest(open(hum_over_rumble(hertz, 0.0))), hertz))
}

test "a hum is centered at the largest allowance" {
  player = open(hum_over_rumble(60.0, 0.0), Options { allowance: 16_384 })
  expect_centered_and_whole(hum_in(play_rest(player), 60.0))
}

test "a hum a little to one side is heard there" {
  azimuth = each(-15.0, 15.0)
  hum = hum_in(play_rest(open(hum_over_rumble(60.0, azimuth))), 60.0)
  expect hum.degrees_left().is_near(azimuth, 5.0)
}

test "turning to face a hum centers it" {
  stereo = play_rest(open(hum_over_rumble(220.0, 70.0)), Head { yaw: 70.0.to_radians() })
  expect_centered_and_whole(hum_in(stereo, 220.0))
}

test "a hum at either ear is heard equally far out" {
  left = hum_in(play_rest(open(hum_over_rumble(60.0, 90.0))), 60.0).degrees_left()
  right = hum_in(play_rest(open(hum_over_rumble(60.0, -90.0))), 60.0).degrees_left()
  expect left > 0.0 and right < 0.0
  expect left.is_near(-right, 5.0)
}

test "rumble alone surrounds the head" {
  samples = rumble()
  stereo = play_rest(open(samples))
  (left, right) = ears(stereo)
  expect decibels(left, right).abs() < 0.5 and correlation(stereo).abs() < 0.15
  expect decibels(stereo, pressure_of(samples)).abs() < 1.0
}

fn pressure_only(sound: [F32]) -> List<F32> {
  List.filled_by(4 * sound.size, i => if i % 4 == 0 { sound[i / 4] } else { 0.0 })
}

test "a tone with no direction stays a tone" {
  stereo = play_rest(open(pressure_only(sine(length, 220.0, amplitude))))
  expect hum_in(stereo, 220.0).strength().powi(2) / 2.0 * F64(length) >= 0.9 * F64(energy(stereo))
}

// The first second of hum_over_rumble(60.0, 0.0), saved by the first version.
const saved_hum: [u8] = embed "hum.dirac"

test "a hum that was saved earlier is centered" {
  expect_centered_and_whole(hum_in(play_rest(Player.open(copy saved_hum)), 60.0))
}

// The next tests are of any tone with at least half of its band's power.

type Share = Int where 50 <= it <= 99  // The percentage of its band's power that a tone has.
type Leftward = Int where 0 <= it <= 90
type Moments = Int where 1 <= it <= 12_000

const hertz_per_bin = 48_000.0 / 2_048.0

// Returns the amplitude that gives a tone this share of its band's power, over the rumble.
fn peak_for_share(hertz: F64, percent: Share) -> F64 {
  var band = 0, power = 0.0
  while F64(bands.bins(band).1) * hertz_per_bin <= hertz { band += 1 }

  (start, end) = bands.bins(band)
  for bin in start..end {
    cosine = (pi * (F64(bin) + 0.5) / 1_024.0).cos()
    damping = 1.0 - 2.0 * rumble_decay * cosine + rumble_decay.powi(2)
    power += rumble_deviation.powi(2) / damping / 1_024.0
  }

  (2.0 * power * F64(percent) / F64(100 - percent)).sqrt()
}

// Returns a recording's one channel in both ears, at half its power and with no wash.
fn play_plainly(recording: [u8]) -> List<F32> {
  header = container.check(recording)
  var stereo = List<F32>(), overlap = mdct.no_overlap
  for index in 0..header.frame_count() {
    bytes = recording[header.offset_of(index)..header.offset_of(index + 1)]
    var block = mdct.silent_block
    for bin, value in frame.read(bytes, header.allowance).spectrum {
      block[bin] = [value / F32(2).sqrt(); 4]
    }

    mdct.inverse(edit block, edit overlap)
    if index == 0 { continue }
    for row in block { stereo.extend(row[..2]) }
  }

  stereo
}

// Checks that in each half second, each ear gets all that the recording has of a centered tone.
fn expect_unwavering(stereo: [F32], recording: [u8], hertz: F64) {
  plain = play_plainly(recording)
  for start in 0..stereo.size by 48_000 {
    hum = hum_in(stereo[start..start + 48_000], hertz)
    wanted = hum_in(plain[start..start + 48_000], hertz)
    expect gain_in_decibels(hum.left, wanted.left).is_near(0.0, 1.5)
    expect gain_in_decibels(hum.right, wanted.right).is_near(0.0, 1.5)
  }
}

test "a tone that's as near to one ear as the other is centered and steady" (
  whole_hertz: Hertz,
  share: Share,
  elevation: Degrees,
  pose: Pose,
  allowance: AmpleAllowance,
  seed: u16,
) {
  set_time_limit(120s)
  hertz = F64(whole_hertz)
  tone = sine(length, hertz, peak_for_share(hertz, share))
  samples = mix(place(tone, 0.0, F64(elevation)), rumble(seed))
  recording = dirac.encode(turn(samples, pose.head()), 48_000, Options { allowance })
  stereo = play_rest(Player.open(recording), pose.head())
  expect_centered(hum_in(stereo, hertz))
  expect_unwavering(stereo, recording, hertz)
}

// The rumble is mirrored with the tone. Otherwise the two recordings would differ by chance.
test "a tone and its mirror image are equally far out, and no farther than they are" (
  whole_hertz: Hertz,
  share: Share,
  azimuth: Leftward,
  pose: Pose,
  allowance: AmpleAllowance,
  seed: u16,
) {
  set_time_limit(120s)
  hertz = F64(whole_hertz)
  samples =
    mix(place(sine(length, hertz, peak_for_share(hertz, share)), F64(azimuth)), rumble(seed))
  heard_at = [samples, mirror(samples)].map(scene => {
    player = open(turn(scene, pose.head()), Options { allowance })
    hum_in(play_rest(player, pose.head()), hertz).degrees_left()
  })

  (left, right) = (heard_at[0], -heard_at[1])
  expect left.is_near(right, 5.0)

  // Wash that's as strong as the tone may draw it more than halfway in, but not to the middle.
  for heard in [left, right] { expect F64(azimuth) / 4.0 - 5.0 < heard < F64(azimuth) + 5.0 }
}

// Flutter would move up to half of a tone's power away from its pitch. That's likeliest where the
// band is mostly wash, so the tone may have no direction at all.
fn expect_no_flutter(
  hertz: F64,
  share: Share,
  azimuth: Degrees?,
  pose: Pose,
  allowance: Allowance,
  seed: Int,
) {
  tone = sine(length, hertz, peak_for_share(hertz, share))
  scene = if azimuth is some(degrees) { place(tone, F64(degrees)) } else { pressure_only(tone) }
  recording = dirac.encode(mix(scene, rumble(seed)), 48_000, Options { allowance })
  heard = hum_in(play_rest(Player.open(recording), pose.head()), hertz)
  stored = hum_in(play_plainly(recording), hertz)
  expect gain_in_decibels(heard.strength(), stored.strength()).is_near(0.0, 0.25)
}

test "a steady tone with half of its band's power doesn't flutter, wherever it is" (
  whole_hertz: Hertz,
  share: Share,
  azimuth: Degrees?,
  pose: Pose,
  allowance: AmpleAllowance,
  seed: u16,
) {
  set_time_limit(120s)
  expect_no_flutter(F64(whole_hertz), share, azimuth, pose, allowance, seed)
}

test "the weakest steady tone doesn't flutter in any band, even if it has no direction" {
  (start, end) = bands.bins(each(0..bands.band_count))
  hertz = (F64(start + end) / 2.0 * hertz_per_bin).round()
  pose = Pose { yaw: 0, pitch: 0, roll: 0 }
  expect_no_flutter(hertz, 50, none, pose, 2_048, 1)

  // The least allowance has no bits for a higher tone, so the recording doesn't hold it.
  if hertz < 15_000.0 { expect_no_flutter(hertz, 50, none, pose, 512, 1) }
}

// What each ear gets is just the one channel, scaled, so there's no wash in it to flutter.
test "a lone tone stays a tone, however short it is" (
  whole_hertz: Hertz,
  start: Moments,
  duration: Moments,
  azimuth: Degrees,
  elevation: Degrees,
  pose: Pose,
  allowance: Allowance,
) {
  var beep = List.filled(24_000, F32(0))
  beep[start..start + duration].copy_from(sine(duration + 1, F64(whole_hertz))[1..])
  samples = place(beep, F64(azimuth), F64(elevation))
  recording = dirac.encode(samples, 48_000, Options { allowance })

  (left, right) = ears(play_rest(Player.open(recording), pose.head()))
  (stored, _) = ears(play_plainly(recording)[..2 * beep.size])
  kept = (math.dot(left, stored).powi(2) + math.dot(right, stored).powi(2)) / energy(stored)

  // A small allowance can change its grid between frames, which pans a tone by up to 13 degrees.
  most_lost: F32 = if allowance < 1_008 { 0.05 } else { 0.001 }
  expect (kept / (energy(left) + energy(right))).is_near(1.0, most_lost)
}

// The narrowest bands are the hardest, and on these frequencies a tone's bins repeat exactly.
test "the weakest tone is centered in the middle of a bin, between two and between bands" {
  hertz = F64(each(2..=33)) * hertz_per_bin / 2.0
  samples = mix(place(sine(length, hertz, peak_for_share(hertz, 50)), 0.0), rumble())
  expect_centered(hum_in(play_rest(open(samples)), hertz))
}

test "each of a hum's harmonics is centered" {
  var samples = rumble()
  for hertz in 60..=480 by 60 {
    samples = mix(samples, place(sine(length, F64(hertz), 0.1), 0.0))
  }

  stereo = play_rest(open(samples))
  for hertz in 60..=480 by 60 { expect_centered(hum_in(stereo, F64(hertz))) }
}

test "a hum is centered from when it's switched on until it's switched off" {
  (on, off) = (each(0, 50_000, 57_000), 150_000)
  var sound = sine(length, 60.0, amplitude)
  sound[..on].fill(0.0)
  sound[off..].fill(0.0)

  stereo = play_rest(open(mix(place(sound, 0.0), rumble())))
  for start in on..off - 12_000 by 6_000 {
    expect_centered(hum_in(stereo[2 * start..2 * (start + 12_000)], 60.0))
  }
}

test "a hum is centered straight after a seek, as it would have been without one" {
  var player = open(hum_over_rumble(60.0, 0.0))
  position = each(0, 20_000, 100_000, 180_000)
  expected = play_rest(player)[2 * position..]

  var skipped = List.filled(2 * each(0, 110_000, length), F32(0))
  _ = player.play(Head {}, edit skipped)
  player.seek(position)
  actual = play_rest(player)
  expect_centered(hum_in(actual[..2 * 12_000], 60.0))
  expect decibels(expected, difference(actual, expected)) > 50.0
}

test "the rumble around a hum is still wide" {
  hum = sine(length, each(60.0, 220.0, 1_000.0), amplitude)
  stereo = play_rest(open(mix(place(hum, 0.0), rumble())))
  rest = List.filled_by(stereo.size, i => stereo[i] - hum[i / 2] / F32(2).sqrt())
  expect correlation(rest).abs() < 0.25
}

test "a tone in the top band, where compression is coarsest, is centered and steady" {
  (hertz, share) = each((18_492.0, 65), (18_711.0, 50))
  samples = mix(place(sine(length, hertz, peak_for_share(hertz, share)), 0.0), rumble())
  recording = dirac.encode(samples, 48_000)
  stereo = play_rest(Player.open(recording))
  expect_centered(hum_in(stereo, hertz))
  expect_unwavering(stereo, recording, hertz)
}

// Wash from everywhere, with this deviation in each bin.
fn wash_of(deviations: [F64]) -> List<F32> {
  var rng = random.new(1), samples = List<F32>(), overlap = mdct.no_overlap
  while samples.size < 4 * length {
    var block = mdct.silent_block
    for bin, deviation in deviations {
      for k, scale in [1.0, 0.577, 0.577, 0.577] {
        block[bin][k] = F32(scale * deviation * rng.normal())
      }
    }

    mdct.inverse(edit block, edit overlap)
    for row in block { samples.extend(row) }
  }

  samples.truncate(4 * length)
  samples
}

// The hiss takes nearly all of the bits. 30 dB is README.md's limit on how faint a tone may be.
test "a faint tone is still a centered tone, under a loud hiss in every other band" {
  (start, end) = bands.bins(each(0..bands.band_count))
  hertz = (F64(start + end) / 2.0 * hertz_per_bin).round()

  // The tone has half of its band's power.
  (hiss, faint) = (0.1, 0.1 * 10.0.pow(-30.0 / 20.0))
  in_band = faint * (1_024.0 / F64(end - start)).sqrt()
  around = wash_of(List.filled_by(1_024, bin => if start <= bin < end { in_band } else { hiss }))

  peak = faint * 2.0.sqrt()
  hum = hum_in(play_rest(open(mix(place(sine(length, hertz, peak), 0.0), around))), hertz)
  expect_centered(hum)

  // The highest bands have the coarsest steps, and there the tone rounds to nothing in some frames.
  most_lost = if hertz < 15_000.0 { 1.5 } else if hertz < 18_000.0 { 3.0 } else { 6.0 }
  expect gain_in_decibels(hum.strength(), peak).is_near(0.0, most_lost)
}

test "a tone in light wash doesn't switch on and off in the far ear" {
  set_time_limit(120s)
  deviation = F64(each(12..=40)) * 0.005
  stereo =
    play_rest(open(mix(place(sine(length, 1_000.0, 0.1), 90.0), normal_wash(length, deviation))))

  var states = List<Bool>()
  for part in stereo[2 * 24_000..2 * 168_000].chunks(2 * 1_920) {
    hum = hum_in(part, 1_000.0)
    down = gain_in_decibels(hum.left, hum.right)
    if down <= 20.0 or down > 30.0 { states.push(down <= 20.0) }
  }

  states.dedup()
  expect states.size <= 2
}

type OverWash = Int where 0 <= it <= 26  // In decibels, over the wash in the tone's band.
type NearEar = Int where 60 <= it <= 90  // The far ear's level then depends most on the spread.
type BesideEdge = Int where -30 <= it <= 30
type Pitch = anywhere(Hertz) | near_edge(UpperBand, BesideEdge)

// Fades a stretch in and out, so that wash at other pitches isn't measured with its tone.
fn faded(stereo: [F32]) -> List<F32> {
  List.filled_by(stereo.size, i => stereo[i] * F32((pi * F64(i) / F64(stereo.size)).sin().powi(2)))
}

// Whether a level both rises and falls by over 3 dB. One step is allowed, as the estimates settle.
fn goes_both_ways(levels: [F64]) -> Bool {
  var lowest = levels[0], highest = levels[0], has_risen = false, has_fallen = false
  for level in levels {
    (lowest, highest) = (min(lowest, level), max(highest, level))
    has_risen = has_risen or level > lowest + 3.0
    has_fallen = has_fallen or level < highest - 3.0
  }

  has_risen and has_fallen
}

// The wash at the tone's own pitch makes it waver in the recording too, so each ear is compared
// with that. An ear that gets 30 dB less counts as silent.
fn expect_level_held(hertz: F64, over: OverWash, azimuth: F64, seed: Int) {
  peak = peak_for_share(hertz, 50) * 10.0.pow(F64(over) / 20.0)
  recording = dirac.encode(mix(place(sine(length, hertz, peak), azimuth), rumble(seed)), 48_000)
  (stereo, plain) = (play_rest(Player.open(copy recording)), play_plainly(recording))

  var left = List<F64>(), right = List<F64>()
  for start in 48_000..336_000 by 4_000 {
    heard = hum_in(faded(stereo[start..][..8_000]), hertz)
    stored = hum_in(faded(plain[start..][..8_000]), hertz).strength()

    // Fading halves the tone. Where wash has canceled a third of that, wash is what's measured.
    if stored < peak / 3.0 { continue }
    left.push(max(gain_in_decibels(heard.left, stored), -30.0))
    right.push(max(gain_in_decibels(heard.right, stored), -30.0))
  }

  expect left.size > 36 and not goes_both_ways(left) and not goes_both_ways(right)
}

test "a steady tone holds its level in each ear, in any wash that leaves it half of its band" (
  pitch: Pitch,
  over: OverWash,
  azimuth: NearEar,
  seed: u16,
) {
  set_time_limit(120s)
  hertz = match pitch {
    :anywhere(whole) => F64(whole)
    :near_edge(band, beside) => F64(bands.bins(band).0) * hertz_per_bin + F64(beside)
  }

  expect_level_held(hertz, over, F64(azimuth), seed)
}

// A long search found these. In most, the border was moved the wrong way, and stayed in the tone.
test "a tone beside an edge holds its level in each ear" {
  (hertz, over, azimuth, seed) = each(
    (18_019.7, 10, 77.0, 539),
    (18_018.6, 17, 69.0, 1_371),
    (17_974.8, 10, 77.0, 1_737),
    (568.5, 26, 84.0, 1_961),
  )

  expect_level_held(hertz, over, azimuth, seed)
}

// In the middle of a bin, a tone's energy differs most from one frame to the next.
test "a high tone in the middle of a bin holds its level in each ear" {
  expect_level_held(each(6_434.0, 15_013.0), each(3, 7, 11, 18), 60.0, 0)
}

// The next are of a tone in front whose pitch swings up and down, as a fan's might. The swing is in
// hertz each way, and the period is in seconds.
data Wandering { hertz: F64, swing: F64, period: F64, share: Share }

fn Wandering.phase_at(self, moment: Int) -> F64 {
  seconds = F64(moment) / 48_000.0
  tau * @hertz * seconds - @swing * @period * (tau * seconds / @period).cos()
}

fn Wandering.peak(self) -> F64 { peak_for_share(@hertz, @share) }

fn Wandering.played(self, seed: Int = 1, allowance: AmpleAllowance = 2_048) -> List<F32> {
  peak = @peak()
  tone = List.filled_by(length, i => F32(peak * @phase_at(i).sin()))
  play_rest(open(mix(place(tone, 0.0), rumble(seed)), Options { allowance }))
}

fn Wandering.heard(self, seed: Int = 1, allowance: AmpleAllowance = 2_048) -> Hum {
  hum_along(@played(seed, allowance), i => @phase_at(i))
}

// README.md's limits on how far a steady tone's pitch may swing.
fn most_swing(share: Share) -> F64 {
  if share < 70 { 0.25 } else { 0.75 }
}

type Tenths = Int where 1 <= it <= 100

test "a tone whose pitch wanders a little is centered" (
  whole_hertz: Hertz,
  share: Share,
  period: Tenths,
  allowance: AmpleAllowance,
  seed: u16,
) {
  set_time_limit(120s)
  tone = Wandering {
    hertz: F64(whole_hertz),
    swing: most_swing(share),
    period: F64(period) / 10.0,
    share,
  }

  expect_centered(tone.heard(seed, allowance))
}

test "the weakest tone for each limit is centered as it wanders, even across the edge of a band" {
  share: Share = each(50, 70)
  (hertz, period) = (each(60.0, 93.75, 220.0, 375.0, 1_000.0), each(0.5, 1.0, 2.0))
  expect_centered(Wandering { hertz, swing: most_swing(share), period, share }.heard())
}

test "a fan that wanders by 0.1% at 1,000 Hz, or 1% at 220 Hz, is centered" {
  (hertz, swing) = each((1_000.0, 1.0), (220.0, 2.2))
  expect_centered(Wandering { hertz, swing, period: 2.0, share: 70 }.heard())
}

// Wash may push these aside, as README.md says.
test "a tone that wanders too far to be steady still keeps its strength" {
  (hertz, swing) = each((1_000.0, 10.0), (220.0, 6.6))
  tone = Wandering { hertz, swing, period: 2.0, share: 70 }
  expect gain_in_decibels(tone.heard().strength(), tone.peak()).is_near(0.0, 1.0)
}

// Wash that's reversed in every other frame would put another tone a bin away on each side.
test "a tone that wanders too far to be steady doesn't flutter" {
  (hertz, swing) = each((1_000.0, 10.0), (220.0, 6.6))
  tone = Wandering { hertz, swing, period: 2.0, share: 70 }
  stereo = tone.played()
  for beside in [hertz - hertz_per_bin, hertz + hertz_per_bin] {
    flutter = hum_along(stereo, i => Wandering { ..tone, hertz: beside }.phase_at(i))
    expect gain_in_decibels(flutter.strength(), tone.peak()) < -20.0
  }
}

// The rest are of hums in a loop.

test "a hum is centered across a loop's join" {
  azimuth = each(0.0, 70.0)
  hum = sine(100_000, 60.0, amplitude, crest)
  var player = open_looping(mix(place(hum, azimuth), rumble(each(1..=4))))
  stereo = play(edit player, 204_800, Head { yaw: azimuth.to_radians() })
  for join in [100_000, 200_000] {
    expect_centered(hum_in(stereo[2 * (join - 4_800)..2 * (join + 4_800)], 60.0))
  }
}

type LoopLength = Int where 44_100 <= it <= 140_000

// Returns the nearest pitch that fits a loop a whole number of times.
fn fitted(hertz: F64, loop_length: Size) -> F64 {
  (hertz * F64(loop_length) / 48_000.0).round() * 48_000.0 / F64(loop_length)
}

// The tone has no direction, so wherever it's taken for wash it flutters, and loses strength.
test "a steady tone stays a tone all the way round a loop" (
  whole_hertz: Hertz,
  share: Share,
  loop_length: LoopLength,
  seed: u16,
) {
  set_time_limit(120s)
  (start, hertz) = (40_000, fitted(F64(whole_hertz), loop_length))
  var sound = sine(length, hertz, peak_for_share(hertz, share))
  sound[..start].fill(0.0)

  wanted = LoopOptions { start, end: start + loop_length }
  var player = open_looping(mix(pressure_only(sound), rumble(seed)), wanted)
  player.seek(start + loop_length - 24_000)
  expect_pure(play(edit player, 96_000), hertz)
}

fn expect_pure(stereo: [F32], hertz: F64) {
  (left, right) = ears(stereo)
  mono = List.filled_by(stereo.size, i => (left[i / 2] + right[i / 2]) / 2.0)
  beside = difference(stereo, mono)
  for offset in [-hertz_per_bin, 0.0, hertz_per_bin] {
    expect hum_in(beside, hertz + offset).strength() < 0.2 * hum_in(mono, hertz).strength()
  }
}

test "a tone that lasts a second, half of it on each side of the join, is steady" {
  (start, end) = (50_000, each(170_000, 170_300, 170_700))
  hertz = fitted(each(60.0, 130.0, 220.0, 330.0), end - start)
  var sound = sine(length, hertz, peak_for_share(hertz, 75))
  for (from, to) in [(0, start), (start + 24_000, end - 24_000), (end, length)] {
    sound[from..to].fill(0.0)
  }

  var player = open_looping(mix(pressure_only(sound), rumble()), LoopOptions { start, end })
  player.seek(end - 24_000)
  for part in play(edit player, 48_000).chunks(2 * 24_000) { expect_pure(part, hertz) }
}

test "a hum that's only in the intro or the tail doesn't narrow the loop's wash" {
  (start, end) = (40_000, 144_000)
  var hums = sine(length, 60.0, 0.5)
  for hertz in 120..=600 by 60 { hums = mix(hums, sine(length, F64(hertz), 0.5)) }
  hums[start..end].fill(0.0)

  var player = open_looping(mix(place(hums, 0.0), rumble()), LoopOptions { start, end })
  player.seek(end - 24_000)
  for part in play(edit player, 48_000).chunks(2 * 12_000) { expect correlation(part).abs() < 0.2 }
}
