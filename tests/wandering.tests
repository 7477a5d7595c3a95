// A tone in front whose pitch swings up and down, as a fan's might.

import dirac { Options }
import math { tau }
import ./ranges { AmpleAllowance, Hertz }
import ./rumble { Share, expect_centered, length, peak_for_share, rumble }
import ./scenes { Hum, gain_in_decibels, hertz_per_bin, hum_along, mix, open, place, play_rest }

// The swing is in hertz each way, and the period is in seconds.
data Wandering { hertz: F64, swing: F64, period: F64, share: Share }

fn Wandering.phase_at(self, moment: Int) -> F64 {
  seconds = F64(moment) / 48_000.0
  tau * @hertz * seconds - @swing * @period * (tau * seconds / @period).cos()
}

fn Wandering.peak(self) -> F64 { peak_for_share(@hertz, @share) }

fn Wandering.played(self, seed: Int = 1, allowance: AmpleAllowance = 2_048) -> List<F32> {
  peak = @peak()
  tone = List.filled_by(length, i => F32(peak * @phase_at(i).sin()))
  play_rest(open(mix(place(tone, 0.0), rumble(seed)), Options { allowance }))
}

fn Wandering.heard(self, seed: Int = 1, allowance: AmpleAllowance = 2_048) -> Hum {
  hum_along(@played(seed, allowance), i => @phase_at(i))
}

// README.md's limits on how far a steady tone's pitch may swing.
fn most_swing(share: Share) -> F64 {
  if share < 70 { 0.25 } else { 0.75 }
}

type Tenths = Int where 1 <= it <= 100

test "a tone whose pitch wanders a little is centered" (
  whole_hertz: Hertz,
  share: Share,
  period: Tenths,
  allowance: AmpleAllowance,
  seed: u16,
) {
  set_time_limit(120s)
  tone = Wandering {
    hertz: F64(whole_hertz),
    swing: most_swing(share),
    period: F64(period) / 10.0,
    share,
  }

  expect_centered(tone.heard(seed, allowance))
}

test "the weakest tone for each limit is centered as it wanders, even across the edge of a band" {
  share: Share = each(50, 70)
  (hertz, period) = (each(60.0, 93.75, 220.0, 375.0, 1_000.0), each(0.5, 1.0, 2.0))
  expect_centered(Wandering { hertz, swing: most_swing(share), period, share }.heard())
}

test "a fan that wanders by 0.1% at 1,000 Hz, or 1% at 220 Hz, is centered" {
  (hertz, swing) = each((1_000.0, 1.0), (220.0, 2.2))
  expect_centered(Wandering { hertz, swing, period: 2.0, share: 70 }.heard())
}

// Wash may push these aside, as README.md says.
test "a tone that wanders too far to be steady still keeps its strength" {
  (hertz, swing) = each((1_000.0, 10.0), (220.0, 6.6))
  tone = Wandering { hertz, swing, period: 2.0, share: 70 }
  expect gain_in_decibels(tone.heard().strength(), tone.peak()).is_near(0.0, 1.0)
}

// Wash that's reversed in every other frame would put another tone a bin away on each side.
test "a tone that wanders too far to be steady doesn't flutter" {
  (hertz, swing) = each((1_000.0, 10.0), (220.0, 6.6))
  tone = Wandering { hertz, swing, period: 2.0, share: 70 }
  stereo = tone.played()
  for beside in [hertz - hertz_per_bin, hertz + hertz_per_bin] {
    flutter = hum_along(stereo, i => Wandering { ..tone, hertz: beside }.phase_at(i))
    expect gain_in_decibels(flutter.strength(), tone.peak()) < -20.0
  }
}
