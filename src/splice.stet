// Passes from one rendering of a sound to another, whose frames begin at different samples.
//
// The two agree on what was stored exactly, but not on their wash or their noise, so a plain
// crossfade would either dip in those or swell in the rest. This overlaps them as two frames
// overlap, where what they disagree on is also mirrored in time. That keeps the power of both. It
// takes a whole frame, since anything quicker would thump in a deep rumble.

import ./mdct { frame_size, window }
import ./renderer { Stereo }

// Changes `later` so that it starts as `earlier` does. `to_mirror` is `earlier` again, but at the
// head's latest angle, since the mirror would make an older one last longer.
pub fn blend(earlier: Stereo, to_mirror: Stereo, edit later: Stereo) {
  // The mirror mustn't carry the edge of a sound into a silence.
  is_silent = later.all(sample => sample == 0.0)

  for i in 0..frame_size / 2 {
    mirror = frame_size - 1 - i
    (low, high) = (window[i], window[mirror])
    across = if is_silent { 0.0 } else { low * high }
    for ear in 0..2 {
      (near, far) = (2 * i + ear, 2 * mirror + ear)
      (at_near, at_far) = (later[near], later[far])
      later[near] += high * high * (earlier[near] - at_near) + across * (to_mirror[far] - at_far)
      later[far] += low * low * (earlier[far] - at_far) + across * (to_mirror[near] - at_near)
    }
  }
}
