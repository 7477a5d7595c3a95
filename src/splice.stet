// Passes from one rendering of a sound to another, whose frames begin at different samples.
//
// The two agree on what was stored exactly, but not on their wash or their noise, so a plain
// crossfade would either dip in those or swell in the rest. This overlaps them as two frames
// overlap, where what they disagree on is also mirrored in time. That keeps the power of both.

import ./mdct { frame_size }

// In pairs. However two grids of frames lie, this much of each block is inside one of the other's.
pub const splice_size = frame_size / 2

// With left and right interleaved.
pub type Stretch = [F32; 2 * splice_size]

const window = mdct.rising_window<splice_size>()

// Changes `later` so that it starts as `earlier` does.
pub fn blend(earlier: Stretch, edit later: [F32]) {
  require later.size == 2 * splice_size

  for i in 0..splice_size / 2 {
    mirror = splice_size - 1 - i
    (low, high) = (window[i], window[mirror])
    for ear in 0..2 {
      (near, far) = (2 * i + ear, 2 * mirror + ear)
      folded = high * (earlier[near] - later[near]) + low * (earlier[far] - later[far])
      later[near] += high * folded
      later[far] += low * folded
    }
  }
}
