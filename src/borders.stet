// Where one band's direction and spread give way to the next one's.
//
// A tone fills about three bins. If they're panned differently, part of it is heard in the wrong
// place, and part at the wrong pitch. So a border can be up to a bin from the bands' own edge.

import ./bands { Band, Edge, band_count }

// How far a border is above its edge, in halves of a bin. An odd one goes through a bin, which the
// two bands then share.
pub type Shift = Int where -2 <= it <= 2

pub data Borders { shifts: [Shift; band_count - 1] = [0; band_count - 1] }

pub inline fn Borders.below(self, band: Band) -> Shift {
  if band == 0 { 0 } else { @shifts[band - 1] }
}

pub inline fn Borders.above(self, band: Band) -> Shift {
  if band == band_count - 1 { 0 } else { @shifts[band] }
}

// Returns the first bin that a band has to itself, and the one after the last.
pub inline fn Borders.bins(self, band: Band) -> (Edge, Edge) {
  claim result.0 < result.1
  claim if band > 0 { result.0 >= 2 }

  (start, end) = bands.bins(band)
  (start + ((@below(band) + 1) >> 1), end + (@above(band) >> 1))
}
