// The steps from a block of samples to all that a frame is written from.
//
// A recording's own frames and a loop's patches are both drafted here. If their steps differed, a
// sound would move at the loop's join.

import ./analysis { Analyzer }
import ./clues { Allowance, Placements }
import ./footer { Footer }
import ./frame { Frame }
import ./holder { Holder }
import ./mdct { Block, frame_size }
import ./pulses { Spectrum }

pub data Draft { pressure: Spectrum, placements: Placements, ending: Footer }

pub type Drafter {
  analyzer: Analyzer = Analyzer(),
  holder: Holder = Holder(),
  pub readonly earlier: Block = mdct.silent_block,  // The last block that it was given.
}

pub fn Drafter.new() -> Drafter { Drafter {} }

// Takes the next block, and drafts the frame that covers it and the one before.
pub inline fn Drafter.draft(edit self, block: Block, allowance: Allowance) -> Draft {
  claim if mdct.is_silent(block) { mdct.is_silent(@earlier) }
  claim if mdct.is_silent(old @earlier) and mdct.is_silent(block) {
    every value in result.pressure { value == 0.0 }
  }

  var spectra = mdct.silent_block, pressure = pulses.silent_spectrum
  mdct.forward(@earlier, block, edit spectra)
  @earlier = block

  for bin in 0..frame_size { pressure[bin] = spectra[bin][0] }
  placements = @holder.hold(@analyzer.estimate(spectra), pressure, allowance)
  Draft { pressure, placements, ending: Footer { cut: @holder.cut(), borders: @analyzer.borders } }
}

// Carries on from a frame that another drafter made. Where a choice is close, it then goes the same
// way.
pub fn Drafter.follow(edit self, other: Frame) {
  @analyzer.follow(other.footer.borders)
  @holder.follow(other)
}
