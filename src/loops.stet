// The part of a recording that repeats. Positions and lengths count samples of one channel.

import ./clues { Allowance }
import ./frame
import ./mdct { frame_size }
import ./tones

// The least that a loop repeats, apart from its fade.
pub const min_length = 44_100

// What's before the start is an intro, and what's from the end on is a tail. On a pass that goes
// round, the `fade` samples before the end fade out while those before the start fade in.
pub data Loop { start: Size, end: Size, fade: Size }
  where fade <= start and end - start >= fade + min_length

pub fn Loop.length(self) -> Size { @end - @start }

// A recording's own frames lead on into its tail, so a loop has more of them, called its seam. They
// hold the fade, and then carry on past the end with the samples from the start. Each is numbered
// as the frame that it stands in for.
internal fn Loop.seam_start(self) -> Size { (@end - @fade) / frame_size }
internal fn Loop.seam_end(self) -> Size { (@splice_position() + @length()) / frame_size + 3 }

// The first of the recording's own frames that holds nothing of the intro.
internal fn Loop.first_rejoined_frame(self) -> Size { @start.ceil_div(frame_size) + 1 }

// Where a player that has gone round leaves the seam, over the next 1,024 samples. It starts on the
// recording's own frames one frame early, as a seek does.
internal fn Loop.splice_position(self) -> Size { (@first_rejoined_frame() + 1) * frame_size }

// Returns how many frames have a patch, from the first rejoined one on. It's as many as the
// shortest loop has before its seam, if they fit in the 20 frames that a loop may add. Of those,
// the seam's frames take up to 6, and its tones and the loop's own numbers take 152 bytes.
pub fn patch_count(allowance: Allowance) -> Size {
  min((14 * frame.byte_size(allowance) - 152) / frame.patch_size(allowance), 41)
}

// Tones are judged over this many frames on each side of the join.
pub const tone_reach = tones.span / 2

// The loop that a caller asks for. With no end, it ends with the recording.
pub data LoopOptions { start: Int = 0, end: Int? = none, fade: Int = 0 }

pub type BadLoop = negative | fade_exceeds_start | end_exceeds_length | too_short

BadLoop is Shown {
  fn text(self) -> Text {
    match self {
      :negative => "the loop's start, end or fade is negative"
      :fade_exceeds_start => "the loop's fade is longer than the intro before its start"
      :end_exceeds_length => "the loop ends after the recording does"
      :too_short => "the loop's end isn't at least its fade and 44,100 samples after its start"
    }
  }
}

// Whether a recording of some length can have this loop.
pub spec fn LoopOptions.fits(self, length: Int) -> Bool {
  end = @end else length
  0 <= @fade <= @start and end <= length and end - @start >= @fade + 44_100
}

// Whether this is the loop that was asked for, in a recording of some length.
pub spec fn LoopOptions.asks_for(self, found: Loop, length: Int) -> Bool {
  found.start == @start and found.end == (@end else length) and found.fade == @fade
}

internal fn LoopOptions.for_length(self, length: Size) -> Loop fails BadLoop {
  claim succeeds == @fits(length)
  claim if succeeds { @asks_for(result, length) }

  end = @end else length
  if @start < 0 or end < 0 or @fade < 0 { fail :negative }
  if @fade > @start { fail :fade_exceeds_start }
  if end > length { fail :end_exceeds_length }
  if end < @start or end - @start - @fade < min_length { fail :too_short }
  Loop { start: @start, end, fade: @fade }
}
