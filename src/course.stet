// Where a player is going in a recording that has a loop.
//
// A loop needn't be a whole number of frames. So a player that goes round carries on through the
// seam for a few frames past the end, and there it's spliced back onto the recording's own frames.

import ./clues { Allowance }
import ./loops { Loop, tone_reach }
import ./mdct { frame_size }

// A lap is :direct until the player goes round. It's :joining until the splice, and then :rejoined.
pub type Lap = direct | joining | rejoined

// How many more times the player will go round.
pub type Rounds = forever | once | no_more

pub data Course { region: Loop, rounds: Rounds = :forever, lap: Lap = :direct }

// A release this close to the fade is too late, since the seam may already have been rendered.
const release_notice = 4_096

// Whether a player on this course can be at a position.
pub spec fn Course.allows(self, position: Int) -> Bool {
  (if @rounds is not :no_more { position < @region.end }) and match @lap {
    :direct => true
    :joining => @region.start <= position <= @region.splice_position() and @rounds is not :once
    :rejoined => position >= @region.splice_position()
  }
}

// Returns how many pairs are left to play in a recording of some length, if there's a limit.
pub fn Course.pairs_left(self, position: Size, length: Size) -> Int? {
  match @rounds {
    :forever => none
    :once => length - position + @region.length()
    :no_more => length - position
  }
}

// Whether the frames that are being played lead into the seam, and not into the tail.
pub fn Course.takes_seam(self) -> Bool { @rounds is not :no_more or @lap is :joining }

pub fn Course.go_round(edit self) {
  @lap = :joining
  if @rounds is :once { @rounds = :no_more }
}

pub fn Course.release(edit self, position: Size) {
  if @rounds is :forever {
    @rounds = if position >= @region.end - @region.fade - release_notice { :once } else { :no_more }
  }
}

// Returns the course after a seek, or none if the player plays straight on from there.
pub fn Course.after_seek(self, position: Size) -> Course? {
  if @rounds is :forever and position < @region.end { Course { region: @region } } else { none }
}

// Returns a position as the frames that are being played count it.
pub fn Course.cursor(self, position: Size) -> Int {
  if @lap is :joining { position + @region.length() } else { position }
}

// Returns the position at which the player next has to go round, or to splice.
pub fn Course.next_stop(self) -> Size? {
  if not @takes_seam() { return none }
  if @lap is :joining { @region.splice_position() } else { @region.end }
}

pub fn Course.is_in_seam(self, index: Size) -> Bool {
  @takes_seam() and index >= @region.seam_start()
}

// Returns which of the seam's patches a frame is played with, if any.
pub fn Course.patch_for(self, index: Size, allowance: Allowance) -> Size? {
  patch = index - @region.first_rejoined_frame()
  if @lap is :rejoined and 0 <= patch < loops.patch_count(allowance) { patch } else { none }
}

// Returns the first frame by which this lap's tones are judged, and the one after the last. That
// leaves out an intro or a tail that isn't heard next to them.
pub fn Course.frames_heard(self, frame_count: Size) -> (Size, Size) {
  first = if @lap is :rejoined { @region.first_rejoined_frame() } else { 0 }
  (first, if @takes_seam() { @region.seam_end() } else { frame_count })
}

// Whether a frame is one of those that the seam's tones were judged by.
pub fn Course.is_near_join(self, index: Size) -> Bool {
  (@takes_seam() and index >= @region.end / frame_size - tone_reach)
    or (@lap is :rejoined and index < @region.start / frame_size + tone_reach)
}
