// Where a player is going in a recording that has a loop.
//
// A loop needn't be a whole number of frames. So a player that goes round carries on through the
// seam for a few frames past the end, and there it's spliced back onto the recording's own frames.

import ./loops { Loop }

// A lap is :direct until the player goes round. It's then :joining until the splice.
pub type Lap = direct | joining

pub data Course { region: Loop, lap: Lap = :direct }

// Returns a position as the frames that are being played count it.
pub fn Course.cursor(self, position: Size) -> Int {
  if @lap is :joining { position + @region.length() } else { position }
}

// Returns the position at which the player next has to go round, or to splice.
pub fn Course.next_stop(self) -> Int {
  if @lap is :joining { @region.splice_position() } else { @region.end }
}

// Returns where in the seam a frame is, if it's played from there.
pub fn Course.place_in_seam(self, index: Size) -> Size? {
  if index < @region.seam_start() { none } else { index - @region.seam_start() }
}
