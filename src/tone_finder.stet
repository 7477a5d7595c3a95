// Reads ahead of a player, to tell which of a frame's bins hold a steady tone.

import ./course { Course }
import ./frame
import ./recording { Recording }
import ./tones { Signs, Steadiness }

// It counts on being asked about frames in order, so a player that jumps has to start a new one.
pub type ToneFinder {
  signs: Signs = Signs(),
  signs_end: Size = 0,  // The frame after the last one in signs.
  pub readonly steadiness: Steadiness = tones.no_tones,
}

pub fn ToneFinder.new() -> ToneFinder { ToneFinder {} }

// Works out a frame's steadiness, which is the same wherever the player started from.
pub fn ToneFinder.move_to(edit self, index: Size, recording: Recording, course: Course?) {
  proved require recording.can_follow(course)

  (first, last) = recording.frames_heard(course)
  (start, end) = tones.frames_to_judge(index - first, last - first)
  if first + end != @signs_end {
    for unread in max(first + start, @signs_end)..first + end {
      bytes = recording.frame_bytes(course, unread)
      @signs.push(frame.read_pulses(bytes, recording.header.allowance))
    }

    @signs_end = first + end
    @steadiness = @signs.steadiness()
  }

  if course is some(looping) and looping.is_near_join(index) {
    tones.add_saved(recording.saved_tones(looping.region), edit @steadiness)
  }
}
