part of player

// Whether a player was opened from this recording.
pub spec fn is_playing(player: Player, recording: [u8], header: Header) -> Bool {
  player.recording.bytes == recording and player.recording.header == header
}

// Whether a player plays only the recording's own frames, as one that wasn't opened to loop does.
pub spec fn is_straight(player: Player) -> Bool { player.course is none }

pub spec fn is_looping(player: Player) -> Bool { player.pairs_left() is none }

// Where a looping player is, once it has played this far from the recording's beginning.
pub spec fn position_after(region: Loop, played: Int) -> Int {
  if played < region.end {
    played
  } else {
    region.start + (played - region.end) % (region.end - region.start)
  }
}

// How many more times a player will go round.
pub spec fn rounds_left(player: Player) -> Rounds { player.course?.rounds else :no_more }

// Whether a player is this many pairs on from where it was, with as many rounds left as that
// leaves.
spec fn has_moved(before: Player, after: Player, pairs: Int) -> Bool {
  reached = before.position + pairs
  if before.course is some(course)
      and course.rounds is not :no_more
      and reached >= course.region.end {
    if course.rounds is :once {
      after.position == reached - course.region.length() and rounds_left(after) is :no_more
    } else {
      after.position == position_after(course.region, reached) and rounds_left(after) is :forever
    }
  } else {
    after.position == reached and rounds_left(after) == rounds_left(before)
  }
}

spec fn Player.is_at_splice(self) -> Bool {
  @course is some(course)
    and course.lap is :joining
    and @position == course.region.splice_position()
}

// Playing up to the end moves the position by as much, and reaching the end goes round.
proof fn plays_on(region: Loop, played: Int, more: Int) {
  spec reached = position_after(region, played) + more

  claim if played >= 0 and more >= 0 and reached <= region.end {
    position_after(region, played + more)
      == if reached == region.end { region.start } else { reached }
  }
}

// Playing in two pieces ends where playing in one does.
proof fn adds_up(region: Loop, played: Int, more: Int) {
  claim if played >= 0 and more >= 0 {
    position_after(region, position_after(region, played) + more)
      == position_after(region, played + more)
  }
}
