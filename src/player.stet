// Plays a recording in stereo.

import ./clues { Allowance }
import ./container { Damaged, Header, SampleRate, has_silent_frame }
import ./course { Course }
import ./frame
import ./loops { Loop }
import ./mdct { frame_size }
import ./renderer { Renderer, Stereo }
import ./splice
import ./stereo { Head }
import ./tones { Signs, Steadiness }

pub type NoLoop {}

NoLoop is Shown {
  fn text(self) -> Text { "the recording was encoded without a loop" }
}

// Lengths and positions count pairs of samples, one for each ear.
pub type Player {
  bytes: List<u8>,
  header: Header,
  pub readonly position: Size = 0,
  course: Course? = none,  // None if it plays straight through.
  next_frame: Size = 0,
  signs: Signs = Signs(),
  signs_end: Size = 0,  // The frame after the last one in signs.
  steadiness: Steadiness = tones.no_tones,
  renderer: Renderer = Renderer(),
  rendered: Stereo = [0.0; 2 * frame_size],  // What the frame before next_frame gave.
} where position <= header.length
  claim @header.offset_of(@header.frame_count()) <= @bytes.size
  claim @next_frame <= @position / frame_size + 2
  claim if has_silent_frame(@bytes, @header.allowance, @next_frame - 1) { @renderer.was_silent }
  claim if @next_frame == @position / frame_size + 2 {
    if is_silent_at(@bytes, @header.allowance, @position) {
      every sample in @rendered { sample == 0.0 }
    }
  }

// Whether both of the frames that make up a position's samples are silent.
pub spec fn is_silent_at(recording: [u8], allowance: Allowance, position: Int) -> Bool {
  has_silent_frame(recording, allowance, position / frame_size)
    and has_silent_frame(recording, allowance, position / frame_size + 1)
}

// Whether a player was opened from this recording.
pub spec fn is_playing(player: Player, recording: [u8], header: Header) -> Bool {
  player.bytes == recording and player.header == header
}

// Checks a recording, and keeps it to play from.
pub fn Player.open(take recording: List<u8>) -> Player fails Damaged {
  claim never panics
  claim if succeeds {
    result.position == 0 and container.is_recording(old recording, result.header)
  }

  claim every wanted: Header {
    if container.is_recording(old recording, wanted) {
      succeeds and is_playing(result, old recording, wanted)
    }
  }

  header = container.check(recording)
  Player { bytes: recording, header }
}

// Opens a recording to play its intro once, and then its loop forever.
pub fn Player.open_looping(take recording: List<u8>) -> Player fails Damaged | NoLoop {
  header = container.check(recording)
  region = header.loop else fail NoLoop {}
  Player { bytes: recording, header, course: Course { region } }
}

pub fn Player.length(self) -> Size { @header.length }
pub fn Player.sample_rate(self) -> SampleRate { @header.sample_rate }
pub fn Player.loop(self) -> Loop? { @header.loop }

// Fills `out` with the next samples, left and right in turn, and returns how many pairs it played.
// If the recording ends first, the rest of `out` is zeros.
//
// A new angle fades in over the next whole frame of 1,024 pairs.
pub fn Player.play(edit self, head: Head, edit out: [F32]) -> Size {
  require out.size % 2 == 0

  // Nothing here depends on the head.
  claim result == min(out.size / 2, old @length() - old @position)
  claim @position == old @position + result and @length() == old @length()
  claim is_playing(self, old @bytes, old @header)

  claim every i in 0..out.size {
    if i / 2 >= result or is_silent_at(@bytes, @header.allowance, old @position + i / 2) {
      out[i] == 0.0
    }
  }

  claim never allocates
  claim never frees
  claim never panics
  claim terminates

  count = min(out.size / 2, @pairs_left() else out.size / 2)
  var done: Size = 0
  while done < count {
    invariant is_playing(self, old @bytes, old @header)
      and @position == old @position + done
      and done <= count
    invariant every i in 0..2 * done {
      if is_silent_at(@bytes, @header.allowance, old @position + i / 2) { out[i] == 0.0 }
    }

    if @position == @next_stop() { @rejoin(head) } else { @catch_up(head) }

    start = @cursor() % frame_size
    piece = min(min(frame_size - start, count - done), @next_stop() - @position)
    out[2 * done..2 * (done + piece)].copy_from(@rendered[2 * start..2 * (start + piece)])
    done += piece
    @position += piece
    if edit @course is some(course) and course.takes_seam() and @position == course.region.end {
      @position = course.region.start
      course.go_round()
    }
  }

  out[2 * count..].fill(0.0)
  count
}

// Moves to any position up to the length. Landing at or after a loop's end stops the looping.
pub fn Player.seek(edit self, position: Size) {
  require position <= @length()
  claim @position == position and @length() == old @length()
  claim is_playing(self, old @bytes, old @header)
  claim never allocates
  claim never panics

  @position = position
  @course = @course?.after_seek(position)
  @forget_tones()
  @restart()
}

// Lets a looping player play on through the loop's end, without the fade, and finish with the tail.
// If it's in the fade, or within 4,096 pairs of it, it first goes round once more.
pub fn Player.release(edit self) {
  if edit @course is some(course) and course.rounds is :forever {
    course.release(@position)

    // The frames that were read ahead may no longer be the ones that come next.
    @forget_tones()
  }
}

// Forgets all that has been rendered.
fn Player.restart(edit self) {
  @renderer = Renderer()

  // Starting a frame early gives the wash time to build up.
  @next_frame = max(@cursor() / frame_size - 1, 0)
}

fn Player.forget_tones(edit self) {
  @signs = Signs()
  @signs_end = 0
}

// Returns none while it loops.
fn Player.pairs_left(self) -> Int? {
  if @course is some(course) {
    course.pairs_left(@position, @length())
  } else {
    @length() - @position
  }
}

fn Player.cursor(self) -> Int { @course?.cursor(@position) else @position }
fn Player.next_stop(self) -> Int { @course?.next_stop() else @length() }

// The samples that start at n * frame_size come from frames n and n + 1.
fn Player.catch_up(edit self, head: Head) {
  while @next_frame < @cursor() / frame_size + 2 { @render_next(head) }
}

// Splices the seam onto the recording's own frames.
fn Player.rejoin(edit self, head: Head) {
  earlier = @look_ahead(head)
  @restart()
  to_mirror = @look_ahead(head)

  if edit @course is some(course) { course.lap = :rejoined }
  @forget_tones()
  @restart()
  @catch_up(head)
  splice.blend(earlier, to_mirror, edit @rendered)
}

// Returns the next 1,024 pairs. That leaves the player a frame ahead, so it then has to restart.
fn Player.look_ahead(edit self, head: Head) -> Stereo {
  @catch_up(head)
  var ahead = @rendered
  start = 2 * (@cursor() % frame_size)
  ahead.copy_items(start, 0, ahead.size - start)

  @render_next(head)
  ahead[ahead.size - start..].copy_from(@rendered[..start])
  ahead
}

fn Player.render_next(edit self, head: Head) {
  proved require @next_frame <= @cursor() / frame_size + 2
  claim is_playing(self, old @bytes, old @header) and @position == old @position
  claim @next_frame == old @next_frame + 1

  // Precisions aren't stored, so they're only right if the allowance is exactly the encoder's.
  claim before frame.read(bytes, allowance) {
    allowance == old @header.allowance and bytes == (old self).frame_bytes(old @next_frame)
  }

  @find_tones()
  var next = frame.read(@frame_bytes(@next_frame), @header.allowance)
  if @course is some(course) and course.patch_for(@next_frame, @header.allowance) is some(patch) {
    start = @header.patch_offset(course.region, patch)
    next.apply_patch(@bytes[start..][..frame.patch_size(@header.allowance)], @header.allowance)
  }

  @renderer.render(next, @next_frame, @steadiness, stereo.left_ear(head), edit @rendered)
  @next_frame += 1
}

// Works out the next frame's steadiness, which is the same wherever the player started from.
fn Player.find_tones(edit self) {
  (first, last) = @course?.frames_heard(@header.frame_count()) else (0, @header.frame_count())
  (start, end) = tones.frames_to_judge(@next_frame - first, last - first)
  @judge(first + start, first + end)

  if @course is some(course) and course.is_near_join(@next_frame) {
    saved = @bytes[@header.tones_offset(course.region)..][..tones.saved_size]
    tones.add_saved(saved, edit @steadiness)
  }
}

fn Player.judge(edit self, start: Size, end: Size) {
  if end == @signs_end { return }

  for index in max(start, @signs_end)..end {
    counts = frame.read_pulses(@frame_bytes(index), @header.allowance)
    @signs.push(counts)
  }

  @signs_end = end
  @steadiness = @signs.steadiness()
}

fn Player.frame_bytes(self, index: Size) -> [u8] {
  claim result == @bytes[18 + index * (@header.allowance / 8)..][..@header.allowance / 8]
  claim if has_silent_frame(@bytes, @header.allowance, index) { frame.holds_silence(result) }

  if @course is some(course) and course.is_in_seam(index) {
    return @bytes[@header.seam_offset_of(course.region, index)..][..frame.byte_size(
      @header.allowance
    )]
  }

  @bytes[@header.offset_of(index)..@header.offset_of(index + 1)]
}
