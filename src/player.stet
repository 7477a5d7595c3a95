// Plays a recording in stereo.

import ./container { Damaged, Header, SampleRate }
import ./course { Course, Rounds }
import ./dither { Dither }
import ./frame
import ./loops { Loop }
import ./mdct { frame_size }
import ./recording { Recording }
import ./renderer { Renderer, Stereo }
import ./splice
import ./stereo { Head }
import ./tone_finder { ToneFinder }

// The terms that the claims use, such as `has_moved`, are defined here with the lemmas.
part proofs/player

pub type NoLoop {}

NoLoop is Shown {
  fn text(self) -> Text { "the recording was encoded without a loop" }
}

// Lengths and positions count pairs of samples, one for each ear.
pub type Player {
  recording: Recording,
  pub readonly position: Size = 0,
  course: Course? = none,  // None if it plays straight through.
  next_frame: Size = 0,
  tone_finder: ToneFinder = ToneFinder(),
  renderer: Renderer = Renderer(),
  rendered: Stereo = [0.0; 2 * frame_size],  // What the frame before next_frame gave.
  dither: Dither,  // It counts every pair that's played, and so runs on when a loop goes round.
} where position <= recording.header.length
  claim if @course is some(course) {
    @loop() == course.region
      and course.allows(@position)
      and if course.lap is :rejoined { @next_frame >= course.region.first_rejoined_frame() }
  }
  claim if @course is none { @next_frame <= @position / frame_size + 2 }
  claim if @course is none and @recording.has_silent_frame(@next_frame - 1) { @renderer.was_silent }
  claim if @course is none and @next_frame == @position / frame_size + 2 {
    if @recording.is_silent_at(@position) {
      every sample in @rendered { sample == 0.0 }
    }
  }

// Checks a recording, and keeps it to play from.
pub fn Player.open(take recording: List<u8>) -> Player fails Damaged {
  claim never panics
  claim if succeeds {
    result.position == 0
      and is_straight(result)
      and container.is_recording(old recording, result.recording.header)
  }

  claim every wanted: Header {
    if container.is_recording(old recording, wanted) {
      succeeds and is_playing(result, old recording, wanted)
    }
  }

  checked = Recording(recording)
  dither = Dither(checked.dither_seed())
  Player { recording: checked, dither }
}

// Opens a recording to play its intro once, and then its loop forever.
pub fn Player.open_looping(take recording: List<u8>) -> Player fails Damaged | NoLoop {
  claim never panics
  claim if succeeds {
    result.position == 0
      and is_looping(result)
      and container.is_recording(old recording, result.recording.header)
  }

  claim every wanted: Header {
    if container.is_recording(old recording, wanted) {
      if wanted.loop is none {
        fails
      } else {
        succeeds and is_playing(result, old recording, wanted)
      }
    }
  }

  var player = Player.open(recording)
  region = player.loop() else fail NoLoop {}
  player.course = Course { region }
  player
}

pub fn Player.length(self) -> Size { @recording.header.length }
pub fn Player.sample_rate(self) -> SampleRate { @recording.header.sample_rate }
pub fn Player.loop(self) -> Loop? { @recording.header.loop }

// Fills `out` with the next samples, left and right in turn, and returns how many pairs it played.
// If the recording ends first, the rest of `out` is zeros. While it loops, it never ends.
//
// A new angle fades in over the next whole frame of 1,024 pairs.
pub fn Player.play(edit self, head: Head, edit out: [F32]) -> Size {
  require out.size % 2 == 0

  // Nothing here depends on the head.
  claim result == min(out.size / 2, (old self).pairs_left() else out.size / 2)
  claim has_moved(old self, self, result)
  claim @recording == old @recording
  claim if is_straight(old self) { is_straight(self) }

  claim every i in 2 * result..out.size { out[i] == 0.0 }
  claim every i in 0..out.size {
    if is_straight(old self) and @recording.is_silent_at(old @position + i / 2) { out[i] == 0.0 }
  }

  claim never allocates
  claim never frees
  claim never panics
  claim terminates

  count = min(out.size / 2, @pairs_left() else out.size / 2)
  var done: Size = 0
  while done < count {
    invariant @recording == old @recording and done <= count
    invariant has_moved(old self, self, done)
    invariant if is_straight(old self) { is_straight(self) }
    invariant every i in 0..2 * done {
      if is_straight(old self) and @recording.is_silent_at(old @position + i / 2) { out[i] == 0.0 }
    }

    if @position == @next_stop() { @rejoin(head) } else { @render_through(@cursor(), head) }

    start = @cursor() % frame_size
    piece = min(min(frame_size - start, count - done), @next_stop() - @position)
    out[2 * done..2 * (done + piece)].copy_from(@rendered[2 * start..2 * (start + piece)])
    prove if is_looping(self) and @loop() is some(region) {
      position_after(region, old @position + done + piece)
        == if @position + piece == region.end { region.start } else { @position + piece }
    } by {
      if @loop() is some(region) { plays_on(region, old @position + done, piece) }
    }

    done += piece
    @position += piece
    if edit @course is some(course)
        and course.rounds is not :no_more
        and @position == course.region.end {
      @position = course.region.start
      course.go_round()
    }
  }

  @dither.skip(count)
  out[2 * count..].fill(0.0)
  count
}

// As `play`, but in dithered 16-bit samples, where full scale is 32,768. A sample that's too loud
// stops at -32,768 or 32,767, and silence is still exact zeros.
pub fn Player.play_i16(edit self, head: Head, edit out: [i16]) -> Size {
  require out.size % 2 == 0
  claim result == min(out.size / 2, (old self).pairs_left() else out.size / 2)
  claim has_moved(old self, self, result)
  claim @recording == old @recording
  claim if is_straight(old self) { is_straight(self) }

  claim every i in 2 * result..out.size { out[i] == 0 }
  claim every i in 0..out.size {
    if is_straight(old self) and @recording.is_silent_at(old @position + i / 2) { out[i] == 0 }
  }

  claim never allocates
  claim never frees
  claim never panics
  claim terminates

  count = min(out.size / 2, @pairs_left() else out.size / 2)
  var floats = [F32(0); 2 * 256], done: Size = 0
  while done < count {
    invariant has_moved(old self, self, done)
    invariant if is_straight(old self) { is_straight(self) }
    invariant every i in 0..2 * done {
      if is_straight(old self) and @recording.is_silent_at(old @position + i / 2) { out[i] == 0 }
    }

    (piece, dither) = (min(floats.size / 2, count - done), @dither)
    proof if @loop() is some(region) { adds_up(region, old @position + done, piece) }
    _ = @play(head, edit floats[..2 * piece])
    dither.convert(floats[..2 * piece], edit out[2 * done..2 * (done + piece)])
    done += piece
  }

  out[2 * count..].fill(0)
  count
}

// Moves to any position up to the length. Landing at or after a loop's end stops the looping.
pub fn Player.seek(edit self, position: Size) {
  require position <= @length()
  claim @position == position and @length() == old @length()
  claim @recording == old @recording
  claim if is_looping(old self) and @loop() is some(region) and position < region.end {
    is_looping(self)
  } else {
    is_straight(self)
  }

  claim never allocates
  claim never panics

  @tone_finder = ToneFinder()
  @dither.seek(position)
  @restart(position, @course?.after_seek(position))
}

// Lets a looping player play on through the loop's end, without the fade, and finish with the tail.
// If it's in the fade, or within 4,096 pairs of it, it first goes round once more.
pub fn Player.release(edit self) {
  claim @position == old @position and @recording == old @recording
  claim if is_looping(old self) {
    @loop() is some(region)
      and @pairs_left() is some(left)
      and left
        == @length()
          - @position
          + if @position >= region.end - region.fade - 4_096 {
            region.end - region.start
          } else {
            0
          }
  } else {
    identical(self, old self)
  }

  claim never allocates
  claim never panics

  if edit @course is some(course) and course.rounds is :forever {
    course.release(@position)

    // The frames that were read ahead may no longer be the ones that come next.
    @tone_finder = ToneFinder()
  }
}

// Forgets all that has been rendered, and carries on from a position.
fn Player.restart(edit self, position: Size, course: Course?) {
  proved require position <= @length()
  proved require if course is some(next) { @loop() == next.region and next.allows(position) }

  @position = position
  @course = course
  @renderer = Renderer()

  // Starting a frame early gives the wash time to build up.
  @next_frame = max((course?.cursor(position) else position) / frame_size - 1, 0)
}

// Returns none while it loops.
fn Player.pairs_left(self) -> Int? {
  claim match rounds_left(self) {
    :forever => result is none
    :once => @loop() is some(region)
      and result is some(left)
      and left == @length() - @position + region.end - region.start
    :no_more => result is some(left) and left == @length() - @position
  }

  if @course is some(course) {
    course.pairs_left(@position, @length())
  } else {
    @length() - @position
  }
}

fn Player.cursor(self) -> Int { @course?.cursor(@position) else @position }
fn Player.next_stop(self) -> Int { @course?.next_stop() else @length() }

// Renders the block that holds a cursor. Block n comes from frames n and n + 1.
inline fn Player.render_through(edit self, cursor: Int, head: Head) {
  while @next_frame < cursor / frame_size + 2 { @render_next(head) }
}

// Splices the seam onto the recording's own frames. As a `simd fn` it isn't inlined, so its
// buffers take no stack from a player that doesn't loop.
simd fn Player.rejoin(edit self, head: Head) {
  proved require @is_at_splice()
  claim @recording == old @recording and @position == old @position
  claim @course is some(course)
    and old @course is some(before)
    and course == Course { ..before, lap: :rejoined }

  earlier = @look_ahead(head)
  @restart(@position, @course)
  to_mirror = @look_ahead(head)

  @tone_finder = ToneFinder()
  @restart(@position, @course.map(course => Course { ..course, lap: :rejoined }))
  @render_through(@position, head)
  splice.blend(earlier, to_mirror, edit @rendered)
}

// Returns the next 1,024 pairs. That leaves the player a frame ahead, so it then has to restart.
fn Player.look_ahead(edit self, head: Head) -> Stereo {
  proved require @is_at_splice()
  claim @recording == old @recording and @position == old @position and @course == old @course

  @render_through(@cursor(), head)
  var ahead = @rendered
  start = 2 * (@cursor() % frame_size)
  ahead.copy_items(start, 0, ahead.size - start)

  @render_through(@cursor() + frame_size, head)
  ahead[ahead.size - start..].copy_from(@rendered[..start])
  ahead
}

fn Player.render_next(edit self, head: Head) {
  proved require @next_frame < @cursor() / frame_size + if @is_at_splice() { 3 } else { 2 }
  proved require @position < @length()
  claim @recording == old @recording and @position == old @position and @course == old @course
  claim @next_frame == old @next_frame + 1

  // Precisions aren't stored, so they're only right if the allowance is exactly the encoder's.
  claim before frame.read(bytes, allowance) {
    allowance == old @recording.header.allowance
      and bytes == (old @recording).frame_bytes(old @course, old @next_frame)
  }

  @tone_finder.move_to(@next_frame, @recording, @course)
  next = @recording.read_frame(@course, @next_frame)
  @renderer.render(
    next,
    @next_frame,
    @tone_finder.steadiness,
    stereo.left_ear(head),
    edit @rendered,
  )
  @next_frame += 1
}
