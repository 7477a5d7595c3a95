// A recording that has been checked, and the parts of it that a player reads.
//
// Which frame an index stands for depends on the player's course, since a loop's seam takes the
// place of some. With no course, it's always the recording's own.

import crc
import ./clues
import ./container { Damaged, Header }
import ./course { Course }
import ./frame { Frame }
import ./loops { Loop }
import ./tones

pub type Recording { pub readonly bytes: List<u8>, pub readonly header: Header }
  claim @header.fits_in(@bytes.size)

pub fn Recording.new(take bytes: List<u8>) -> Recording fails Damaged {
  header = container.check(bytes)
  Recording { bytes, header }
}

// Whether a course is round this recording's loop, if there is one.
pub spec fn Recording.can_follow(self, course: Course?) -> Bool {
  if course is some(looping) { @header.loop == looping.region }
}

pub spec fn Recording.is_silent_at(self, position: Int) -> Bool {
  container.is_silent_at(@bytes, @header.allowance, position)
}

pub spec fn Recording.has_silent_frame(self, index: Int) -> Bool {
  container.has_silent_frame(@bytes, @header.allowance, index)
}

// Returns the first frame that's heard on a course's present lap, and the one after the last.
pub fn Recording.frames_heard(self, course: Course?) -> (Size, Size) {
  course?.frames_heard(@header.frame_count()) else (0, @header.frame_count())
}

// Returns a frame as it's to be played, after any patch and on the grid that its footer gives.
pub inline fn Recording.read_frame(self, course: Course?, index: Size) -> Frame {
  proved require @can_follow(course)
  require index < @frames_heard(course).1

  var found = frame.read(@frame_bytes(course, index), @header.allowance)
  if course is some(looping) and looping.patch_for(index, @header.allowance) is some(patch) {
    start = @header.patch_offset(looping.region, patch)
    found.apply_patch(@bytes[start..][..frame.patch_size(@header.allowance)], @header.allowance)
  }

  clues.coarsen(edit found.clues, found.footer.cut, @header.allowance)
  found
}

pub fn Recording.frame_bytes(self, course: Course?, index: Size) -> [u8] {
  proved require @can_follow(course)
  require index < @frames_heard(course).1
  claim if course is none {
    result == @bytes[18 + index * (@header.allowance / 8)..][..@header.allowance / 8]
  }

  claim if course is none and @has_silent_frame(index) { frame.holds_silence(result) }

  if course is some(looping) and looping.is_in_seam(index) {
    start = @header.seam_offset_of(looping.region, index)
    return @bytes[start..][..frame.byte_size(@header.allowance)]
  }

  @own_frame(index)
}

// Returns the tones that the encoder found at a loop's join.
pub fn Recording.saved_tones(self, region: Loop) -> [u8] {
  proved require @header.loop == region

  @bytes[@header.tones_offset(region)..][..tones.saved_size]
}

// The seed comes from the sound, so that two recordings played together don't share their hiss. The
// checksum won't do, since a loop changes it.
pub fn Recording.dither_seed(self) -> u32 {
  crc.crc32c(u32.wrap(@header.length), @own_frame(@header.frame_count() / 2))
}

fn Recording.own_frame(self, index: Size) -> [u8] {
  require index < @header.frame_count()

  @bytes[@header.offset_of(index)..@header.offset_of(index + 1)]
}
