// A whole recording, in which each number is little-endian:
//
//   4 bytes  "DIR1", where the 1 is the format's version, or "DIR2" if it has a loop
//   2 bytes  each frame's allowance, in bits
//   4 bytes  the sample rate
//   8 bytes  the length, in samples of one channel
//   frames   one for each 1,024 samples or part of that, and one more, since frames overlap
//   a loop   only in version 2
//   4 bytes  the CRC-32C of all that came before
//
// A loop is its start, end and fade, in 8 bytes each, and then its seam (src/seam.stet).

import crc
import ./clues { Allowance }
import ./frame
import ./loops { Loop, LoopOptions }
import ./mdct { frame_size }
import ./tones

const magic = "DIR1"
const loop_magic = "DIR2"
const checksum_size = 4
const loop_size = 24
pub const header_size = 18

// Samples of one channel in a second.
pub type SampleRate = Int where 1 <= it <= 0xffff_ffff

pub data Header { allowance: Allowance, sample_rate: SampleRate, length: Size, loop: Loop? = none }

pub type Damaged = not_a_recording | bad_header | wrong_size | bad_checksum

Damaged is Shown {
  fn text(self) -> Text {
    match self {
      :not_a_recording => "this isn't a dirac recording, or is in a later format"
      :bad_header => "the recording's allowance, sample rate, length or loop is impossible"
      :wrong_size => "the recording is cut short, or has extra bytes at its end"
      :bad_checksum => "the recording doesn't match its checksum"
    }
  }
}

pub fn Header.frame_count(self) -> Size { @length.ceil_div(frame_size) + 1 }

// Returns where a frame starts.
pub fn Header.offset_of(self, index: Size) -> Int {
  require index <= @frame_count()

  header_size + index * frame.byte_size(@allowance)
}

// Returns where one of a seam's frames starts.
pub fn Header.seam_offset_of(self, region: Loop, index: Size) -> Int {
  require region.seam_start() <= index <= region.seam_end()

  @offset_of(@frame_count())
    + loop_size
    + (index - region.seam_start()) * frame.byte_size(@allowance)
}

pub fn Header.tones_offset(self, region: Loop) -> Int { @seam_offset_of(region, region.seam_end()) }

// Returns where one of a seam's patches starts.
pub fn Header.patch_offset(self, region: Loop, patch: Size) -> Int {
  require patch <= loops.patch_count(@allowance)

  @tones_offset(region) + tones.saved_size + patch * frame.patch_size(@allowance)
}

// Whether all that a player reads is within a recording of this size.
pub spec fn Header.fits_in(self, size: Int) -> Bool {
  @offset_of(@frame_count()) <= size
    and if @loop is some(region) {
      region.end <= @length and @patch_offset(region, loops.patch_count(@allowance)) <= size
    }
}

// Whether the bytes are laid out as above, with this header.
pub spec fn is_recording(bytes: [u8], header: Header) -> Bool {
  frames_end = 18 + ((header.length + 1_023) / 1_024 + 1) * (header.allowance / 8)
  end = frames_end
    + if header.loop is some(region) { 24 + seam_size(region, header.allowance) } else { 0 }
  bytes.size == end + 4
    and bytes.starts_with(if header.loop is none { "DIR1" } else { "DIR2" })
    and bytes.load_le16(4) == header.allowance
    and bytes.load_le32(6) == header.sample_rate
    and bytes.load_le64(10) == header.length
    and bytes.load_le32(end) == crc.crc32c_of(0, bytes[..end])
    and if header.loop is some(region) {
      region.end <= header.length and holds_loop(bytes, frames_end, region)
    }
}

spec fn holds_loop(bytes: [u8], at: Int, region: Loop) -> Bool {
  0 <= at <= bytes.size - 24
    and bytes.load_le64(at) == region.start
    and bytes.load_le64(at + 8) == region.end
    and bytes.load_le64(at + 16) == region.fade
}

pub spec fn seam_size(region: Loop, allowance: Allowance) -> Int {
  claim 24 + result <= ((region.fade + 1_023) / 1_024 + 20) * (allowance / 8)

  (region.seam_end() - region.seam_start()) * (allowance / 8)
    + 128
    + loops.patch_count(allowance) * frame.patch_size(allowance)
}

pub spec fn has_silent_frame(bytes: [u8], allowance: Allowance, index: Int) -> Bool {
  opaque

  start = header_size + index * frame.byte_size(allowance)
  end = start + frame.byte_size(allowance)
  index >= 0 and end <= bytes.size and frame.holds_silence(bytes[start..end])
}

// Whether both of the frames that make up a position's samples are silent.
pub spec fn is_silent_at(recording: [u8], allowance: Allowance, position: Int) -> Bool {
  has_silent_frame(recording, allowance, position / frame_size)
    and has_silent_frame(recording, allowance, position / frame_size + 1)
}

// Fills in the space that was left for the header, and adds the checksum.
pub fn seal(header: Header, edit bytes: List<u8>) {
  require bytes.size >= header_size
  claim if header.loop is none and old bytes.size == header.offset_of(header.frame_count()) {
    is_recording(bytes, header)
  }

  claim bytes.size == old bytes.size + checksum_size
  claim bytes[header_size..old bytes.size] == (old bytes)[header_size..]

  bytes[..4].copy_from(magic)
  bytes.store_le16(4, u16(header.allowance))
  bytes.store_le32(6, u32(header.sample_rate))
  bytes.store_le64(10, u64(header.length))
  bytes.put_le32(crc.crc32c(0, bytes))
}

// Gives a loop to a recording that has none.
pub fn add_loop(edit bytes: List<u8>, region: Loop, seam: [u8]) {
  require bytes.size >= header_size + checksum_size
  claim every header: Header {
    if is_recording(old bytes, header)
        and header.loop is none
        and region.end <= header.length
        and seam.size == seam_size(region, header.allowance) {
      is_recording(bytes, Header { ..header, loop: region })
    }
  }

  // The rest of the header, and every frame, is as it was.
  claim bytes.size == old bytes.size + loop_size + seam.size
  claim bytes[4..old bytes.size - checksum_size] == (old bytes)[4..old bytes.size - checksum_size]

  bytes.truncate(bytes.size - checksum_size)
  bytes[..4].copy_from(loop_magic)
  bytes.put_le64(u64(region.start))
  bytes.put_le64(u64(region.end))
  bytes.put_le64(u64(region.fade))
  bytes.extend(seam)
  bytes.put_le32(crc.crc32c(0, bytes))
}

// Checks a whole recording, and returns its header.
pub fn check(bytes: [u8]) -> Header fails Damaged {
  claim if succeeds { result.fits_in(bytes.size) }
  claim if succeeds { is_recording(bytes, result) }
  claim every header: Header {
    if is_recording(bytes, header) { succeeds and result == header }
  }

  has_loop = bytes.starts_with(loop_magic)
  if not (has_loop or bytes.starts_with(magic)) { fail :not_a_recording }
  if bytes.size < header_size { fail :wrong_size }
  allowance = Allowance.of(bytes.load_le16(4)) else fail :bad_header
  sample_rate = SampleRate.of(bytes.load_le32(6)) else fail :bad_header
  length = Size.of(bytes.load_le64(10)) else fail :bad_header

  var found = Header { allowance, sample_rate, length }
  var end = found.offset_of(found.frame_count())
  if has_loop {
    if bytes.size < end + loop_size { fail :wrong_size }
    region = read_loop(bytes[end..end + loop_size], length)
    found.loop = region
    end = found.patch_offset(region, loops.patch_count(allowance))
  }

  if bytes.size != end + checksum_size { fail :wrong_size }
  if bytes.load_le32(end) != crc.crc32c(0, bytes[..end]) { fail :bad_checksum }
  found
}

fn read_loop(bytes: [u8], length: Size) -> Loop fails Damaged {
  require bytes.size == loop_size

  start = Size.of(bytes.load_le64(0)) else fail :bad_header
  end = Size.of(bytes.load_le64(8)) else fail :bad_header
  fade = Size.of(bytes.load_le64(16)) else fail :bad_header
  LoopOptions { start, end, fade }.for_length(length) catch _ { fail :bad_header }
}
