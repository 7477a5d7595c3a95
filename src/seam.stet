// Writes a loop's seam, which is all that a player needs to go round. It's what one long recording
// would have around the join, if it held the loop twice over:
//
//   frames     from the fade until just past the join, as loops.stet says
//   128 bytes  the bins that hold a steady tone at the join
//   patches    new clues and footers for the recording's own frames, from the splice on
//
// A player finds other tones by itself. It can't compare the frames on the two sides of a join,
// since they begin at different samples.
//
// Low bands average their direction over time, so just after the start, the recording's own clues
// still point toward the intro. The patches point where they would after the loop's end.

import math { pi }
import ./container
import ./drafter { Drafter }
import ./encoder { Layout, Options }
import ./frame { Frame }
import ./loops { Loop, tone_reach }
import ./mdct { Block, frame_size }
import ./tones { Signs }
import ./track { Track }

// How many samples are kept on each side of the fade. Directions are averaged over time, and this
// is long enough for them to settle. Every loop has this many.
pub const margin = loops.min_length

// Returns the samples that are heard around the join: the margin, the fade, and the margin again.
// `closing` leads up to the loop's end, and `opening` begins a fade's length before its start.
pub fn join(take closing: List<F32>, opening: [F32], fade: Size) -> List<F32> {
  require closing.size == 4 * (margin + fade) and opening.size == closing.size
  claim result.size == 4 * (2 * margin + fade)

  for i in 0..fade {
    angle = pi / 2.0 * (F64(i) + 0.5) / F64(fade)
    (falling, rising) = (F32(angle.cos()), F32(angle.sin()))
    for k in 4 * i..4 * i + 4 {
      closing[4 * margin + k] = falling * closing[4 * margin + k] + rising * opening[k]
    }
  }

  closing.extend(opening[4 * fade..])
  closing
}

// Returns the seam for the samples that `join` gave. `own` starts with the recording's own frames.
pub fn write(joined: [F32], own: [u8], region: Loop, options: Options) -> List<u8> {
  require joined.size == 4 * (2 * margin + region.fade)
  require own.size >= region.end / frame_size * frame.byte_size(options.allowance)
  claim result.size == container.seam_size(region, options.allowance)

  // The frames outside the seam let the directions settle, and show which tones are steady.
  origin = region.end - region.fade - margin
  (first, end) = (origin.ceil_div(frame_size), region.end / frame_size + tone_reach)
  var track = Track(options.allowance)
  for index in first..end {
    if index == region.seam_start() { track.follow(frame_at(own, index - 1, options)) }
    track.add(block_at(joined, index * frame_size - origin, options.layout))
  }

  (frames, size) = (track.frames(), frame.byte_size(options.allowance))
  var seam = copy frames[(region.seam_start() - first) * size..(region.seam_end() - first) * size]

  var signs = Signs()
  for bytes in frames.last_items(tones.span * size).chunks(size) {
    signs.push(frame.read_pulses(bytes, options.allowance))
  }

  tones.save(signs.steadiness(), edit seam)
  write_patches(joined, own, region, options, edit seam)
  seam
}

fn write_patches(joined: [F32], own: [u8], region: Loop, options: Options, edit out: List<u8>) {
  require joined.size == 4 * (2 * margin + region.fade)
  require own.size >= region.end / frame_size * frame.byte_size(options.allowance)
  claim out.size
    == old out.size + loops.patch_count(options.allowance) * frame.patch_size(options.allowance)

  // These frames are numbered as the recording's own are, so the first ones may be negative.
  origin = region.start - region.fade - margin
  first_patched = region.first_rejoined_frame()
  var drafter = Drafter()
  for index in origin.ceil_div(frame_size)..first_patched + loops.patch_count(options.allowance) {
    invariant out.size
      == old out.size + max(index - first_patched, 0) * frame.patch_size(options.allowance)

    // Where a choice is close, a patch makes it as its own frame did, so nothing moves after them.
    // Such choices last, and a frame is slow to read, so only some are looked at.
    if index >= first_patched and (index - first_patched) % 8 == 0 {
      drafter.follow(frame_at(own, index, options))
    }

    block = block_at(joined, index * frame_size - origin, options.layout)
    draft = drafter.draft(block, options.allowance)
    if index < first_patched { continue }
    frame.write_patch(draft.pressure, draft.placements, draft.ending, options.allowance, edit out)
  }
}

fn frame_at(frames: [u8], index: Size, options: Options) -> Frame {
  require (index + 1) * frame.byte_size(options.allowance) <= frames.size

  size = frame.byte_size(options.allowance)
  frame.read(frames[index * size..][..size], options.allowance)
}

fn block_at(samples: [F32], start: Size, layout: Layout) -> Block {
  require 4 * (start + frame_size) <= samples.size

  var block = mdct.silent_block
  encoder.copy_as_ambix(samples[4 * start..4 * (start + frame_size)], layout, edit block)
  block
}
