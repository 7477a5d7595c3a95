// A recording that's being written, one block of samples at a time.

import ./clues { Allowance }
import ./container { Header, has_silent_frame }
import ./drafter { Drafter }
import ./frame { Frame }
import ./mdct { Block }

pub type Track {
  pub readonly allowance: Allowance,
  drafter: Drafter,
  out: List<u8>,
  pub readonly was_silent: ProofOnly<List<Bool>>,  // For each block so far.
}
  claim @out.size == container.header_size + @was_silent.size * frame.byte_size(@allowance)
  claim if @was_silent.last() else true { mdct.is_silent(@drafter.earlier) }
  claim has_silent_frames(@out, @allowance, @was_silent)

// A frame covers its own block and the one before, and is silent if they both are.
pub spec fn has_silent_frames(bytes: [u8], allowance: Allowance, was_silent: [Bool]) -> Bool {
  every index in 0..was_silent.size {
    if was_silent[index] and (index == 0 or was_silent[index - 1]) {
      has_silent_frame(bytes, allowance, index)
    }
  }
}

pub fn Track.new(allowance: Allowance) -> Track {
  claim result.allowance == allowance and result.was_silent.is_empty()

  Track {
    allowance,
    drafter: Drafter(),
    out: List.filled(container.header_size, u8(0)),
    was_silent: proof_only([]),
  }
}

// Writes the frame that this block completes.
pub fn Track.add(edit self, block: Block) {
  claim @was_silent == old @was_silent + [mdct.is_silent(block)] and @allowance == old @allowance
  claim @out.starts_with(old @out)
  claim before frame.write(_, _, _, allowance, _) { allowance == old @allowance }

  draft = @drafter.draft(block, @allowance)
  frame.write(draft.pressure, draft.placements, draft.ending, @allowance, edit @out)
  @was_silent = proof_only(@was_silent + [mdct.is_silent(block)])
}

// Carries on from a frame of another track. Where a choice is close, it then goes the same way.
pub fn Track.follow(edit self, other: Frame) { @drafter.follow(other) }

// Returns the frames that have been written.
pub fn Track.frames(self) -> [u8] {
  claim result.size == @was_silent.size * frame.byte_size(@allowance)

  @out[container.header_size..]
}

// Returns the recording.
pub fn Track.seal(take self, header: Header) -> List<u8> {
  proved require header.allowance == @allowance and header.frame_count() == @was_silent.size
  proved require header.loop is none
  claim container.is_recording(result, header)
  claim result[container.header_size..old @out.size] == (old @out)[container.header_size..]
  claim has_silent_frames(result, header.allowance, old @was_silent)

  var bytes = take @out
  container.seal(header, edit bytes)
  bytes
}
