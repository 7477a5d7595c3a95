part of encoder

// Whether each block whose samples are silent was silent when the track got it.
spec fn blocks_follow(was_silent: [Bool], samples: [F32]) -> Bool {
  every index in 0..was_silent.size {
    if is_silent_block(samples, index) { was_silent[index] }
  }
}

spec fn is_silent_block(samples: [F32], index: Int) -> Bool {
  is_silent_during(samples, index * frame_size, (index + 1) * frame_size)
}

// Whether the first rows of the block at an index are silent wherever its samples are.
spec fn rows_follow(block: Block, count: Int, samples: [F32], index: Int) -> Bool {
  count <= frame_size and every i in 0..count {
    if is_silent_at(samples, index * frame_size + i) { block[i][0] == 0.0 }
  }
}

proof fn block_follows(was_silent: [Bool], block: Block, samples: [F32]) {
  require blocks_follow(was_silent, samples)
  claim if rows_follow(block, frame_size, samples, was_silent.size) {
    blocks_follow(was_silent + [mdct.is_silent(block)], samples)
  }

  prove if rows_follow(block, frame_size, samples, was_silent.size)
      and is_silent_block(samples, was_silent.size) {
    mdct.is_silent(block)
  }
}

proof fn more_samples_follow(was_silent: [Bool], block: Block, samples: [F32], more: [F32]) {
  spec length = samples.size / 4

  require blocks_follow(was_silent, samples)
  require rows_follow(block, samples.size / 4 % frame_size, samples, samples.size / 4 / frame_size)

  claim blocks_follow(was_silent, samples + more)
  claim rows_follow(block, length % frame_size, samples + more, length / frame_size)

  prove every index in 0..was_silent.size {
    if is_silent_block(samples + more, index) { is_silent_block(samples, index) }
  }
}

proof fn silent_blocks_give_silent_frames(
  recording: [u8],
  header: Header,
  was_silent: [Bool],
  samples: [F32],
) {
  require was_silent.size == header.frame_count(), blocks_follow(was_silent, samples)
  require track.has_silent_frames(recording, header.allowance, was_silent)
  claim stores_silence(recording, header, samples)

  prove every index in 0..was_silent.size {
    if is_silent_during(samples, (index - 1) * frame_size, (index + 1) * frame_size) {
      is_silent_block(samples, index) and is_silent_block(samples, index - 1)
    }
  }
}
