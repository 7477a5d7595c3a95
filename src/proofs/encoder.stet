part of encoder

// Whether each block whose samples are silent was silent when the track got it.
spec fn blocks_follow(was_silent: [Bool], samples: [F32]) -> Bool {
  every index in 0..was_silent.size {
    if is_silent_block(samples, index) { was_silent[index] }
  }
}

spec fn is_silent_block(samples: [F32], index: Int) -> Bool {
  is_silent_during(samples, index * frame_size, (index + 1) * frame_size)
}

// Whether the first rows of the block at an index are silent wherever its samples are.
spec fn rows_follow(block: Block, count: Int, samples: [F32], index: Int) -> Bool {
  count <= frame_size and every i in 0..count {
    if is_silent_at(samples, index * frame_size + i) { block[i][0] == 0.0 }
  }
}
