import random

fn noise(seed: Int) -> Stereo {
  var rng = random.new(seed), samples: Stereo = [0.0; 2 * frame_size]
  for edit sample in samples { sample = F32(rng.normal()) }
  samples
}

test "what both renderings agree on is unchanged" {
  var later = noise(1)
  blend(noise(1), noise(1), edit later)
  expect later == noise(1)
}

test "it starts as the earlier one, and ends as the later one" {
  var blended = noise(2)
  blend(noise(1), noise(1), edit blended)
  for i in 0..16 {
    expect blended[i].is_near(noise(1)[i], 0.01)
    expect blended[2 * frame_size - 1 - i].is_near(noise(2)[2 * frame_size - 1 - i], 0.01)
  }
}

test "unrelated noises keep their power all the way through" {
  var powers = [F32(0); 32]
  for seed in 0..100 {
    var blended = noise(seed)
    blend(noise(100 + seed), noise(100 + seed), edit blended)
    for i, sample in blended { powers[i / 64] += sample * sample / 6_400.0 }
  }

  for power in powers { expect power.is_near(1.0, 0.07) }
}

test "the end of a sound isn't mirrored into the silence after it" {
  var earlier = noise(1), blended: Stereo = [0.0; 2 * frame_size]
  earlier[600..].fill(0.0)
  blend(earlier, earlier, edit blended)
  expect blended[0].is_near(earlier[0], 0.01) and blended[600..].all(sample => sample.bits() == 0)
}
