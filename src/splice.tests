import random

fn noise(seed: Int) -> Stretch {
  var rng = random.new(seed), stretch: Stretch = [0.0; 2 * splice_size]
  for edit sample in stretch { sample = F32(rng.normal()) }
  stretch
}

test "what both renderings agree on is unchanged" {
  var later = noise(1)
  blend(noise(1), edit later)
  expect later == noise(1)
}

test "it starts as the earlier one, and ends as the later one" {
  var blended = noise(2)
  blend(noise(1), edit blended)
  for i in 0..16 {
    expect blended[i].is_near(noise(1)[i], 0.01)
    expect blended[2 * splice_size - 1 - i].is_near(noise(2)[2 * splice_size - 1 - i], 0.01)
  }
}

test "unrelated noises keep their power all the way through" {
  var powers = [F32(0); 16]
  for seed in 0..100 {
    var blended = noise(seed)
    blend(noise(100 + seed), edit blended)
    for i, sample in blended { powers[i / 64] += sample * sample / 6_400.0 }
  }

  for power in powers { expect power.is_near(1.0, 0.07) }
}
