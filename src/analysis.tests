import random

const left = Vector { front: 0.0, left: 1.0, up: 0.0 }
const above_and_behind = Vector { front: -0.6, left: 0.0, up: 0.8 }

// Noise from one direction, plus noise from everywhere. Each is given by its power.
fn field(edit rng: random.Rng, from: Vector, direct: F64, diffuse: F64) -> Block {
  gains = [F32(1), from.left, from.up, from.front]
  var block = mdct.silent_block
  for bin in 0..mdct.frame_size {
    source = F32(rng.normal() * direct.sqrt())
    for k in 0..4 {
      wash = rng.normal() * (if k == 0 { diffuse } else { diffuse / 3.0 }).sqrt()
      block[bin][k] = source * gains[k] + F32(wash)
    }
  }

  block
}

fn Estimate.is_from(self, direction: Vector) -> Bool {
  @intensity.dot(direction) > 0.99 * @intensity.dot(@intensity).sqrt()
}

test "one source is sharp in every band, from the first frame" {
  var rng = random.new(1), analyzer = Analyzer()
  from = each(left, above_and_behind)
  for estimate in analyzer.estimate(field(edit rng, from, each(1e-13, 1.0, 1e5), 0.0)) {
    expect estimate.is_from(from) and estimate.diffuseness.abs() < 1e-4
  }
}

test "the diffuseness is the share of the power that comes from everywhere" {
  share = each(0.1, 0.5, 1.0)
  var rng = random.new(1), analyzer = Analyzer(), totals = [0.0; band_count]
  for frame in 0..110 {
    estimates = analyzer.estimate(field(edit rng, left, 1.0 - share, share))
    if frame < 10 { continue }
    for band, estimate in estimates { totals[band] += F64(estimate.diffuseness) }
  }

  // By chance, 64 bins of pure wash have an intensity of about 1/8 of their energy.
  for total in totals {
    expect (total / 100.0).is_near(share, if share == 1.0 { 0.17 } else { 0.1 })
  }
}

test "a bang's direction doesn't linger over the quiet sound that follows" {
  var rng = random.new(1), analyzer = Analyzer()
  _ = analyzer.estimate(field(edit rng, left, 1.0, 0.0))
  for _ in 0..25 {
    _ = analyzer.estimate(field(edit rng, above_and_behind, 1e-8, 0.0))
  }

  for estimate in analyzer.estimate(field(edit rng, above_and_behind, 1e-8, 0.0)) {
    expect estimate.is_from(above_and_behind)
  }
}

test "silence has no direction" {
  var analyzer = Analyzer()
  expect analyzer.estimate(mdct.silent_block).all(estimate => estimate.diffuseness == 1.0)
}
