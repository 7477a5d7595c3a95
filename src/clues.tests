import /tests/ranges { Percent }

const right = Vector { front: 0.0, left: -1.0, up: 0.0 }
const all_audible: Levels = [60; band_count]

fn placements_of(percents: [Percent; band_count]) -> Placements {
  var placements = [Placement { direction: right, diffuseness: 0.0 }; band_count]
  for band, percent in percents { placements[band].diffuseness = F32(percent) / 100.0 }
  placements
}

test "each step rounds to itself" {
  for spread, diffuseness in diffusenesses { expect spread_of(diffuseness) == spread }
}

test "a diffuseness is stored within 0.1, until it counts as pure wash" {
  for percent in 0..=100 {
    measured = F32(percent) / 100.0
    stored = diffusenesses[spread_of(measured)]
    expect if percent < 84 { stored.is_near(measured, 0.1) } else { stored == 1.0 }
  }
}

test "the player finds the clues that the encoder chose" (
  percents: [Percent; band_count],
  levels: Levels,
  allowance: Allowance,
) {
  chosen = choose(placements_of(percents), levels, allowance)
  var writer = Writer.new()
  write(chosen, levels, edit writer)
  bytes = writer.finish()

  var reader = Reader(bytes)
  for band, clue in read(edit reader, levels, allowance) {
    expect clue.spread == chosen[band].spread and clue.precision == chosen[band].precision
    expect clue.direction == if clue.precision > 0 { right } else { no_clue.direction }
  }
}

test "with room to spare, each step of spread costs one of precision" {
  var percents: [Percent; band_count] = [0; band_count]
  percents[..8].copy_from([0, 4, 12, 25, 42, 60, 78, 100])
  chosen = choose(placements_of(percents), all_audible, 1_000)
  expect chosen[..8].map(clue => clue.precision) == [9, 8, 7, 6, 5, 4, 3, 0]
}

test "in the smallest frame, all the directions get coarser together" {
  var percents: [Percent; band_count] = [0; band_count]
  percents[..3].copy_from([100, 78, 4])
  chosen = choose(placements_of(percents), all_audible, 512)
  expect chosen[..4].map(clue => clue.precision) == [0, 1, 2, 3]
}
