expect edges[0] == 0 and edges[band_count] == frame_size

test "a level is 1.5 dB" {
  for (value, level) in [(1.0, 93), (-2.0, 97), (1.2, 94), (360.0, 127), (1.2e-7, 1), (1e-8, 0)] {
    expect measure_levels([F32(value); frame_size]) == [level; band_count]
  }
}

test "only a band with sound in it has a level" {
  var spectrum = pulses.silent_spectrum
  spectrum[4] = 2.0
  levels = measure_levels(spectrum)
  for band, level in levels {
    expect level == if band == 1 { unit_level } else { 0 }
  }
}

test "levels read back as they were written" (levels: Levels) {
  var writer = Writer.new()
  write_levels(levels, edit writer)
  bytes = writer.finish()
  var reader = Reader(bytes)
  expect read_levels(edit reader) == levels
}
