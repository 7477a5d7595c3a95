type Bin = Int where 0 <= it < frame_size
type Count = Int where -max_pulses <= it <= max_pulses

// Checks that a spectrum of whole numbers reads back the same, and returns the bits that it took.
fn round_trip(spectrum: Spectrum) -> Int {
  var pulses = Pulses(), writer = Writer.new()
  pulses.round(spectrum, 1.0)
  pulses.write(spectrum, edit writer)
  bytes = writer.finish()

  var reader = Reader(bytes), decoded = silent_spectrum
  read(edit reader, edit decoded)
  expect decoded == spectrum
  expect reader.position == pulses.bit_count()
  expect reader.position.ceil_div(8) == bytes.size
  reader.position
}

test "any spectrum reads back the same, in the bits that were counted" (peaks: List<(Bin, Count)>) {
  var spectrum = silent_spectrum
  for (bin, count) in peaks { spectrum[bin] = F32(count) }
  _ = round_trip(spectrum)
}

test "the fullest spectrum reads back the same" {
  _ = round_trip([F32(each(-max_pulses, max_pulses)); frame_size])
}

test "a lone pulse costs a bit for each halving" {
  var spectrum = silent_spectrum
  expect round_trip(spectrum) == empty_bits
  spectrum[700] = -1.0
  expect round_trip(spectrum) == empty_bits + 1 + 10 + 1
}
