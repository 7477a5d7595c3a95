test "the samples that are kept don't grow with the length" {
  (fade, piece) = (each(0, 30_000), List.filled(4 * each(1_000, 250_000), F32(0)))
  var kept = LoopEncoder(48_000, LoopOptions { start: 100_000, fade })
  while kept.length() < 1_000_000 {
    kept.push(piece)
    expect kept.opening.size + kept.closing.size <= 3 * 4 * (fade + 44_100)
  }
}
