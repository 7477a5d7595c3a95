import dirac { Allowance, Encoder, Layout, Options, Player }
import ./ranges { Length }
import ./scenes { noise, place, play_rest, play_rest_i16, wash }

test "the size depends only on the length and the allowance" {
  (length, frames) = each((0, 1), (1, 2), (1_024, 2), (1_025, 3), (2_048, 3))
  allowance: Allowance = each(512, 1_001, 16_384)
  encoded = dirac.encode(place(noise(length), 30.0), 48_000, Options { allowance })
  expect encoded.size == 22 + frames * (allowance / 8)
}

test "it doesn't matter how the samples are cut into pieces" (cuts: [Length; 3], layout: Layout) {
  (samples, options) = (place(noise(2_500), 30.0), Options { layout })
  var encoder = Encoder(48_000, options), done = 0
  for cut in cuts.sorted() + [2_500] {
    encoder.push(samples[4 * done..4 * cut])
    done = cut
    expect encoder.length() == done
  }

  expect encoder.finish() == dirac.encode(samples, 48_000, options)
}

test "a piece with a bad sample is refused whole" {
  var encoder = Encoder(48_000), samples = place(noise(1_500), 0.0)
  expect encoder.push(samples[..7]) fails :not_four_channels
  samples[5_000] = each(F32.nan(), F32.infinity(), 16.001, -32_768.0)
  expect encoder.push(samples) fails :out_of_range(5_000)
  expect encoder.finish() == dirac.encode([], 48_000)
}

test "the sample rate is saved, and changes nothing else" {
  (slow, fast) = (dirac.encode(wash(3_000), 44_100), dirac.encode(wash(3_000), 96_000))
  expect slow.size == 1_046 and fast.size == 1_046

  // The sample rate is in bytes 6 to 9, and the checksum is in the last four.
  expect slow[..6] == fast[..6] and slow[10..1_042] == fast[10..1_042]

  (one, other) = (Player.open(slow), Player.open(fast))
  expect one.sample_rate() == 44_100 and other.sample_rate() == 96_000
  expect play_rest(one) == play_rest(other) and play_rest_i16(one) == play_rest_i16(other)
}
