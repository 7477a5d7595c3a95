import crc
import dirac { Head, Player }
import random
import ./scenes { decibels, difference, ears, play_rest, tone, wash }

// 2,048 samples of 300 Hz from the left and 5,000 Hz from the right, saved by the first version.
const two_tones: [u8] = embed "two_tones.dirac"

test "a recording that was saved earlier still plays" {
  (left, right) = ears(play_rest(Player.open(copy two_tones)))
  (low, high) = (tone(2_048, 300.0), tone(2_048, 5_000.0))
  expect decibels(low, difference(left, low)) > 20.0
  expect decibels(high, difference(right, high)) > 20.0
}

test "random frames with a good checksum play as finite samples" (seed: u32, head: Head) {
  var recording = dirac.encode(wash(2_000), 48_000), rng = random.new(seed)
  frame_bytes = recording.size - 22
  recording.truncate(18)
  recording.extend(rng.bytes(frame_bytes))
  recording.put_le32(crc.crc32c(0, recording))
  expect play_rest(Player.open(recording), head).all(sample => sample.is_finite())
}

test "a sample rate of zero is refused" {
  var recording = copy two_tones
  recording.store_le32(6, 0)
  expect Player.open(recording) fails :bad_header
}
