import crc
import dirac { Allowance, Head, Loop, LoopOptions, Player }
import random
import /src/codes { Reader }
import /src/container
import /src/course { Course }
import /src/footer { Footer }
import /src/frame
import ./scenes {
  decibels, difference, ears, energy, place, play, play_rest, pressure_of, sine, unroll, wash,
}

// 2,048 samples of 300 Hz from the left and 5,000 Hz from the right, saved by the first version.
const two_tones: [u8] = embed "two_tones.dirac"

test "a recording that was saved earlier still plays" {
  (left, right) = ears(play_rest(Player.open(copy two_tones)))
  (low, high) = (sine(2_048, 300.0), sine(2_048, 5_000.0))
  expect decibels(low, difference(left, low)) > 20.0
  expect decibels(high, difference(right, high)) > 20.0
}

// 52,000 samples of 300 Hz, from the right for the first 3,000 and then from the left, saved by the
// first version that had loops.
const saved_loop: [u8] = embed "loop.dirac"

test "a loop that was saved earlier still goes round" {
  var player = Player.open_looping(copy saved_loop)
  region = Loop { start: 5_000, end: 51_100, fade: 2_000 }
  expect player.loop() == region

  expected = pressure_of(unroll(place(sine(52_000, 300.0), 90.0), region, 120_000))
  (left, right) = ears(play(edit player, 120_000))
  for start in 48_000..119_000 by 1_000 {
    (heard, wanted) = (left[start..][..1_000], expected[start..][..1_000])
    expect decibels(wanted, difference(heard, wanted)) > 30.0
    expect energy(right[start..][..1_000]) < 0.001 * energy(wanted)
  }
}

test "frames and patches that were saved before there were footers have empty ones" {
  recording = each(two_tones, saved_loop)
  header = container.check(recording)
  for index in 0..header.frame_count() {
    bytes = recording[header.offset_of(index)..header.offset_of(index + 1)]
    var found = frame.read(bytes, header.allowance)
    if header.loop is some(region)
        and Course { region, lap: :rejoined }.patch_for(index, header.allowance) is some(patch) {
      start = header.patch_offset(region, patch)
      found.apply_patch(recording[start..][..frame.patch_size(header.allowance)], header.allowance)
    }

    expect found.footer == Footer {}
  }
}

// Adds up all that the player finds in some frames of random bytes, each number with its own
// weight. It leaves out the noise that fills empty bins, which the player is free to change.
fn fingerprint(allowance: Allowance) -> F64 {
  var rng = random.new(1), found = List<F32>()
  for _ in 0..100 {
    bytes = rng.bytes(allowance / 8)
    contents = frame.read(bytes, allowance)
    for band, clue in contents.clues {
      found.extend([F32(contents.levels[band]), clue.diffuseness()])
      found.extend([clue.direction.front, clue.direction.left, clue.direction.up])
    }

    for bin, count in frame.read_pulses(bytes, allowance) {
      found.push(if count == 0.0 { 0.0 } else { contents.spectrum[bin].asinh() })
    }
  }

  var total = 0.0
  for number in found { total += F64(number) * rng.float() }
  total
}

test "a footer means what it did in the first version that had them" {
  var reader = Reader([0b1001_0101, 0b0111_1001, 0b0000_0001])
  found = footer.read(edit reader)
  expect found.cut == 5 and found.borders.shifts[..7] == [0, -2, -1, 0, 2, 1, 0]
}

// The proofs only show that the encoder and the player agree, so both could change together. If
// this fails, saved recordings would open and play wrongly. Give the format a new version, and keep
// reading this one.
test "every part of a frame means what it did in the first version" {
  (allowance, expected) =
    each((512, 71_947.53), (700, 74_447.49), (2_048, 86_864.80), (16_384, 99_919.71))
  expect fingerprint(allowance).is_near(expected, 0.01)
}

test "random frames with a good checksum play as finite samples" (seed: u32, head: Head) {
  var recording = dirac.encode(wash(2_000), 48_000), rng = random.new(seed)
  frame_bytes = recording.size - 22
  recording.truncate(18)
  recording.extend(rng.bytes(frame_bytes))
  recording.put_le32(crc.crc32c(0, recording))
  expect play_rest(Player.open(recording), head).all(sample => sample.is_finite())
}

test "a random seam with a good checksum plays as finite samples" (seed: u32, head: Head) {
  var recording = copy saved_loop, rng = random.new(seed)
  seam_start = 18 + 52 * 126 + 24
  recording.truncate(seam_start)
  recording.extend(rng.bytes(saved_loop.size - 4 - seam_start))
  recording.put_le32(crc.crc32c(0, recording))

  var player = Player.open_looping(recording)
  player.seek(48_000)
  expect play(edit player, 50_000, head).all(sample => sample.is_finite())
}

test "a sample rate of zero is refused" {
  var recording = copy two_tones
  recording.store_le32(6, 0)
  expect Player.open(recording) fails :bad_header
}

fn relabeled(recording: [u8], label: Str) -> List<u8> {
  var bytes = concat([label, recording[4..recording.size - 4]])
  bytes.put_le32(crc.crc32c(0, bytes))
  bytes
}

test "a recording that's labeled as another version is refused, whatever the checksum says" {
  plain = dirac.encode(wash(3_000), 48_000)
  expect Player.open(relabeled(plain, "DIR3")) fails :not_a_recording
  expect Player.open(relabeled(plain, "DIR2")) fails :wrong_size
  expect Player.open(relabeled(dirac.encode_loop(wash(50_000), 48_000), "DIR1")) fails :wrong_size
}
