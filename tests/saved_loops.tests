// Which loops can be saved, and what a recording that has one holds.

import crc
import dirac { Allowance, BadLoop, Head, Layout, Loop, LoopEncoder, LoopOptions, Options, Player }
import /src/frame
import ./ranges { Extra }
import ./scenes { noise, normal_wash, place, play_rest, unroll }

const example = LoopOptions { start: 30_000, end: 150_000, fade: 10_000 }

fn saved_loop(length: Size, wanted: LoopOptions) -> Loop? {
  Player.open(dirac.encode_loop(List.filled(4 * length, F32(0)), 48_000, wanted)).loop()
}

test "a possible loop is saved" {
  (start, end, fade) = each((30_000, 84_100, 10_000), (30_000, 150_000, 30_000), (0, 200_000, 0))
  expect saved_loop(200_000, LoopOptions { start, end, fade }) == Loop { start, end, fade }
}

fn refusal(wanted: LoopOptions) -> BadLoop? {
  _ = saved_loop(200_000, wanted) catch BadLoop(reason) { return reason }
  none
}

test "any other loop is refused, with the reason" {
  (least, most) = (Int.min_value(), Int.max_value())
  (start, end, fade, reason) = each(
    (30_000, 84_099, 10_000, BadLoop.too_short),
    (30_000, 150_000, 30_001, BadLoop.fade_exceeds_start),
    (30_000, 200_001, 0, BadLoop.end_exceeds_length),
    (150_000, 30_000, 0, BadLoop.too_short),
    (-1, 150_000, 0, BadLoop.negative),
    (0, least, 0, BadLoop.negative),
    (0, 150_000, -1, BadLoop.negative),
    (most, 150_000, most, BadLoop.too_short),
    (0, most, 0, BadLoop.end_exceeds_length),
    (1 << 50, 1 << 52, 1 << 50, BadLoop.end_exceeds_length),
  )

  expect refusal(LoopOptions { start, end, fade }) == reason
}

test "the default loop is the whole recording, if that's long enough" {
  expect saved_loop(44_100, LoopOptions {}) == Loop { start: 0, end: 44_100, fade: 0 }
  expect saved_loop(each(44_099, 0), LoopOptions {}) fails :too_short
}

test "a loop that no recording could have is refused before any samples are given" {
  expect LoopEncoder(48_000, LoopOptions { fade: 1 }) fails :fade_exceeds_start
}

test "it doesn't matter how a loop's samples are cut into pieces" {
  samples = normal_wash(200_000)
  (piece, wanted) = (each(1, 1_000, 70_000), each(example, LoopOptions { ..example, end: none }))
  var encoder = LoopEncoder(48_000, wanted)
  for chunk in samples.chunks(4 * piece) { encoder.push(chunk) }

  // A piece that's refused leaves no trace.
  expect encoder.push([0.5, 0.5, 0.5, 17.0]) fails :out_of_range(3)
  expect encoder.length() == 200_000
  expect encoder.finish() == dirac.encode_loop(samples, 48_000, wanted)
}

test "played without looping, a recording gives what it would have without its loop" {
  samples = normal_wash(200_000)
  (looped, plain) = (dirac.encode_loop(samples, 48_000, example), dirac.encode(samples, 48_000))
  expect looped.size <= 58_134 and plain.size == 50_454

  var with_loop = Player.open(looped), without = Player.open(plain)
  expect with_loop.length() == 200_000 and without.loop() is none
  expect with_loop.loop() == Loop { start: 30_000, end: 150_000, fade: 10_000 }

  position = each(0, 145_000)
  with_loop.seek(position)
  without.seek(position)
  expect play_rest(with_loop, Head { yaw: 1.0 }) == play_rest(without, Head { yaw: 1.0 })
}

test "a loop adds at most its fade's frames and 20 more" (
  fade: Extra,
  extra: Extra,
  drawn: Allowance,
) {
  silence = List.filled(4 * (2 * fade + extra + 44_100), F32(0))
  for allowance in [512, 520, drawn] {
    plain = dirac.encode(silence, 48_000, Options { allowance })
    looped =
      dirac.encode_loop(silence, 48_000, LoopOptions { start: fade, fade }, Options { allowance })
    expect looped.size - plain.size <= (fade.ceil_div(1_024) + 20) * (allowance / 8)
  }
}

test "the seam has the sound that one long recording would have there" (
  intro: Extra,
  fade: Extra,
  extra: Extra,
  tail: Extra,
  layout: Layout,
) {
  (start, options) = (intro + fade, Options { layout })
  end = start + fade + 44_100 + extra
  samples = place(noise(end + tail), 90.0)
  looped = dirac.encode_loop(samples, 48_000, LoopOptions { start, end, fade }, options)
  long = dirac.encode(unroll(samples, Loop { start, end, fade }, end + 7_000), 48_000, options)

  seam = looped[18 + ((end + tail).ceil_div(1_024) + 1) * 256 + 24..]
  first = (end - fade) / 1_024
  for index in first..((start.ceil_div(1_024) + 2) * 1_024 + end - start) / 1_024 + 3 {
    found = frame.read(seam[(index - first) * 256..][..256], 2_048)
    wanted = frame.read(long[18 + index * 256..][..256], 2_048)
    expect found.levels == wanted.levels and found.clues == wanted.clues
    expect found.spectrum == wanted.spectrum
  }
}

// The loop's numbers come straight after the recording's 51 frames.
const loop_offset = 18 + 51 * 64

fn small_recording() -> List<u8> {
  wanted = LoopOptions { start: 3_000, end: 50_000, fade: 2_000 }
  dirac.encode_loop(normal_wash(51_000), 48_000, wanted, Options { allowance: 512 })
}

test "an impossible loop is damage, whatever the checksum says" {
  var recording = small_recording()
  expect [0, 8, 16].map(at => recording.load_le64(loop_offset + at)) == [3_000, 50_000, 2_000]

  (at, number) =
    each((0, 1_999), (0, 3_901), (0, -1), (8, 0), (8, 51_001), (8, -1), (16, 2_901), (16, -1))
  recording.store_le64(loop_offset + at, u64.wrap(number))
  recording.truncate(recording.size - 4)
  recording.put_le32(crc.crc32c(0, recording))
  expect Player.open(recording) fails :bad_header
}

test "a recording with a loop is refused if it's cut short, or any byte is changed" {
  recording = small_recording()
  for at in 0..recording.size {
    expect Player.open(copy recording[..at]) fails :not_a_recording | :wrong_size
    var damaged = copy recording
    damaged[at] ^= 3
    expect Player.open(damaged) fails _
  }
}
