const example = Header { allowance: 519, sample_rate: 48_000, length: 1_025 }

fn sealed(header: Header, frame_count: Size) -> List<u8> {
  var bytes = List.filled(header_size + frame_count * 64, u8(0))
  seal(header, edit bytes)
  bytes
}

test "the header, worked by hand" {
  bytes = sealed(example, 3)
  expect bytes[..header_size]
    == concat(["DIR1", [7, 2], [0x80, 0xbb, 0, 0], [1, 4, 0, 0, 0, 0, 0, 0]])
  expect check(bytes) == example
}

test "a recording that's cut short, or has a bit flipped anywhere, is refused" {
  bytes = sealed(example, 3)
  for size in 0..bytes.size {
    expect check(bytes[..size]) fails :not_a_recording | :wrong_size
  }

  for bit in 0..8 * bytes.size {
    var damaged = copy bytes
    damaged[bit / 8] ^= u8(1) << (bit % 8)
    expect check(damaged) fails _
  }
}

test "a failure says what's wrong" {
  expect check("RIFF") fails :not_a_recording
  expect check(sealed(example, each(2, 4))) fails :wrong_size
  expect check(sealed(Header { ..example, length: 1 << 56 }, 3)) fails :wrong_size

  var bytes = sealed(example, 3)
  bytes[header_size] = 1
  expect check(bytes) fails :bad_checksum
  bytes[each(5, 17)] = 0xff
  expect check(bytes) fails :bad_header
}
