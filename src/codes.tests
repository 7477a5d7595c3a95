test "the middle values get the short codes" {
  expect width(0, 0) == 0
  expect List.filled_by(6, value => width(u32(value), 5)) == [3, 3, 2, 2, 3, 3]
  expect List.filled_by(4, value => width(u32(value), 3)) == [2, 2, 2, 2]
}

test "numbers read back as they were written" (pairs: List<(u32, u32)>) {
  var writer = Writer.new()
  for (a, b) in pairs { put_up_to(edit writer, min(a, b), max(a, b)) }
  bytes = writer.finish()

  var reader = Reader(bytes)
  for (a, b) in pairs { expect reader.up_to(max(a, b)) == min(a, b) }
  expect reader.position.ceil_div(8) == bytes.size
}

test "zeros follow the last byte" {
  bytes: List<u8> = [0xff]
  var reader = Reader(bytes)
  expect reader.bits(12) == 0xff
  expect reader.bits(32) == 0
}
