part of codes

proof fn written_number_has_bits(writer: Writer, at: Int, n: Int) {
  require 0 <= at, 0 <= n, at + n <= writer.position()
  claim writer.number_at(at, n) >= 0
  claim written(writer)[at..at + n] == bits_of(writer.number_at(at, n), n)
  decreases n

  if n > 0 { written_number_has_bits(writer, at + 1, n - 1) }
}

proof fn number_has_bits(bytes: [u8], at: Int, n: Int) {
  require 0 <= at, 0 <= n
  claim if at + n <= 8 * bytes.size {
    bits_in(bytes)[at..at + n] == bits_of(low_bits.number_at(bytes, at, n), n)
  }

  decreases n

  if n > 0 { number_has_bits(bytes, at + 1, n - 1) }
}

// Two numbers with the same bits are the same.
pub proof fn bits_tell_number(a: Int, b: Int, n: Int) {
  require 0 <= n, 0 <= a < pow2(n), 0 <= b < pow2(n), bits_of(a, n) == bits_of(b, n)
  claim a == b
  decreases n

  if n > 0 { bits_tell_number(a / 2, b / 2, n - 1) }
}

proof fn peek_has_number(reader: Reader, n: Int) {
  require 0 <= n <= 32
  claim every wanted: u32 {
    if wanted < 1 << n and bits_of(wanted, n).is_prefix_of(reader.rest()) {
      reader.peek() & u32((u64(1) << n) - 1) == wanted
    }
  }

  (bytes, at) = (reader.bytes, reader.position)
  number = low_bits.number_at(bytes, at, n)
  low_bits.buffer_has_number(low_bits.peek_at(bytes, at), bytes, at, 64 - (at & 7), n)
  prove reader.peek() & u32((u64(1) << n) - 1) == number
  number_has_bits(bytes, at, n)
  prove every wanted: u32 {
    if wanted < 1 << n and bits_of(wanted, n).is_prefix_of(reader.rest()) { number == wanted }
  } by {
    bits_tell_number(number, wanted, n)
  }
}

proof fn code_is_decoded(next: u32, value: u32, top: u32) {
  require value <= top, next & u32((u64(1) << width(value, top)) - 1) == value
  claim decode_up_to(next, top).0 == value by bits
  claim decode_up_to(next, top).1 == width(value, top) by bits
}

pub proof fn bits_split(bytes: [u8], at: Int) {
  require 0 <= at <= bytes.size
  claim bits_in(bytes[..at]) == bits_in(bytes)[..8 * at]
  claim bits_in(bytes[at..]) == bits_in(bytes)[8 * at..]
}

// Bytes with the same bits are the same.
pub proof fn bits_tell_bytes(a: [u8], b: [u8]) {
  require bits_in(a) == bits_in(b)
  claim a == b

  prove every at in 0..a.size { a[at] == b[at] } by {
    prove every i in 0..8 { bits_in(a)[8 * at + i] == bits_in(b)[8 * at + i] }
  }
}
