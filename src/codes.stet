// Writes and reads the numbers in a frame, lowest bit first.
//
// Most are known to be between 0 and some top value. Those are written in binary, without their
// highest bit if setting it would pass the top. So any string of bits reads as valid numbers.

import cursor/low_bits

part proofs/codes

pub type Writer = low_bits.Writer

// Claims describe a frame as a list of bits. A writer claims to append a value's bits, and its
// reader claims that if those come next, it returns the value and moves past them.
pub spec fn bits_of(value: Int, n: Int) -> [Int] {
  claim result.size == max(n, 0)
  decreases n

  if n <= 0 { [] } else { [value % 2] + bits_of(value / 2, n - 1) }
}

pub spec fn bits_in(bytes: [u8]) -> [Int] {
  opaque

  claim result.size == 8 * bytes.size
  claim every i in 0..result.size { result[i] == low_bits.bit_at(bytes, i) }

  range_list(0, 8 * bytes.size).map(i => low_bits.bit_at(bytes, i))
}

pub spec fn written(writer: Writer) -> [Int] {
  opaque

  claim result.size == writer.position()
  claim every i in 0..result.size {
    result[i] == low_bits.written_bit(writer.out, writer.out.size, writer.buffer, i)
  }

  range_list(0, writer.position())
    .map(i => low_bits.written_bit(writer.out, writer.out.size, writer.buffer, i))
}

// Writes a number that has n bits.
pub inline fn put(edit writer: Writer, value: Int, n: Int) {
  require 0 <= n <= 32
  claim writer.position() == (old writer).position() + n
  claim written(old writer).is_prefix_of(written(writer))
  claim if 0 <= value < 1 << n { written(writer) == written(old writer) + bits_of(value, n) }

  writer.put(value, n)
  proof written_number_has_bits(writer, (old writer).position(), n)
  prove if 0 <= value < 1 << n { u64.wrap(value) % pow2(n) == value }
}

// Returns how many bits `put_up_to` takes.
pub inline fn width(value: u32, top: u32) -> u32 {
  claim result <= top.bit_width()
  claim if value <= top { Int(value) < 1 << result }

  highest = highest_place(top)
  u32(highest) + if (value | u32(1) << highest) <= top { 1 } else { 0 }
}

inline fn highest_place(top: u32) -> Int { 31 - (top | 1).leading_zeros() }

// Writes a value that's at most `top`.
pub inline fn put_up_to(edit writer: Writer, value: u32, top: u32) {
  claim writer.position() == (old writer).position() + width(value, top)
  claim written(old writer).is_prefix_of(written(writer))
  claim if value <= top {
    written(writer) == written(old writer) + bits_of(value, width(value, top))
  }

  put(edit writer, value, width(value, top))
}

// Fills the last byte, and then pads the bytes with zeros to the given size.
pub fn finish(take writer: Writer, size: Size) -> List<u8> {
  proved require writer.position() <= 8 * size
  claim result.size == size and written(old writer).is_prefix_of(bits_in(result))

  spec before = writer
  var bytes = writer.finish()
  prove bytes.size <= size and written(before).is_prefix_of(bits_in(bytes))
  bytes.grow_to(size, 0)
  bytes
}

// Reads a frame as if endless zeros came after it.
pub type Reader { bytes: [u8], pub readonly position: Int = 0 }
  where 0 <= position <= 8 * bytes.size

pub inline fn Reader.new(bytes: [u8]) -> Reader {
  claim result.rest() == bits_in(bytes)

  Reader { bytes }
}

pub spec fn Reader.rest(self) -> [Int] { bits_in(@bytes)[@position..] }

// Reads a number that has n bits.
pub inline fn Reader.bits(edit self, n: Int) -> u32 {
  require 0 <= n <= 32
  claim Int(result) < 1 << n
  claim every wanted: u32 {
    if wanted < 1 << n and bits_of(wanted, n).is_prefix_of((old self).rest()) {
      result == wanted and @rest() == (old self).rest()[n..]
    }
  }

  value = @peek() & u32((u64(1) << n) - 1)
  proof peek_has_number(self, n)
  @skip(n)
  value
}

// Reads what `put_up_to` wrote.
pub inline fn Reader.up_to(edit self, top: u32) -> u32 {
  claim result <= top
  claim every wanted: u32 {
    if wanted <= top and bits_of(wanted, width(wanted, top)).is_prefix_of((old self).rest()) {
      result == wanted and @rest() == (old self).rest()[width(wanted, top)..]
    }
  }

  prove every wanted: u32 {
    if wanted <= top and bits_of(wanted, width(wanted, top)).is_prefix_of(@rest()) {
      decode_up_to(@peek(), top) == (wanted, Int(width(wanted, top)))
    }
  } by {
    peek_has_number(self, width(wanted, top))
    code_is_decoded(@peek(), wanted, top)
  }

  (value, n) = decode_up_to(@peek(), top)
  @skip(n)
  value
}

// Returns the value whose code is at the low end of `next`, and that code's width.
inline fn decode_up_to(next: u32, top: u32) -> (u32, Int) {
  highest = highest_place(top)
  highest_bit = u32(1) << highest
  low = next & (highest_bit - 1)
  is_long = u32(Int((low | highest_bit) <= top))
  (low | (next & (is_long << highest)), highest + is_long)
}

// The zeros past the end are all alike, so there's no need to count them.
inline fn Reader.skip(edit self, n: Int) {
  require 0 <= n <= 32

  @position = min(@position + n, 8 * @bytes.size)
}

inline fn Reader.peek(self) -> u32 { u32.wrap(low_bits.peek_at(@bytes, @position)) }
