// Writes and reads the numbers in a frame, lowest bit first.
//
// Most are known to be between 0 and some top value. Those are written in binary, without their
// highest bit if setting it would pass the top. So any string of bits reads as valid numbers.

import cursor/low_bits

pub type Writer = low_bits.Writer

// Returns how many bits `put_up_to` takes.
pub inline fn width(value: u32, top: u32) -> u32 {
  claim result <= top.bit_width()

  highest = highest_place(top)
  u32(highest) + if (value | u32(1) << highest) <= top { 1 } else { 0 }
}

inline fn highest_place(top: u32) -> Int { 31 - (top | 1).leading_zeros() }

// Writes a value that's at most `top`.
pub inline fn put_up_to(edit writer: Writer, value: u32, top: u32) {
  claim writer.position() == (old writer).position() + width(value, top)

  writer.put(value, width(value, top))
}

// Reads a frame as if endless zeros came after it.
pub type Reader { bytes: [u8], pub readonly position: Int = 0 }
  where 0 <= position <= 8 * bytes.size

pub inline fn Reader.new(bytes: [u8]) -> Reader { Reader { bytes } }

// Reads a number that has n bits.
pub inline fn Reader.bits(edit self, n: Int) -> u32 {
  require 0 <= n <= 32
  claim Int(result) < 1 << n

  value = @peek() & u32((u64(1) << n) - 1)
  @skip(n)
  value
}

// Reads what `put_up_to` wrote.
pub inline fn Reader.up_to(edit self, top: u32) -> u32 {
  claim result <= top

  highest = highest_place(top)
  highest_bit = u32(1) << highest
  next = @peek()
  low = next & (highest_bit - 1)
  is_long = u32(Int((low | highest_bit) <= top))
  @skip(highest + is_long)
  low | (next & (is_long << highest))
}

// The zeros past the end are all alike, so there's no need to count them.
inline fn Reader.skip(edit self, n: Int) {
  require 0 <= n <= 32

  @position = min(@position + n, 8 * @bytes.size)
}

inline fn Reader.peek(self) -> u32 { u32.wrap(low_bits.peek_at(@bytes, @position)) }
