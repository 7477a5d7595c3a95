// Writes and reads the numbers in a frame, lowest bit first.
//
// Most are known to be between 0 and some top value. Those are written in binary, without their
// highest bit if setting it would pass the top. So any string of bits reads as valid numbers.

import cursor/low_bits

pub type Writer = low_bits.Writer

// Returns how many bits `put_up_to` takes.
pub inline fn width(value: u32, top: u32) -> u32 {
  claim result <= top.bit_width()

  full = top.bit_width()
  highest_bit = u32((u64(1) << full) >> 1)
  u32(full - Int((value | highest_bit) > top and top > 0))
}

// Writes a value that's at most `top`.
pub inline fn put_up_to(edit writer: Writer, value: u32, top: u32) {
  claim writer.position() == (old writer).position() + width(value, top)

  writer.put(value, width(value, top))
}

// Reads a frame as if endless zeros came after it.
pub type Reader { bytes: [u8], pub readonly position: Size = 0 }

pub inline fn Reader.new(bytes: [u8]) -> Reader { Reader { bytes } }

// Reads a number that has n bits.
pub inline fn Reader.bits(edit self, n: Int) -> u32 {
  require 0 <= n <= 32
  claim Int(result) < 1 << n

  value = @peek(n)
  @position += n
  value
}

// Reads what `put_up_to` wrote.
pub inline fn Reader.up_to(edit self, top: u32) -> u32 {
  claim result <= top

  full = top.bit_width()
  highest_bit = u32((u64(1) << full) >> 1)
  value = @peek(full)
  is_short = (value | highest_bit) > top
  @position += full - Int(is_short)
  value & ~(highest_bit * u32(Int(is_short)))
}

inline fn Reader.peek(self, n: Int) -> u32 {
  require 0 <= n <= 32

  u32(low_bits.peek_at(@bytes, @position) & ((u64(1) << n) - 1))
}
