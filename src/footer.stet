// What a frame has after its sound, lowest bit first:
//
//   3 bits       the cut with which its directions are played, if their own is less
//   each border  a 0 if it's on its edge, or else a 1 and two bits for its shift
//
// A frame reads as if endless zeros came after it, so those at the end of a footer aren't written,
// and most take no bits. A frame from before there were footers reads as having an empty one.

import ./borders { Borders, Shift }
import ./clues { Cut, max_cut }
import ./codes { Reader, Writer, written }

pub data Footer { cut: Cut = 0, borders: Borders = Borders {} }

const cut_bits = 3
const shifts: [Shift; 4] = [-2, -1, 1, 2]

// It always fits, since there are 20 borders.
fn Footer.code(self) -> u64 {
  var code: u64 = 0
  for _, shift in reverse @borders.shifts {
    code = if shifts.find(shift) is some(i) { (code <<% 3) | u64(2 * i + 1) } else { code <<% 1 }
  }

  (code <<% cut_bits) | u64(@cut)
}

pub fn Footer.bit_count(self) -> Int {
  claim 0 <= result <= 64

  @code().bit_width()
}

pub fn Footer.write(self, edit writer: Writer) {
  claim writer.position() == (old writer).position() + @bit_count()
  claim written(old writer).is_prefix_of(written(writer))

  (code, count) = (@code(), @bit_count())
  codes.put(edit writer, u32.wrap(code), min(count, 32))
  codes.put(edit writer, u32(code >> 32), max(count - 32, 0))
}

pub fn read(edit reader: Reader) -> Footer {
  var found = Footer { cut: min(Int(reader.bits(cut_bits)), max_cut) }
  for edit shift in found.borders.shifts {
    if reader.bits(1) == 1 { shift = shifts[reader.bits(2)] }
  }

  found
}
