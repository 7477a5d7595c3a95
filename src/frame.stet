// One frame: the bands' levels, their clues, the sound, and then zeros to fill its allowance.
//
// Every frame of a recording is the same size and can be read by itself, so seeking takes no
// search.

import crc
import ./analysis { Estimates }
import ./bands { Levels }
import ./clues { Allowance, Clues }
import ./codes { Reader, Writer }
import ./mono
import ./pulses { Spectrum }

// An allowance is rounded down to whole bytes.
pub fn byte_size(allowance: Allowance) -> Size { allowance / 8 }

// Appends a frame with the given pressure spectrum.
pub fn write(spectrum: Spectrum, estimates: Estimates, allowance: Allowance, edit out: List<u8>) {
  // Nothing is cut off to make this true: the frame is only ever padded.
  claim out.size == old out.size + byte_size(allowance)
  claim 8 * (out.size - old out.size) <= allowance

  end = out.size + byte_size(allowance)
  var writer = Writer.append_to(replace(edit out, []))

  levels = bands.measure_levels(spectrum)
  bands.write_levels(levels, edit writer)
  clues.write(clues.choose(estimates, levels, allowance), levels, edit writer)
  mono.write(spectrum, levels, 8 * (end - writer.out.size) - writer.pending, edit writer)

  out = writer.finish()
  out.grow_to(end, 0)
}

pub data Frame { levels: Levels, clues: Clues, spectrum: Spectrum }

pub fn Frame.is_silent(self) -> Bool { @levels.all(level => level == 0) }

// Any bytes are a valid frame, so this can't fail in the middle of playback. It's the recording's
// checksum that catches damage.
pub fn read(bytes: [u8], allowance: Allowance) -> Frame {
  var reader = Reader(bytes)
  levels = bands.read_levels(edit reader)
  var frame = Frame {
    levels,
    clues: clues.read(edit reader, levels, allowance),
    spectrum: pulses.silent_spectrum,
  }

  // The noise's seed comes from the frame, so that two recordings played together don't share it.
  mono.read(edit reader, levels, crc.crc32c(0, bytes), edit frame.spectrum)
  frame
}

// Reads just each bin's pulses, with their sign. A bin that `read` fills with noise has none.
pub fn read_pulses(bytes: [u8], allowance: Allowance) -> Spectrum {
  var reader = Reader(bytes), counts = pulses.silent_spectrum
  levels = bands.read_levels(edit reader)
  _ = clues.read(edit reader, levels, allowance)
  mono.read_pulses(edit reader, edit counts)
  counts
}
