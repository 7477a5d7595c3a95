// One frame: the bands' levels, their clues, the sound, a footer, and then zeros to fill its
// allowance.
//
// Every frame of a recording is the same size and can be read by itself, so seeking takes no
// search.

import crc
import ./bands { Levels }
import ./clues { Allowance, Clues, Placements }
import ./codes { Reader, Writer, bits_in, written }
import ./footer { Footer }
import ./mono
import ./pulses { Spectrum }

// An allowance is rounded down to whole bytes.
pub fn byte_size(allowance: Allowance) -> Size { allowance / 8 }

// Whether a frame starts with these levels and clues.
pub spec fn holds(bytes: [u8], levels: Levels, chosen: Clues) -> Bool {
  (bands.levels_code(levels, 0) + clues.code(chosen, levels)).is_prefix_of(bits_in(bytes))
}

// Whether a frame's levels are all 0, whatever comes after them.
pub spec fn holds_silence(bytes: [u8]) -> Bool {
  opaque

  bands.levels_code(bands.silent_levels, 0).is_prefix_of(bits_in(bytes))
}

// Appends a frame with the given pressure spectrum.
pub fn write(
  spectrum: Spectrum,
  placements: Placements,
  ending: Footer,
  allowance: Allowance,
  edit out: List<u8>,
) {
  spec measured = bands.measure_levels(spectrum)

  // Nothing is cut off to make this true: the frame is only ever padded.
  claim out.size == old out.size + byte_size(allowance)
  claim 8 * (out.size - old out.size) <= allowance
  claim out.starts_with(old out)
  claim holds(out[old out.size..], measured, clues.choose(placements, measured, allowance))
  claim if every value in spectrum { value == 0.0 } { holds_silence(out[old out.size..]) }

  spec before = out
  end = out.size + byte_size(allowance)
  var writer = Writer.append_to(replace(edit out, []))

  levels = bands.measure_levels(spectrum)
  chosen = clues.choose(placements, levels, allowance)
  bands.write_levels(levels, edit writer)
  clues.write(chosen, levels, edit writer)
  spec start = bits_in(before) + (bands.levels_code(levels, 0) + clues.code(chosen, levels))
  prove written(writer) == start
  room = 8 * (end - writer.out.size) - writer.pending
  mono.write(spectrum, levels, room - ending.bit_count(), edit writer)
  ending.write(edit writer)
  out = codes.finish(writer, end)

  prove start.is_prefix_of(bits_in(out))
  proof codes.bits_split(out, before.size)
  proof codes.bits_tell_bytes(out[..before.size], before)
}

pub data Frame { levels: Levels, clues: Clues, spectrum: Spectrum, footer: Footer = Footer {} }

pub fn Frame.is_silent(self) -> Bool { @levels.all(level => level == 0) }

// Any bytes are a valid frame, so this can't fail in the middle of playback. It's the recording's
// checksum that catches damage.
pub fn read(bytes: [u8], allowance: Allowance) -> Frame {
  claim if holds_silence(bytes) { result.is_silent() }
  claim every stored: Levels {
    every chosen: Clues {
      if holds(bytes, stored, chosen) and clues.can_be_stored(chosen, stored, allowance) {
        result.levels == stored and every band in 0..bands.band_count {
          result.clues[band].is_stored_form_of(chosen[band])
        }
      }
    }
  }

  var reader = Reader(bytes)
  levels = bands.read_levels(edit reader)
  var frame = Frame {
    levels,
    clues: clues.read(edit reader, levels, allowance),
    spectrum: pulses.silent_spectrum,
  }

  // The noise's seed comes from the frame, so that two recordings played together don't share it.
  mono.read(edit reader, levels, crc.crc32c(0, bytes), edit frame.spectrum)
  frame.footer = footer.read(edit reader)
  frame
}

// Reads just each bin's pulses, with their sign. A bin that `read` fills with noise has none.
pub fn read_pulses(bytes: [u8], allowance: Allowance) -> Spectrum {
  var reader = Reader(bytes), counts = pulses.silent_spectrum
  levels = bands.read_levels(edit reader)
  _ = clues.read(edit reader, levels, allowance)
  mono.read_pulses(edit reader, edit counts)
  counts
}

// A patch is other clues for a frame that's already written, padded to this many bytes. If there's
// room, they're followed by a 1 and another footer.
pub fn patch_size(allowance: Allowance) -> Size { clues.max_bits(allowance).ceil_div(8) }

// Appends a patch for the frame that has this pressure spectrum.
pub fn write_patch(
  spectrum: Spectrum,
  placements: Placements,
  ending: Footer,
  allowance: Allowance,
  edit out: List<u8>,
) {
  spec measured = bands.measure_levels(spectrum)

  claim out.size == old out.size + patch_size(allowance)
  claim clues.code(clues.choose(placements, measured, allowance), measured)
    .is_prefix_of(bits_in(out[old out.size..]))

  end = out.size + patch_size(allowance)
  var writer = Writer.append_to(replace(edit out, []))
  levels = bands.measure_levels(spectrum)
  clues.write(clues.choose(placements, levels, allowance), levels, edit writer)
  if ending.bit_count() < 8 * (end - writer.out.size) - writer.pending {
    codes.put(edit writer, 1, 1)
    ending.write(edit writer)
  }

  out = codes.finish(writer, end)
}

pub fn Frame.apply_patch(edit self, patch: [u8], allowance: Allowance) {
  claim clues.favors_sharp_bands(@clues)
  claim every chosen: Clues {
    if clues.code(chosen, @levels).is_prefix_of(bits_in(patch))
        and clues.can_be_stored(chosen, @levels, allowance) {
      every band in 0..bands.band_count { @clues[band].is_stored_form_of(chosen[band]) }
    }
  }

  var reader = Reader(patch)
  @clues = clues.read(edit reader, @levels, allowance)
  if reader.bits(1) == 1 { @footer = footer.read(edit reader) }
}
