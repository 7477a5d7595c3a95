// Rules that need both the encoder and the player. This file is only here for its proofs, and the
// package's users can't import it.

import ./dirac { Allowance, Encoder, Player }
import ./src/analysis { Estimates }
import ./src/bands { band_count }
import ./src/clues
import ./src/encoder { header_of }
import ./src/frame { Frame }
import ./src/pulses { Spectrum }

// The player opens every recording that the encoder writes, whatever pieces it was given.
pub fn finish_and_open(take filled: Encoder) -> Player {
  spec header = header_of(old filled)

  claim succeeds and result.length() == header.length and result.sample_rate() == header.sample_rate

  Player.open(filled.finish())
}

// Writes a frame after any others, and reads it as the player does.
pub fn write_and_read(
  spectrum: Spectrum,
  estimates: Estimates,
  allowance: Allowance,
  take out: List<u8>,
) -> Frame {
  spec levels = bands.measure_levels(spectrum)
  spec chosen = clues.choose(estimates, levels, allowance)

  // The player finds the levels, spreads, precisions and directions that the encoder chose.
  claim result.levels == levels
  claim every band in 0..band_count { result.clues[band].is_stored_form_of(chosen[band]) }

  // So a band that was measured as more diffuse is never played with a finer direction.
  claim every a in 0..band_count {
    every b in 0..band_count {
      if result.levels[b] > 0 and estimates[a].diffuseness >= estimates[b].diffuseness {
        result.clues[a].precision <= result.clues[b].precision
      }
    }
  }

  start = out.size
  frame.write(spectrum, estimates, allowance, edit out)
  frame.read(out[start..], allowance)
}
