// Rules that need both the encoder and the player. This file is only here for its proofs, and the
// package's users can't import it.

import ./dirac { Encoder, Player }
import ./src/encoder { header_of }

// The player opens every recording that the encoder writes, whatever pieces it was given.
pub fn finish_and_open(take filled: Encoder) -> Player {
  spec header = header_of(old filled)

  claim succeeds and result.length() == header.length and result.sample_rate() == header.sample_rate

  Player.open(filled.finish())
}
