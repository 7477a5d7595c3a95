// Rules that need both the encoder and the player. This file is only here for its proofs, and the
// package's users can't import it.

import ./dirac { Allowance, Encoder, Head, LoopEncoder, Options, Player, SampleRate }
import ./src/bands { Levels, band_count }
import ./src/clues { Clues, Cut, Placements }
import ./src/container { Header }
import ./src/encoder { header_of, is_silent_during, samples_of }
import ./src/footer { Footer }
import ./src/frame { Frame }
import ./src/loop_encoder { plain_header_of, wanted_by }
import ./src/player { is_looping, is_playing, rounds_left }
import ./src/pulses { Spectrum }

// The player opens every recording that the encoder writes, whatever pieces it was given.
pub fn finish_and_open(take filled: Encoder) -> Player {
  spec header = header_of(old filled)

  claim succeeds and result.length() == header.length and result.sample_rate() == header.sample_rate

  Player.open(filled.finish())
}

// A recording that's long enough for its loop opens to loop, and tells the loop that was asked for.
pub fn finish_and_loop(take filled: LoopEncoder) -> Player {
  spec header = plain_header_of(old filled)
  spec wanted = wanted_by(old filled)

  claim succeeds == wanted.fits(header.length)
  claim if succeeds {
    is_looping(result)
      and result.length() == header.length
      and result.loop() is some(region)
      and wanted.asks_for(region, header.length)
  }

  Player.open_looping(filled.finish())
}

// Writes a frame with any footer after any other frames, and reads it as the player does.
pub fn write_and_read(
  spectrum: Spectrum,
  placements: Placements,
  ending: Footer,
  allowance: Allowance,
  take out: List<u8>,
) -> Frame {
  spec levels = bands.measure_levels(spectrum)
  spec chosen = clues.choose(placements, levels, allowance)

  // The player finds the levels, spreads, precisions and directions that the encoder chose.
  claim result.levels == levels
  claim every band in 0..band_count { result.clues[band].is_stored_form_of(chosen[band]) }

  // So a band that was held to be more diffuse is never played with a finer direction.
  claim every a in 0..band_count {
    every b in 0..band_count {
      if result.levels[b] > 0 and placements[a].diffuseness >= placements[b].diffuseness {
        result.clues[a].precision <= result.clues[b].precision
      }
    }
  }

  start = out.size
  frame.write(spectrum, placements, ending, allowance, edit out)
  frame.read(out[start..], allowance)
}

// A footer can make a frame's directions coarser. Whatever it says, the rules for them still hold.
pub fn choose_and_coarsen(
  placements: Placements,
  levels: Levels,
  allowance: Allowance,
  cut: Cut,
) -> Clues {
  claim every a in 0..band_count {
    every b in 0..band_count {
      if levels[b] > 0 and placements[a].diffuseness >= placements[b].diffuseness {
        result[a].precision <= result[b].precision
      }
    }
  }

  claim every band in 0..band_count {
    if levels[band] > 0 and placements[band].diffuseness <= 0.5 { result[band].precision > 0 }
  }

  claim every band in 0..band_count {
    if levels[band] > 0 and placements[band].diffuseness <= 0.01 {
      result[band].precision >= min(allowance / 84 - 3, 9)
    }
  }

  var chosen = clues.choose(placements, levels, allowance)
  clues.coarsen(edit chosen, cut, allowance)
  chosen
}

// A frame that's patched is played with the clues that the encoder chose for the patch, whatever
// footer follows them.
pub fn patch_and_read(
  spectrum: Spectrum,
  placements: Placements,
  ending: Footer,
  allowance: Allowance,
  take patched: Frame,
  take out: List<u8>,
) -> Frame {
  spec chosen = clues.choose(placements, bands.measure_levels(spectrum), allowance)

  require patched.levels == bands.measure_levels(spectrum)
  claim every band in 0..band_count { result.clues[band].is_stored_form_of(chosen[band]) }

  start = out.size
  frame.write_patch(spectrum, placements, ending, allowance, edit out)
  patched.apply_patch(out[start..], allowance)
  patched
}

// The kind of buffer never changes how many pairs a player plays, where it then is, or how many
// more times it goes round.
pub fn play_both_kinds(
  take one: Player,
  head: Head,
  edit floats: [F32],
  edit whole: [i16],
) -> ProofOnly<Bool> {
  require floats.size == whole.size, whole.size % 2 == 0
  claim result

  var other = copy one
  (count, other_count) = (one.play(head, edit floats), other.play_i16(head, edit whole))
  proof_only(
    count == other_count
      and one.position == other.position
      and one.length() == other.length()
      and rounds_left(one) == rounds_left(other)
  )
}

// Something that a caller did with a player, before the call that a claim is about.
pub type Step = play(Head, Size) | play_i16(Head, Size) | seek(Size)

// A gap in the pressure plays as exact zeros, apart from under 2,048 samples at each end. That
// holds however the samples were pushed, and whatever the player did before, in either kind of
// buffer. It returns where it played.
pub fn play_gap(
  take filled: Encoder,
  steps: [Step],
  head: Head,
  edit out: [F32],
  edit whole: [i16],
) -> Size {
  spec samples = samples_of(old filled)

  require out.size % 2 == 0, whole.size == out.size
  claim succeeds and every i in 0..out.size {
    if is_silent_during(samples, result + i / 2 - 2_047, result + i / 2 + 2_048) {
      out[i] == 0.0 and whole[i] == 0
    }
  }

  spec header = header_of(filled)
  recording = filled.finish()
  spec bytes = recording
  var listener = Player.open(recording)
  for step in steps {
    match step {
      :play(earlier_head, pairs) => {
        var ignored = List.filled(2 * pairs, F32(0))
        _ = listener.play(earlier_head, edit ignored)
      }
      :play_i16(earlier_head, pairs) => {
        var ignored = List.filled(2 * pairs, i16(0))
        _ = listener.play_i16(earlier_head, edit ignored)
      }
      :seek(position) => if position <= listener.length() { listener.seek(position) }
    }
  }

  start = listener.position
  var twin = copy listener
  _ = twin.play_i16(head, edit whole)
  count = listener.play(head, edit out)
  prove every i in 0..2 * count {
    if is_silent_during(samples, start + i / 2 - 2_047, start + i / 2 + 2_048) {
      container.is_silent_at(bytes, header.allowance, start + i / 2)
    }
  } by {
    gap_is_stored(bytes, header, samples, start + i / 2)
  }

  start
}

proof fn gap_is_stored(recording: [u8], header: Header, samples: [F32], position: Int) {
  require encoder.stores_silence(recording, header, samples), 0 <= position < header.length
  require is_silent_during(samples, position - 2_047, position + 2_048)
  claim container.is_silent_at(recording, header.allowance, position)
}

// Silence of any length is accepted, and decodes to that many exact zeros.
pub fn play_silence(
  samples: [F32],
  sample_rate: SampleRate,
  options: Options,
  head: Head,
) -> List<F32> {
  require samples.size % 4 == 0 and samples.all(sample => sample == 0.0)
  claim succeeds and result.size == samples.size / 2 and result.all(sample => sample == 0.0)

  recording = dirac.encode(samples, sample_rate, options)
  var listener = Player.open(recording)
  var out = List.filled(2 * listener.length(), F32(1))
  _ = listener.play(head, edit out)
  out
}
