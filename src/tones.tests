import math { tau }
import random

// Judges the last of some frames of a sound, whose sample at each moment is given.
fn steadiness_of(frame_count: Size, sample_at: fn(Int) -> F64) -> Steadiness {
  var signs = Signs(), earlier = mdct.silent_block
  for frame in 0..=frame_count {
    var later = mdct.silent_block, block = mdct.silent_block, spectrum = pulses.silent_spectrum
    for i in 0..frame_size { later[i][0] = F32(sample_at(frame * frame_size + i)) }
    mdct.forward(earlier, later, edit block)
    earlier = later

    for bin in 0..frame_size { spectrum[bin] = block[bin][0] }
    if frame > 0 { signs.push(spectrum) }
  }

  signs.steadiness()
}

// Each bin of this has a power of 1.
fn noise(seed: Int) -> List<F64> {
  var rng = random.new(seed)
  List.filled_by((span + 1) * frame_size, _ => rng.normal())
}

// A tone with the power of four bins of that noise. Bin n is centered on the position n + 0.5.
fn tone_at(position: F64, time: Int) -> F64 {
  (8.0 / F64(frame_size)).sqrt() * (tau * position * F64(time) / F64(2 * frame_size)).sin()
}

test "a tone in noise is found in its own bins, and hardly anywhere else" {
  (bin, offset) = (each(1, 300, 1_022), each(0.0, 0.25, 0.5, 0.9))
  hiss = noise(bin)
  steadiness = steadiness_of(span, time => hiss[time] + tone_at(F64(bin) + offset, time))
  expect steadiness[bin] == 1.0 and steadiness[if offset < 0.5 { bin - 1 } else { bin + 1 }] == 1.0
  expect steadiness.sum() < 8.0
}

test "a bang doesn't hide a tone" {
  hiss = noise(1)
  steadiness = steadiness_of(span, time => {
    tone_at(10.3, time) + hiss[time] * if 30_000 <= time < 33_000 { 1_000.0 } else { 1.0 }
  })

  expect steadiness[10] == 1.0
}

test "noise has hardly any tones, however little of it there is" {
  hiss = noise(each(1..=4))
  expect steadiness_of(each(1, 3, 10, 30, span), time => hiss[time]).sum() < 5.0
}

test "silence has no tones" { expect steadiness_of(span, _ => 0.0) == no_tones }

test "a frame is judged by a whole span around it, as far as the recording goes" {
  frame_count = each(1, 63, 64, 65, 200)
  for frame in 0..frame_count {
    (start, end) = frames_to_judge(frame, frame_count)
    expect end - start == min(span, frame_count)
    expect start <= max(frame - 24, 0) and end > min(frame + 24, frame_count - 1)
  }
}

test "saved tones are added to those that were found, and a doubtful one counts" {
  var judged = no_tones, found = no_tones, saved = List<u8>()
  (judged[0], judged[9], judged[1_023]) = (1.0, 0.1, 1.0)
  save(judged, edit saved)
  expect saved[..2] == [1, 2] and saved[127] == 128

  found[500] = 0.5
  add_saved(saved, edit found)
  expect [0, 9, 500, 1_023].map(bin => found[bin]) == [1.0, 1.0, 0.5, 1.0] and found.sum() == 3.5
}
