# Reviews

## 2027-01-09, at ca58513
Two bugs were found. All sounds are synthetic, at 48 kHz and in AmbiX, with the default allowance and the head at rest unless it says otherwise. `boom` is the helper in tests/wash.tests, and the other helpers are in tests/scenes.tests. Nobody listened.

### Bug 1: a boom that's partly direct is heard on the wrong side
**Input.** Eight seconds of a boom that's 60% from straight ahead and 40% from all around, like an engine in a hall. Add √0.4 × `boom(75.0, 25.0, 1)` to √0.6 × the pressure channel of `boom(75.0, 25.0, 2)`, placed at 0°.

**Right answer.** The ears are about equal, as the input's left and right are (0.01 dB apart). Rules 6 and 10 say that a sound stays where it was and wash stays all around. README.md says that wash this wide reaches the ears within 2 dB, and what it says wash can push aside is only tones and narrower whistles.

**What it did.** The left ear is 3.9 dB louder, so `heard_angle` is 25° to the left.
- It isn't chance. Five seeds give 3.8 to 4.3 dB. The *left* ear is still about 4 dB louder with the scene mirrored, with the head turned right around, and at an allowance of 16,384.
- With the direct part 30° to the right, it's heard 7° to the **left**. At 45° to the right it's heard in the middle, and at 45° to the left it's heard at 48°.
- The side depends on the pitch. The right ear is louder by 3.5 dB at 125 Hz and by 4.3 dB at 250 Hz. At 1,000 Hz and 30 Hz wide, the left is louder by 2.9 dB.
- At 75 Hz it's over 2 dB from 50% to 90% direct, and within 0.6 dB at 0%, 30% and 100%. It's 2.2 dB for a boom 40 Hz wide, and 0.6 dB for one 75 Hz wide.

### Bug 2: a lone source at 45° flutters at a small allowance
**Input.** 192,000 samples of a 1,000 Hz sine of amplitude 0.2 plus 0.02 × `noise`, as one still source placed at 45°. Round each of the four channels to 16 bits with its own triangular dither, as saving a WAV file would. Encode at an allowance of 512.

**Right answer.** The tone is steady in each ear, even if it's coarsely placed. Rule 9 and README.md say that a lone source never flutters, at any allowance.

**What it did.** In the right ear, the tone's level in each 10 ms jumps over a range of 9.4 dB, about 12 times a second, and 15% of that ear's power is off the pitch. Without the rounding, or at 40°, the range is 1 dB and 0.4% is off the pitch. The range is 5.4 dB at an allowance of 588, 4.1 dB at 672, and 1 dB at the default, where it's otherwise 0.2 dB. A 440 Hz sawtooth at 45° or 135° does the same.

### For the owner to decide
These may be deliberate, but could hurt a user.
- **A click is smeared ahead of itself at the default allowance.** For one sample of 0.5 from straight ahead, at moment 4,416, a quarter of what's played comes over 5 ms early. At the worst moment, -18 dB of it comes over 21 ms early. That could blur drips and footsteps. NOTES.md only warns of a faint echo for a click with no direction. At 8,192 the early part is -37 dB.
- **A recorder's DC offset moves a low sound.** A 60 Hz hum of amplitude 0.01 at 90° to the right is heard at 74° if 0.001 is added to all four channels, at 34° with 0.003, and 7° to the left with 0.01. A band has one direction, as NOTES.md says, but here the other sound is inaudible.
- **A fade can silence a hum,** as README.md warns. In 240,400 samples of 60 Hz, with a start and a fade of 48,000, it drops by 50 dB on every pass. Nothing tells the caller.
- **Sound with no pressure is lost,** as NOTES.md says. One tone from the left and its negative from the right play as exact zeros.

Two other named gaps seem harmless. Recordings of equal length with silent middles do share their dither (their errors correlate by 0.67), but it's at -96 dB. A recording of 1 ms of noise lost 1.7 dB.

### What was tried, and held
- README.md's two programs, from a new project that added the package, and the demo.
- 400 loops against a model, sample for sample through `play_i16`: starts, ends and fades on and beside frame edges, the shortest loops, both layouts, uneven pushes, and random seeks, releases and buffer sizes. Every count and position matched, and no sample was more than 4 steps out at an allowance of 16,384.
- Loudness at five allowances, for tones from 5 Hz to 23,990 Hz, clicks all through a frame, sawtooths and colored noise. All were within 1 dB.
- README.md's table of degrees, with 1,500 directions for each column.
- 1,500 steady tones with half of their band's power, in wash, including short recordings and loops. All were centered within 1 dB and 2° of phase.
- In 16 bits: tones down to a twentieth of a step, samples of 16, a yaw of 1e300, and lengths of 0, 1 and about a frame.
- Times, for wash from full level down to zero. Subnormal samples encode 25 times slower, which is still 55 times faster than real time.

### What's called proved
Three slips were planted together in a copy, and all 232 claims still held. Every band stored the lowest band's direction, the spreads were played as diffusenesses that were out of order, and a looping player read frame 0 for every frame outside its seam. README.md said that the first was ruled out, could be read to rule out the second, and gave the third gap only around the join. The next commit corrects it.
