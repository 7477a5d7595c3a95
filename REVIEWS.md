# Reviews

## 2027-01-09, at ca58513
Two bugs were found. All sounds are synthetic, at 48 kHz and in AmbiX, with the default allowance and the head at rest unless it says otherwise. `boom` is the helper in tests/wash.tests, and the other helpers are in tests/scenes.tests. Nobody listened.

### Bug 1: a boom that's partly direct is heard on the wrong side
**Input.** Eight seconds of a boom that's 60% from straight ahead and 40% from all around, like an engine in a hall. Add √0.4 × `boom(75.0, 25.0, 1)` to √0.6 × the pressure channel of `boom(75.0, 25.0, 2)`, placed at 0°.

**Right answer.** The ears are about equal, as the input's left and right are (0.01 dB apart). Rules 6 and 10 say that a sound stays where it was and wash stays all around. README.md says that wash this wide reaches the ears within 2 dB, and what it says wash can push aside is only tones and narrower whistles.

**What it did.** The left ear is 3.9 dB louder, so `heard_angle` is 25° to the left.
- It isn't chance. Five seeds give 3.8 to 4.3 dB. The *left* ear is still about 4 dB louder with the scene mirrored, with the head turned right around, and at an allowance of 16,384.
- With the direct part 30° to the right, it's heard 7° to the **left**. At 45° to the right it's heard in the middle, and at 45° to the left it's heard at 48°.
- The side depends on the pitch. The right ear is louder by 3.5 dB at 125 Hz and by 4.3 dB at 250 Hz. At 1,000 Hz and 30 Hz wide, the left is louder by 2.9 dB.
- At 75 Hz it's over 2 dB from 50% to 90% direct, and within 0.6 dB at 0%, 30% and 100%. It's 2.2 dB for a boom 40 Hz wide, and 0.6 dB for one 75 Hz wide.

### Bug 2: a lone source at 45° flutters at a small allowance
**Input.** 192,000 samples of a 1,000 Hz sine of amplitude 0.2 plus 0.02 × `noise`, as one still source placed at 45°. Round each of the four channels to 16 bits with its own triangular dither, as saving a WAV file would. Encode at an allowance of 512.

**Right answer.** The tone is steady in each ear, even if it's coarsely placed. Rule 9 and README.md say that a lone source never flutters, at any allowance.

**What it did.** In the right ear, the tone's level in each 10 ms jumps over a range of 9.4 dB, about 12 times a second, and 15% of that ear's power is off the pitch. Without the rounding, or at 40°, the range is 1 dB and 0.4% is off the pitch. The range is 5.4 dB at an allowance of 588, 4.1 dB at 672, and 1 dB at the default, where it's otherwise 0.2 dB. A 440 Hz sawtooth at 45° or 135° does the same.

### For the owner to decide
These may be deliberate, but could hurt a user.
- **A click is smeared ahead of itself at the default allowance.** For one sample of 0.5 from straight ahead, at moment 4,416, a quarter of what's played comes over 5 ms early. At the worst moment, -18 dB of it comes over 21 ms early. That could blur drips and footsteps. NOTES.md only warns of a faint echo for a click with no direction. At 8,192 the early part is -37 dB.
- **A recorder's DC offset moves a low sound.** A 60 Hz hum of amplitude 0.01 at 90° to the right is heard at 74° if 0.001 is added to all four channels, at 34° with 0.003, and 7° to the left with 0.01. A band has one direction, as NOTES.md says, but here the other sound is inaudible.
- **A fade can silence a hum,** as README.md warns. In 240,400 samples of 60 Hz, with a start and a fade of 48,000, it drops by 50 dB on every pass. Nothing tells the caller.
- **Sound with no pressure is lost,** as NOTES.md says. One tone from the left and its negative from the right play as exact zeros.

Two other named gaps seem harmless. Recordings of equal length with silent middles do share their dither (their errors correlate by 0.67), but it's at -96 dB. A recording of 1 ms of noise lost 1.7 dB.

### What was tried, and held
- README.md's two programs, from a new project that added the package, and the demo.
- 400 loops against a model, sample for sample through `play_i16`: starts, ends and fades on and beside frame edges, the shortest loops, both layouts, uneven pushes, and random seeks, releases and buffer sizes. Every count and position matched, and no sample was more than 4 steps out at an allowance of 16,384.
- Loudness at five allowances, for tones from 5 Hz to 23,990 Hz, clicks all through a frame, sawtooths and colored noise. All were within 1 dB.
- README.md's table of degrees, with 1,500 directions for each column.
- 1,500 steady tones with half of their band's power, in wash, including short recordings and loops. All were centered within 1 dB and 2° of phase.
- In 16 bits: tones down to a twentieth of a step, samples of 16, a yaw of 1e300, and lengths of 0, 1 and about a frame.
- Times, for wash from full level down to zero. Subnormal samples encode 25 times slower, which is still 55 times faster than real time.

### What's called proved
Three slips were planted together in a copy, and all 232 claims still held. Every band stored the lowest band's direction, the spreads were played as diffusenesses that were out of order, and a looping player read frame 0 for every frame outside its seam. README.md said that the first was ruled out, could be read to rule out the second, and gave the third gap only around the join. The next commit corrects it.

## 2027-01-09, at 77fed1e
A second look, at what the review above left out. Three more bugs were found, and the code hasn't changed since that review, so its two still stand. The conventions and helpers are the same. A tone is 192,000 samples of a sine, and its angle is from its own strength in each ear, as `hum_in` in tests/hums.tests measures it. Nobody listened.

### Bug 1: two steady tones in different bands move each other, and make a third
**Input.** A 100 Hz hum at 90° to the left and a 50 Hz hum at 90° to the right, each of amplitude 0.1, and nothing else. The bands meet at 93.75 Hz, so each hum has a band to itself.

**Right answer.** Each is heard at its own ear, and is steady. The spec gives each band its own direction, rule 6 keeps a sound where it was, and rule 9 says that a steady tone with half of its band's power stays a tone. NOTES.md only warns of sounds that share a band.

**What it did.** The 50 Hz hum is heard at 35° to the right, and the 100 Hz hum at 54° to the left. A tone at 87.5 Hz that isn't in the input is played only 7 dB below each hum, so the 100 Hz hum beats by 4 dB in the left ear. It's the same at an allowance of 16,384.
- With the 50 Hz hum at an amplitude of 0.03, it's heard on the **wrong side**, 31° to the left.
- It isn't only low sounds. Beside 2,995 Hz at the left (0.1), 3,500 Hz at the right (0.03) is heard 27° to the **left**. Beside 740 Hz, 880 Hz is heard 19° to the left.
- It's worst for a tone within about 20 Hz of a band's edge, though a weaker neighbor is moved from further off: 50 Hz at 0.03 is heard at 66° beside 140 Hz. With 2,900 Hz in place of 2,995, or with 140 Hz in place of 100 in the input above, both tones are within 1° of their places. Either hum alone is right too.

### Bug 2: a passing source is heard on the wrong side, depending on which way it's going
**Input.** One source and no wash, like a car that passes 10 m in front at 50 km/h, from right to left. For t from −3 to 3 seconds, let r = √((14t)² + 10²) and s = 5/r × sin(2π × 250 × (t − r/343)). The channels are s, s × 14t/r, 0 and s × 10/r. Take `heard_angle` over the 50 ms around each moment.

**Right answer.** README.md says that below 400 Hz a moving source is heard where it was up to 0.2 seconds before. The mirrored scene should be heard as the mirror image.

**What it did.** It lags by up to 0.38 seconds going left, and hardly at all going right. It's the same at an allowance of 16,384. Angles are to the left:

| t, in seconds | 0 | 0.2 | 0.4 | 0.6 |
|-|-|-|-|-|
| Where it is | 0° | 16° | 29° | 40° |
| Where it was 0.2 seconds before | −16° | 0° | 16° | 29° |
| Heard | −17° | **−10°** | **4°** | **17°** |
| Heard in the mirrored scene, negated | −2° | 17° | 29° | 40° |

At 320 Hz it's going right that lags. Of 132 passes, from 60 to 385 Hz and both ways, 33 were more than 5° outside README.md's limit, and the worst was 18°. Without the Doppler shift, which is the r/343, both ways at 250 and 320 Hz are within 1° of the limit and mirror each other.

### Bug 3: a steady tone in light wash switches on and off in the far ear
**Input.** A 1,000 Hz tone of amplitude 0.1 at 90° to the left, plus `normal_wash(192_000, 0.1)`. The tone has about 97% of its band's power.

**Right answer.** The tone holds one level in each ear. Rule 9 and README.md say that such a tone doesn't flutter from the default allowance up.

**What it did.** In the right ear, its level over 40 ms jumps between 17 dB below the left ear's and almost nothing, 60 dB below. It switches about 10 times a second, which moves it between 74° and 90°. It's the same at an allowance of 16,384. It takes wash of about this level, and is steady with a deviation of 0.08 or 0.12.

### For the owner to decide
- **At 96 kHz the bands are twice as wide,** as NOTES.md implies, and the encoder accepts that rate without a word. 140 Hz at the left and 50 Hz at the right are both heard in the middle, and so are 250 and 330 Hz. At 48 kHz all four are within 1° of their places. Field recorders often use 96 kHz.
- **Sound that can't be heard adds noise that can.** A 23 kHz tone of amplitude 0.1 raises a faint wash (deviation 0.001) by 25 dB from 18 to 20 kHz. An 8 Hz sway of 0.3 raises one (0.003) by 8 dB from 35 to 200 Hz, or 21 dB at an allowance of 512.
- **Wash that repeats loses its width,** as NOTES.md says. The ears correlate by 0.71 if it repeats ten times a second, and by 0.43 at four times.
- **A click on a recording's very last sample** loses 2.1 dB, or 4.3 dB at 512. README.md's limits are 1.5 and 3.5 dB.

### What was tried, and held
- Pulsing, decaying and beating tones straight ahead in wash, from 60 to 4,500 Hz. All were centered within 0.2 dB.
- A tone's loudness while the head spins at up to 360° a second, and FuMa square waves of ±16. Both were within 0.1 dB.
- A low sound that follows a louder one from the other side. A pause of 50 ms is enough to start it in its place.
- Two clicks from opposite sides, which keep their sides when they're 25 ms apart or more.
- 60 loops of a hiss in wash, at random head angles, against one long recording. Every 50 ms was within 0.5 dB and 10°, near a join or not.
- Three hours at an allowance of 16,384, which is 1 GB. It encoded in 13 seconds, and each seek and play took 0.7 ms. Pushing a loop one moment at a time takes under twice as long as pushing it in bulk.
