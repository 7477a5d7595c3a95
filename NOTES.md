# Notes

## Open questions about the spec
- **Which four channels?** The spec doesn't give their order or scale. We take AmbiX (W, Y, Z, X, with SN3D scaling), and FuMa (W, X, Y, Z, with W 3 dB down) on request.
- **What kind of stereo?** We pan by level, with no model of a head. So a source in front and its mirror image behind sound the same until the head turns.
- **Who sets the bit allowance?** The caller does, once for a recording.
- **Does a silent band have a spread?** We say no. It stores neither a spread nor a direction, and rule 2 compares the bands that have sound.

## Rules that must always hold
1. Every frame fits its bit allowance.
2. A more diffuse band never gets a finer direction than a sharper one in the same frame.
3. Silence decodes to exact zeros.
4. Playback is exactly as long as the recording, whichever way the head turns.
5. Playback uses a fixed amount of memory.
6. A sound stays where it was in the world, and as loud as it was, while the head turns.
7. A damaged recording is refused, and no recording can crash the player.

## Other rules
- Silence is judged on the pressure channel alone. A band of it that's below about -138 dB is silent.
- A gap within a recording is exact zeros, apart from up to 2,048 samples at each end, where the sound's frames overlap it.
- An allowance is rounded down to whole bytes, and every frame is padded to that size, even a silent one.
- Directions take at most a quarter of a frame. If they'd need more, all of them get coarser together. The most diffuse bands store no direction.
- What there are no bits for is played as noise of about the right level, starting with the highest bands.
- A new head angle fades in over the next whole frame, so a turn is complete within 2,048 samples.
- A band has one direction, so two sounds that share a band are heard as one wider sound. A steady tone in a partly diffuse band can vary by up to 3 dB as the head turns.
- The bands are fixed fractions of the sample rate, and are chosen for 44.1 and 48 kHz. Nothing is resampled.
- Played samples aren't clipped, and can pass full scale.
- A seek doesn't fade, and nor does the end of a recording.
