# Notes

## Open questions about the spec
- **Which four channels?** The spec doesn't give their order or scale. We take AmbiX (W, Y, Z, X, with SN3D scaling), and FuMa (W, X, Y, Z, with W 3 dB down) on request.
- **What kind of stereo?** We pan by level, with no model of a head. So a source in front and its mirror image behind sound the same until the head turns.
- **Who sets the bit allowance?** The caller does, once for a recording.
- **Does a silent band have a spread?** We say no. It stores neither a spread nor a direction, and rule 2 compares the bands that have sound.

## Rules that must always hold
1. Every frame fits its bit allowance.
2. A more diffuse band never gets a finer direction than a sharper one in the same frame.
3. Silence decodes to exact zeros.
4. Playback is exactly as long as the recording, whichever way the head turns.
5. Playback uses a fixed amount of memory.
6. A sound stays where it was in the world, and as loud as it was, while the head turns.
7. A damaged recording is refused, and no recording can crash the player.
