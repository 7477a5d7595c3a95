# Notes

## Rules that must always hold
README.md gives the limits of rules 6 and 7, and says what a lone source and a steady tone are.

1. Every frame fits its bit allowance.
2. Among a frame's bands that have sound, a more diffuse one never gets a finer direction than a sharper one. Their spreads are compared after they've been held steady.
3. Silence decodes to exact zeros, in either kind of buffer, and even across a loop's join.
4. A player that doesn't loop plays exactly the recording's length, whichever way the head turns. The kind of buffer never changes where any player is, or how long it plays.
5. Playback uses a fixed amount of memory, however long a loop's fade is or it plays.
6. A sound is heard where it was in the world, and as loud as it was, whichever way the head turns. So it's on its own side, and a mirrored scene is heard as the mirror image. Wash stays all around and favors neither ear, whatever share of the sound is direct, and it never pushes a tone that stands out in its band to one side.
7. A tone stays a tone, if it's a lone source of any length, or is steady and has half of its band's power. Only other tones may flutter. A steady tone keeps its side and its pitch beside a tone in another band, and holds its level in each ear while it holds still.
8. A loop's join can't be heard, and never gains or loses a sample, whichever way the head turns. Played without looping, a recording gives exactly what it would have without its loop.
9. In 16 bits, a faint sound is neither lost nor distorted, and one that's too loud never wraps around.
10. A damaged recording is refused, and no recording can crash the player. A saved loop that's impossible is damage, whatever the checksum says.

## Other rules
Frames:
- An allowance is rounded down to whole bytes, and every frame is padded to that size, even a silent one.
- Silence is judged on the pressure channel alone. A band of it that's below about -138 dB is silent, and stores neither a spread nor a direction.
- If a frame's directions don't fit their share of it, all of them get coarser together. While a lone source is the loudest sound, they stay that coarse, apart from getting finer once, 16 frames later. The most diffuse bands store no direction.
- What there are no bits for is played as noise of about the right level, starting with the highest bands.
- Versions of this package from before borders could move play a newer recording as if none had.

What's heard:
- Stereo is panned by level, with no model of a head. So a source in front and its mirror image behind sound the same until the head turns.
- A band's spread and direction have slack, so that they don't flicker. A slow change is heard a little late, and a partly direct sound's ratio of wash can be out by a factor of 1.45 before it's rounded.
- A band has one direction, so two sounds that share a band are heard as one wider sound. The border between two bands moves by up to 23 Hz, to part two sounds or to clear a tone.
- Below 6 kHz, a sound that's mostly direct has its width as a difference of phase between the ears, which sways every 0.7 seconds. It's a little narrower than the input, and has no width below 23 Hz.
- A click that has no direction can have a faint echo up to 21 ms before it, even at the largest allowance.
- The wash within about 60 Hz of a steady tone is heard where the tone is, from up to a second before the tone until a second after it.
- Noise that repeats exactly, more than about twice a second, can count as many steady tones, and then loses its width.
- Samples that are played as floats aren't clipped, and can pass full scale.
- The end of a recording doesn't fade.

Dither:
- After a seek, the dither depends only on the recording and the position, so seeking back plays the same hiss again.
- Two recordings share their dither if they have the same length and the same middle frame, such as a silent one.

Loops:
- A loop with no fade joins its samples as they are, so if its end doesn't lead into its start, that step is heard.
- A looping player that seeks into the fade hears the fade from there. One that seeks to the start hears it as it follows the intro.
- After a join, low directions follow on from the loop's end for 0.9 seconds, or 0.65 at the least allowance. From there on they're those of the first pass, in which about 1% of the intro's direction may be left.
