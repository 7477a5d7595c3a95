# Notes

## Rules that must always hold
1. Every frame fits its bit allowance.
2. A more diffuse band never gets a finer direction than a sharper one in the same frame.
3. Silence decodes to exact zeros, in either kind of buffer, and even across a loop's join.
4. A player that doesn't loop plays exactly the recording's length, whichever way the head turns.
5. Playback uses a fixed amount of memory, however long a loop's fade is or it plays.
6. A sound stays where it was in the world, and as loud as it was, while the head turns. README.md says how exactly, for each allowance.
7. A damaged recording is refused, and no recording can crash the player. A saved loop that's impossible is damage, whatever the checksum says.
8. Wash never pushes a tone that stands out in its band to one side, whichever way the head turns. README.md says which tones those are.
9. A tone stays a tone. That holds for any lone source, however short, and for any steady tone with half of its band's power. Only other tones may flutter. README.md says which sources are lone, and what allowance a steady tone needs.
10. Wash stays all around, and favors neither ear, whatever share of the sound is direct.
11. A loop's join can't be heard, and never gains or loses a sample, whichever way the head turns.
12. Played without looping, a recording gives exactly what it would have without its loop.
13. A faint sound is neither lost nor distorted in 16 bits.
14. A sound that's too loud never wraps around.
15. The kind of buffer never changes where a player is, or how long it plays.
16. A sound is heard on its own side, and a mirrored scene is heard as the mirror image, within README.md's limits.
17. A steady tone keeps its side and its pitch beside a tone in another band. README.md says how close and how unequal they may be.
18. A steady tone that holds still holds its level in each ear.

## Other rules
- Stereo is panned by level, with no model of a head. So a source in front and its mirror image behind sound the same until the head turns.
- A band's spread and direction have slack, so that they don't flicker. A slow change is heard a little late, and a partly direct sound's ratio of wash can be out by a factor of 1.45 before it's rounded. Rule 2 compares the spreads after that.
- A silent band stores neither a spread nor a direction, and rule 2 compares the bands that have sound.
- Silence is judged on the pressure channel alone. A band of it that's below about -138 dB is silent.
- An allowance is rounded down to whole bytes, and every frame is padded to that size, even a silent one.
- Directions take at most a quarter of a frame. If they'd need more, all of them get coarser together. While a lone source is the loudest sound, they stay that coarse, apart from getting finer once, 16 frames later. The most diffuse bands store no direction.
- What there are no bits for is played as noise of about the right level, starting with the highest bands.
- Below 6 kHz, a sound that's mostly direct has its width as a difference of phase between the ears, which sways every 0.7 seconds. It's a little narrower than the input, and has no width below 23 Hz.
- A click that has no direction can have a faint echo up to 21 ms before it, even at the largest allowance.
- A new head angle fades in over the next whole frame, so a turn is complete within 2,048 samples.
- A band has one direction, so two sounds that share a band are heard as one wider sound. The border between two bands moves by up to 23 Hz, to part two sounds or to clear a tone.
- The wash within about 60 Hz of a steady tone is heard where the tone is, from up to a second before the tone until a second after it.
- Noise that repeats exactly, more than about twice a second, can count as many steady tones, and then loses its width.
- The bands are fixed fractions of the sample rate, and are chosen for 44.1 and 48 kHz. Nothing is resampled.
- Samples that are played as floats aren't clipped, and can pass full scale.
- The dither doesn't repeat when a loop goes round. After a seek it depends only on the recording and the position, so seeking back plays the same hiss again.
- The dither runs on through buffers of floats, so a 16-bit buffer holds the same whichever kind came before it.
- Two recordings have unrelated dither, unless they have the same length and the same middle frame, such as a silent one.
- A seek doesn't fade, and nor does the end of a recording.
- Versions of this package from before borders could move still play a newer recording, but as if none had.
- A loop with no fade joins its samples as they are, so if its end doesn't lead into its start, that step is heard.
- A looping player that seeks into the fade hears the fade from there. One that seeks to the start hears it as it follows the intro.
- After a join, low directions follow on from the loop's end for 0.9 seconds, or 0.65 at the least allowance. From there on they're those of the first pass, in which about 1% of the intro's direction may be left.
