# Notes

## Open questions about the spec
- **How long does a tone have to last to be steady?** We take about a second. A shorter one can still be pushed aside, as README.md says.
- **Should a tone whose pitch wanders, as a fan's does, count as steady?** We promise only the small swings that README.md gives, which are under 1 Hz. A wider one can be pushed aside by several dB. Keeping it in place, unchanged, would take a player that follows a tone's pitch.
- **Which is worse for a short or wandering tone: to lean to one side, or to flutter?** The player can't tell it from narrow wash. We let it lean where its band is mostly direct, and flutter where its band is mostly wash. Without the test of diffuseness in `wash_sign`, fans would be centered within 1 dB, and would all flutter. Someone should listen.
- **Does a tone have to survive however faint it is beside the other bands?** We promise 30 dB. More takes a larger allowance, or a new format that keeps some bits for each band's peak.
- **Is the mirror image of a tone heard over mirrored wash, or the same wash?** We take mirrored. Over the same wash, chance in the stored clues puts about one pair in a hundred 5 to 8 degrees apart, over four seconds. Those are tones below about 400 Hz.
- **Should a loop be seamless?** A hum or a deep rumble can tick at the join. The encoder takes a recording to start and end in silence, and a seek starts the wash afresh. A seamless loop would take an option that encodes and plays the end as leading into the start.
- **Does a recording of a few milliseconds have to keep its loudness?** We take no. One of 5 ms can lose 2 dB at the default allowance and 6 dB at the least, since the noise that stands in for missing detail is spread over two whole frames.
- **Is it acceptable that a low sound that moves is heard up to 0.2 seconds behind?** We take yes. With less averaging, low wash would seem to have a direction.

## Rules that must always hold
1. Every frame fits its bit allowance.
2. A more diffuse band never gets a finer direction than a sharper one in the same frame.
3. Silence decodes to exact zeros.
4. Playback is exactly as long as the recording, whichever way the head turns.
5. Playback uses a fixed amount of memory.
6. A sound stays where it was in the world, and as loud as it was, while the head turns. README.md says how exactly, for each allowance.
7. A damaged recording is refused, and no recording can crash the player.
8. Wash never pushes a tone that stands out in its band to one side, whichever way the head turns. README.md says which tones those are.
9. A tone stays a tone, and wash stays all around. README.md says what happens to a sound that's between the two.

## Other rules
- Stereo is panned by level, with no model of a head. So a source in front and its mirror image behind sound the same until the head turns.
- A silent band stores neither a spread nor a direction, and rule 2 compares the bands that have sound.
- Silence is judged on the pressure channel alone. A band of it that's below about -138 dB is silent.
- An allowance is rounded down to whole bytes, and every frame is padded to that size, even a silent one.
- Directions take at most a quarter of a frame. If they'd need more, all of them get coarser together. The most diffuse bands store no direction.
- What there are no bits for is played as noise of about the right level, starting with the highest bands.
- A click that has no direction can have a faint echo up to 21 ms before it, even at the largest allowance.
- A new head angle fades in over the next whole frame, so a turn is complete within 2,048 samples.
- A band has one direction, so two sounds that share a band are heard as one wider sound.
- The wash within about 60 Hz of a steady tone is heard where the tone is, from up to a second before the tone until a second after it.
- Noise that repeats exactly, more than about twice a second, can count as many steady tones, and then loses its width.
- The bands are fixed fractions of the sample rate, and are chosen for 44.1 and 48 kHz. Nothing is resampled.
- Played samples aren't clipped, and can pass full scale.
- A seek doesn't fade, and nor does the end of a recording.
