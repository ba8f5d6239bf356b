# Notes

## Rules that must always hold
1. The microphones' gains never add up to more than the total, at any sample, with any trims, evening and depth. That's their plain sum, with the resting gains.
2. A muted track contributes nothing.
3. An engineer's override always beats the automatic choice. It's the whole gain, and no trim, evening or depth changes it.
4. The mix has exactly the input's length and timing, whatever block size is used.
5. An actor who speaks is heard from the first sound of the line, and rustle doesn't open a microphone, or move one from its rest. The limit is a tight crowd that talks on with no pause: its actors may lose as much as README.md's Limits says, and a bystander there may be reported as `noisy`.
6. The background noise holds within 2 dB of the room level, in lines and pauses alike, at any depth. The exceptions are from 0.5 s before a noisier microphone's line to 1 s after it, under an override that brings more, where too little is left to fill it, and for half a second where a line's echo opens a much quieter microphone, since a soft voice straight after a line has to be heard. With evening off, it only holds for microphones whose noise is alike.
7. A failed microphone is reported, and doesn't spoil the other tracks.
8. A microphone that falls under the silence level is reported. One that drops out never takes the room's sound with it, even when overridden, while another is fit to carry it and the total allows.
9. A working microphone whose noise is 3 dB or more over the silence level is never reported as `silent` because of that level. Deep rumble needs more: 4 dB if it falls off from 100 Hz, 5 dB from 50 Hz, and about 9 dB from 20 Hz.
10. The faults, the suggested trims and the mix are the same whatever the block size. A track that's muted throughout has no effect on the mix, with any trims, evening and depth.
11. Evening the noise never takes gain from an actor during their line.
12. A depth never takes gain from an actor during their line.
13. A thickly damaged stretch reaches the mix only under an override.
14. What a track has while it's muted is left out of every noise figure.

## Other rules
- Under the total, the open microphones share a fixed power. By default a lone speaker gets 1 of a total of 2, which keeps the noise steady for up to four speakers. Setting `solo_gain` to the total hands out all of it, all the time.
- Overrides that come to more than the total are refused, and the failure says where.
- A mute beats an override.
- A drawn curve is read only at the points, so a dip that falls between two is lost. A mute or a steady override of any length holds.
- `Curves.rows` is public, with a row of gains for each point.
- A microphone starts to open 280 ms before its speech is recognized, and starts to close 250 ms after the last vowel. It fades in over 40 ms and out over 100 ms.
- With evening off or nothing to even, when nobody speaks, the last speaker's microphone stays open. If it rustles, dies or is edited, the one whose noise is most alike takes over. A scene starts on the quietest.
- An overridden microphone counts as an open one, so the automatic ones are turned down to make room for its noise. It brings none while it's `silent` or thickly damaged, so then only the total limits them. Its gain is measured against its track's trimmed gain, so 257 on a track trimmed by -12 dB counts as fully open.
- A muted track has no say in who is speaking, so its actor's bleed can open the microphones nearby. To keep those shut too, override the track to 0 instead.
- Faults are still reported on muted tracks.
- A rustle or a new hiss goes on for as long as it keeps its microphone's noise 12 dB over what it was, whether it starts in a pause or a line. Its microphone is closed within about 0.7 s of the last vowel, with any evening.
- A rustle in the 180 ms before speech is taken for a consonant.
- A long line raises its microphone's noise estimate, which can hide a soft vowel. Within 0.8 s of its speech, such a vowel still keeps its bleed from opening another microphone.
- A voice has to be 9 dB over its microphone's noise to start a line, and 6 dB to go on with it within 2 s.
- In the first 3 s that a microphone is alive, its noise is also taken from their softest moment, if that's from -50 to -35 dB. A voice has to be over 8 dB louder than that.
- A hum's 3 s may be made of stretches of 0.4 s or more, if they're at one level and the track never gets over 2 dB softer between them, or 3 dB for a hiss. A dropout of under 0.5 s doesn't count as softer.
- A note that's held loud and steady for 3 s is taken for a hum, so it's reported and its microphone is closed. So are notes at about its level that are joined to it.
- A `noisy` passage can overlap one of another kind.
- Faults of one kind on one track are listed as one passage if they're within 0.5 s of each other, or 5 s for `noisy`.
- An edit may run past the scene's end, but one that starts after it is refused. So is one whose positions don't increase. One that starts just at the end still takes in the last frame.
- Overrides on different tracks count toward the total together at any point that both take in, even if they share no sample. One that's hidden by a mute or a later override doesn't count there.
- A block whose tracks differ in length is refused. A short track isn't padded.
- No gain or total can be over 8 times unity (+18 dB).
- While an actor speaks over a `noisy` fault, a neighbor's microphone may open as well as their own, or instead of it if the voice is under about 9 dB louder than the hum.
- A trim is from -18 to +18 dB, and the later of two for one track wins. One that's out of range, or names no track, is refused. Trims change no fault.
- Tracks are compared after their trims. A speaker's automatic gain is multiplied by the trim, and speakers are turned down in proportion if the total can't cover that.
- A suggested trim brings a track's voice level to the median, as far as the range allows, and is never applied unasked. A track with under 1 s of speech as the loudest track gets none.
- Each microphone has one noise figure, which leaves out speech, rustle and faults. Muted speech doesn't hide the others' pauses. One that can't be measured counts as being at the room level.
- The room level is the median of the figures, or the noisiest if the caller asks, without tracks that are muted throughout. A median takes the lower of two middles.
- Fill only uses what the speakers and overrides leave of the total. It fades in and out, has no more gain than its microphone's actor would get alone, and never comes from a microphone that's rustling, `silent`, `noisy`, thickly damaged, muted or overridden.
- With no trims, evening changes nothing if the microphones' noises are within 1 dB of one another. It allows for the error of measuring them: about 1.4 dB in all with 5 s of pauses, and 2 dB with half a second.
- Fill, and any pause, comes from a microphone near the room level if one can carry it, and stays there while it can. One that couldn't be measured is the last choice.
- If no microphone is fit to fill a pause, it's carried as it would be without evening, though no louder than the room level. In a line, the noise dips.
- Fill keeps 280 ms clear of a rustle. A soft one that's in most of the unmuted microphones at once is taken for a sound of the room, and doesn't stop it.
- With evening, the last speaker keeps their gain until 550 ms after the last vowel.
- Tracks are compared for speech with their trims rounded to whole dB. Gains use the exact trims.
- Suggestions take no account of edits, and a microphone has no say in them while it's `silent`, `noisy` or thickly damaged. So one that hums throughout gets none.
- A depth is from 12 to 48 dB, and one that's out of range is refused. It changes no fault or suggested trim.
- With a depth, a microphone whose actor isn't speaking rests that far under what its actor would get alone, after the trim and within the total, to the nearest whole gain. It fades up from rest and back down to it, with no dip, for a line, a pause or fill.
- A failed microphone stays right off. It has no rest in a `silent` passage, in thick damage, or within 200 ms of a `noisy` passage, so a whisper there is lost. One that's `clipping` or thinly damaged is still in use, so it rests.
- Nor has a microphone any rest where it's muted or overridden. It leaves and regains its rest in one frame.
- Rests give way to the total (rule 1) and to the noise (rule 6). Actors keep their gains, so fill gives way as far as rule 6 allows, and then the microphones rest lower than the depth says. With the usual total, 40 tracks rest at 26 (-32 dB) beside one speaker, and at 0 beside four.
- Resting microphones share what the others leave of the total, in proportion. So they may dip while two others cross-fade.
- Rests may move the noise 1.5 dB from the room level, or as little as 0.4 dB if the microphones that count as being at that level are a little off it. Within that, fill gives way to them. Past it, those that bring the most noise are turned down first.
- Where a noisier microphone's line or an override brings more than the room level, rests are measured against that. They may always add 6% of the room level's power.
- With evening off, every resting microphone counts as being at the room level.
- A track's voice level is its average power where it has speech and is the loudest track. While any microphone has failed, speech only counts once its track has stayed 7 dB over the third loudest for 50 ms, or over the second if only two are working.
- The silence level leaves out any constant offset, and each track is judged by itself. Within 3 dB of it, or for under 0.1 s, a track may or may not be `silent`. A passage's ends are right to within 50 ms.
