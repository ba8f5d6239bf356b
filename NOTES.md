# Notes
There are no open questions. README.md explains the words that are used here, and its limits say where these rules fall short.

## Rules that must always hold
1. The microphones' gains never add up to more than the total, at any sample. That's their plain sum, with any fill and rests.
2. A muted track contributes nothing. What it has while it's muted is left out of every noise figure, and one that's muted throughout has no effect on the mix.
3. An engineer's override always beats the automatic choice. It's the whole gain, and no trim, evening or depth changes it.
4. The mix has exactly the input's length and timing. The block size changes no sample, fault or suggested trim.
5. An actor who speaks is heard from the first sound of the line, and neither evening nor a depth takes gain from them during it. Rustle doesn't open a microphone, or move one from its rest. The exception is a tight crowd that talks on with no pause, as far as README.md's limits say.
6. The background noise holds within 2 dB of the room level, in lines and pauses alike, at any depth. With evening off, that's only for microphones whose noise is alike. The exceptions are:
   - From 0.5 s before a noisier microphone's line to 1 s after it.
   - Under an override that brings more.
   - Where too little is left to fill it.
   - For half a second where a line's echo opens a much quieter microphone, since a soft voice straight after a line has to be heard.
7. A failed microphone is reported, and doesn't spoil the other tracks. Thick damage reaches the mix only under an override. A dropout never takes the room's sound with it, even when overridden, while another microphone is fit to carry it and the total allows.
8. A microphone that falls under the silence level is reported. One whose noise is 3 dB or more over it is never `silent` because of that level, though deep rumble needs the margins in README.md's limits.

## Other rules

### Opening and closing
- Under the total, the open microphones share a fixed power. Setting `solo_gain` to the total hands out all of it, all the time. No gain or total can be over 8 times unity (+18 dB).
- A microphone starts to open 280 ms before its speech is recognized, and starts to close 250 ms after the last vowel, or 550 ms with evening. It fades in over 40 ms and out over 100 ms.
- A voice has to be 9 dB over its microphone's noise to start a line, and 6 dB to go on with it within 2 s.
- In the first 3 s that a microphone is alive, its noise is also taken from their softest moment, if that's from -50 to -35 dB. A voice has to be over 8 dB louder than that.
- A long line raises its microphone's noise estimate, which can hide a soft vowel. Within 0.8 s of its speech, such a vowel still keeps its bleed from opening another microphone.
- A rustle in the 180 ms before speech is taken for a consonant.
- A rustle or a new hiss goes on for as long as it keeps its microphone's noise 12 dB over what it was, whether it starts in a pause or a line. Its microphone is closed within about 0.7 s of the last vowel, with any evening.
- With evening off or nothing to even, a scene starts on the quietest microphone, and the last speaker's carries each pause. If that one rustles, dies or is edited, the one whose noise is most alike takes over.

### Edits
- An edit may run past the scene's end, and one that starts just at the end still takes in the last frame.
- Overrides on different tracks count toward the total together at any point that both take in, even if they share no sample. One that's hidden by a mute or a later override doesn't count there.
- An override's noise counts toward the room level, with evening or without, so the automatic microphones are turned down to make room for it. Its gain is measured against its track's trimmed gain, so 257 on a track trimmed by -12 dB counts as fully open. It brings no noise while it's `silent` or thickly damaged, so then only the total limits them.
- A muted track has no say in who is speaking, and its speech doesn't hide the others' pauses.
- `Curves.rows` is public, with a row of gains for each point.

### Faults
- Faults of one kind on one track are listed as one passage if they're within 0.5 s of each other, or 5 s for `noisy`. A `noisy` passage can overlap one of another kind.
- A hum's 3 s may be made of stretches of 0.4 s or more, if they're at one level and the track never gets over 2 dB softer between them, or 3 dB for a hiss. A dropout of under 0.5 s doesn't count as softer. A loud, steady note counts as a hum, along with notes at about its level that are joined to it.
- The silence level leaves out any constant offset, and each track is judged by itself. Within 3 dB of it, or for under 0.1 s, a track may or may not be `silent`. A passage's ends are right to within 50 ms.

### Trims
- Tracks are compared for speech with their trims rounded to whole dB. Gains use the exact trims. A trim that names no track fails with `no_such_track`.
- For a suggestion, a track's voice level is its average power where it has speech and is the loudest track. A microphone has no say while it's `silent`, `noisy` or thickly damaged, so one that hums throughout gets none. While any has failed like that, speech only counts once its track has stayed 7 dB over the third loudest for 50 ms, or over the second if only two are working.

### Evening
- A noise figure leaves out speech, rustle and faults. A microphone that can't be measured counts as being at the room level, and a track that's muted throughout has no say in that level. A median takes the lower of two middles, here and for suggestions.
- In judging whether noises are within 1 dB of one another, evening allows for the error of measuring them: about 1.4 dB in all with 5 s of pauses, and 2 dB with half a second.
- Fill fades in and out, and has no more gain than its microphone's actor would get alone. It never comes from a microphone that's `silent`, `noisy`, thickly damaged, muted or overridden, or within 280 ms of a rustle. A soft rustle that's in most of the unmuted microphones at once is taken for a sound of the room, and doesn't stop it.
- Fill, and any pause, comes from a microphone near the room level if one can carry it, and stays there while it can. One that couldn't be measured is the last choice. If none is fit, the noise dips in a line, and a pause is carried as it would be without evening, though no louder than the room level.

### Rests
- A rest is measured from what its actor would get alone within the total, and rounded to the nearest whole gain. A fade for a line, a pause or fill runs from rest and back to it with no dip.
- A microphone also has no rest within 200 ms of a `noisy` passage, but one that's `clipping` or thinly damaged keeps its rest. At a failure or an edit, it leaves and regains its rest in one frame.
- Where the total or the noise is tight, actors keep their gains, fill gives way as far as rule 6 allows, and only then do the microphones rest lower. They share what's left of the total in proportion.
- Rests may move the noise as little as 0.4 dB, and not 1.5, if the microphones that count as being at the room level are a little off it. With evening off, they all count as being at it. Where a noisier microphone's line or an override brings more than that level, rests are measured against what it brings. They may always add 6% of the room level's power.
