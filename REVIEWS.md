# Reviews

## 2027-01-09, of 78088f0
I called the package from optimized programs that aren't committed.
- 1,600 drawn scenes of 2 to 20 tracks, with and without a depth, checking the noise, the actors' gains and the fades. No depth took gain from a line.
- 6,000 scenes of odd samples, from no tracks to 33, with extreme settings, edits, trims and depths. None panicked, the block sizes changed nothing, and curves that were handed back as overrides came out the same.
- Failed microphones that meet edits, suggestions and a depth, and most of the limits that README.md names.
- The benchmark's hour, which takes 3 s with no depth and 5 s with one.

The inputs below are made with `Stage`, `speak` and `Take.noise` from tests/takes.tests. Unless one says otherwise, it has six tracks at 16 kHz, with noise at -62 dB, seed 1 and the usual settings. Times are in seconds.

### Bugs, worst first
1. **One failed microphone spoils the other tracks' suggested trims.**
   - Input: 20 s, with `speak(3, 1.0, 11.0)`, `speak(1, 12.0, 15.0)` and `speak(0, 16.0, 19.0)`. Track 3 is zeros from 2 to 10 s.
   - Right: about 0 dB for tracks 0, 1 and 3, as without the dropout, and nothing for 2, 4 and 5, whose actors never speak. The microphones are matched, and a failed one mustn't spoil the others (rule 7).
   - Seen: -9.8, -9.6 and -14.2 dB for tracks 0, 1 and 3, and about 0 for 2, 4 and 5. With those trims, as in README.md's example, the gains at 13 s are `[0, 169, 520, 0, 513, 512]`. So actor 1 is 16 dB down, under three bystanders' microphones. A `:hum` cue on track 3 throughout, in place of the dropout, gives -11 dB for tracks 0 and 1.
2. **An overridden microphone that drops out takes the room's sound with it.**
   - Input: 10 s, with `speak(1, 1.0, 3.0)`, `speak(4, 8.0, 9.5)` and `Override.steady(2, 0, 160_000, 1024)`. Track 2 is zeros from 2 to 7 s.
   - Right: the override holds, and another microphone carries the pause at -62 dB (rules 6 and 8). Five are fit to, and half the total is free. That's what happens if track 0 is trimmed by 0.1 dB.
   - Seen: the dropout is reported, but the gains at 5 s are `[0, 0, 1024, 0, 0, 0]`, and the mix has 3.6 s of exact zeros. With a depth of 20 dB, the pause is at -75 dB.
3. **Talk on a muted track turns off the evening of the whole scene.**
   - Input: 20 s, with noises of -68, -62, -52, -62, -60 and -64 dB, `speak(2, 0.2, 3.0)`, `speak(0, 7.0, 10.0)` and `speak(2, 12.0, 14.0)`. Actor 5 has left the set, and talks from 2 to 20 s in track 5 alone. The edit is `Mute { track: 5, from: 16_000 }`.
   - Right: -62 dB in the pauses and in actor 0's line, as when actor 5 is quiet or the mute starts at 0. All of the talk is muted, so it should contribute nothing and have no say in who is speaking (rule 2), and the scene has 12 s of pauses (rule 6).
   - Seen: -52 dB through both long pauses, and -68 dB in actor 0's line. Nothing is reported.
4. **With a depth, a microphone can drop to its rest with no fade.**
   - Input: 10 s of eight tracks, where track 0's noise is -54 dB, with `speak(0, 1.0, 4.0)` and a depth of 12 dB.
   - Right: it fades back down to rest, as the ticket and NOTES.md say. With no depth, it goes 1024, 945, 866 and so on, for over 100 ms.
   - Seen: at about 4.56 s, track 0 goes from 1024 to 256 in one frame of 8 ms. With twelve tracks, track 0 at -65 dB and a depth of 20 dB, its first step is from 1024 to 555.

### For the owner to decide
These are named in README.md or NOTES.md, or are near something that is, but could hurt a user.
- **A depth does little for a crowded scene.** With 24 tracks, 20 dB and the usual total, microphones rest at 44 beside one speaker, 13 beside three and 0 beside four. So a whisper vanishes again, with no warning.
- **Noise that the microphones share adds up at rest.** With the same -62 dB noise in all of ten tracks, a depth of 20 dB raises the mix's to -56 dB. Rule 6 only holds for separate noises, and a real room's are partly shared.
- **Rests dip in a cross-fade even with plenty of the total.** With noises of -65, -54, -70 and -62 dB, `speak(3, 1.0, 4.0)`, `speak(2, 4.6, 7.0)`, a total of 8192 and a depth of 12 dB, track 1 goes from 247 to 173 and back within 60 ms. README.md only warns of that where the total is nearly used up.
- **A depth can take the noise just past 2 dB.** In 29 half seconds of the drawn scenes it did, where it held with none. The worst was 2.8 dB low, and all but one were with `:to_noisiest` and the usual total.
- **A muted passage counts toward its track's noise figure.** Of two tracks, one is muted from 4 s of 20, and is 16 dB quieter from there on. The pauses after that fall from -62 to -78 dB.
- **Some failed microphones are opened as speech, and not reported.** A hum of 2.5 s takes 724 and turns the real speaker down to 724. A buzz that pulses twice a second stays open for the whole scene, at 1024 in the pauses.
- **A hum that starts under a long line is found late.** One at -12 dB from the studio's usual, from 2 s, beside a raised voice from 1 to 12 s, is reported from 12.1 s. With a depth, it's in the mix until then.
- **An actor who speaks over their own loud hum is heard only as bleed.** All five other microphones open, and theirs is shut for much of the line.
- **A soft actor is cut.** At 12 dB under another for 6 s, theirs was under 300 for 27% of the line. README.md says a tenth to a fifth.
- **A set at -90 dB has digital silence in its pauses,** with or without a depth, unless the silence level is lowered.
- **A drawn dip between two points is lost,** and the edit is accepted.

## 2027-01-09, a second review, of 3efdac4
I looked where the first review didn't, again from optimized programs that aren't committed. The code hasn't changed, so its four bugs still stand.
- Other sounds: long rustles, songs, voices from 75 to 800 Hz, words of 0.12 s, rumble, offsets, random bits, and a track that's up to 40 ms late.
- 900 drawn scenes at 8, 16 and 44.1 kHz, with a bystander who rustles at any time. No line was cut, and no fault was reported. Only bug 4 showed.
- One scene at seven rates from 8 to 192 kHz, also with its tracks reversed. Rooms from -95 to -35 dB, and one microphone with hiss or hum on each side of the `noisy` level.
- Short mutes inside a line, and handing back one track's curve.
- Speed, which was fine: 640 tracks, hours with NaNs, subnormals or 200,000 faults, and an hour with 500 whole-scene overrides and 50,000 mutes. The slowest step took 3 s.

The inputs are made as in the first review, and `uneven` means noises of -68, -62, -52, -62, -60 and -64 dB. All the sound was synthetic.

### Bugs, worst first
1. **With matched microphones, a long rustle stays in the mix at full gain after its actor's line.**
   - Input: 20 s, with `speak(2, 5.0, 8.0)` and `Cue { ..rustle(2, 1.0, 20.0), decibels: -10.0 }`, as when an actor speaks while walking.
   - Right: another microphone carries the pause at -62 dB (rules 5 and 6). NOTES.md says that one takes over if the last speaker's rustles. That's what happens if track 0 is trimmed by 0.1 dB.
   - Seen: track 2 has 1024 to the end of the scene, so the 12 s pause is at -31 dB, only 8 dB under the line. Nothing is reported. It happened with all of ten seeds, for rustles at -6, -10, -15 and -20 dB, but seldom if the rustle began at 4 s or later.
2. **A sung tune is shut out, and working microphones are reported as failed.**
   - Input: 8 s. From 2 s, actor 3 sings a major scale up from 220 Hz, as eight joined sine notes of 0.5 s at -24 dB. It reaches the other tracks 15 dB down and 5 ms late.
   - Right: track 3 opens, and there's no fault (rule 5). NOTES.md gives up a note that's held for 3 s, and notes that are joined to it, but no note here lasts over 0.5 s.
   - Seen: track 3 has 0 throughout, and all six tracks are `noisy` from 2.1 to 6 s. The tune is heard only as bleed, at -39 dB, and a depth of 20 dB doesn't help. I also tried songs of four 4 s phrases, with breaths, vibrato, a second harmonic and notes of 0.3 or 0.5 s. With notes up to 3 dB louder or softer, all 40 were reported, and the singer's microphone was shut for over nine tenths of the time. With 5 dB, 25 of 40 were cut.
3. **Corrupt data in one track drowns the mix, far over full scale.**
   - Input: 8 s, with `speak(1, 1.0, 7.0)` and a depth of 20 dB. Track 3 is random bits from 2 to 5 s, as from a bad stretch of a float file: `F32.from_bits(u32(rng.below(1 << 32)))`, with `random.new(1)`.
   - Right: actor 1's line at -26 dB, as with no depth. A failed microphone mustn't spoil the other tracks (rule 7). NOTES.md lets a `damaged` one rest, but README.md says that the damage is played as silence.
   - Seen: track 3 rests at 102, and those 3 s are at +15 dB, with a peak of 100 times full scale. With a depth of 48 dB they're still 12 dB over the line. With no depth, 1,024 such samples at 2 s in the speaker's own track are reported as `damaged`, but 40 samples of the mix are over full scale, with a peak of 777.
4. **At 8 kHz, a rustle in a scene's first moments opens its microphone.**
   - Input: 6 s at 8 kHz, with `Cue { ..rustle(2, 0.0, 3.0), decibels: -10.0 }` and `speak(1, 4.0, 5.5)`.
   - Right: track 2 stays shut (rule 5), as it does at 11,025 Hz and up, or if the rustle starts at 0.2 s.
   - Seen: track 2 is open from 1 to 3 s, and the mix is at -31 dB there, not -62. It opened with 18 of 20 seeds.

### For the owner to decide
These are named in README.md or NOTES.md, or are near something that is, but could hurt a user.
- **Muting a cough turns its actor down beside the mute.** With `speak(1, 1.0, 5.0)` and track 1 muted from 3 to 3.3 s, all six microphones open. Actor 1 then has 341 until 3.55 s, which is 9.5 dB down. A mute of 0.2 s doesn't do it.
- **Handing back one curve unchanged turns the speaker down.** With `uneven` and `speak(0, 1.0, 4.0)`, track 1 fills in. Passing `curves.points(1)` back as its override takes actor 0 from 1024 to 774 for the line. README.md gives that as the way to edit a curve.
- **A microphone whose gain jumps takes over the mix, though it's reported.** With `speak(1, 1.0, 4.0)` and `speak(4, 6.0, 9.0)`, track 3 is 30 dB hot from 0.5 s on, and clips. It's listed as `noisy` and `clipping`, but has 1024 in actor 1's line, and actor 1 has 0. The mix is 14 dB too loud.
- **A short, loud hum shuts the speaker out.** The first review saw one share the gain. At 20 dB over the usual, for 2.5 s, it has 1024 and the speaker 0, and the mix is at -7 dB. It isn't reported, and its track gets a suggested trim of -16 dB.
- **A new hiss carries the pauses.** With matched microphones, a hiss of -45 dB that starts in track 3 at 2 s is in the mix at full gain from actor 3's line until the next actor's. That's 17 dB over the room. README.md only warns of it in fill and at rest.
- **A deep, dull voice is cut.** With harmonics that fall 12 dB an octave before the vowel's resonances, a voice at 85 Hz was open for 39% of its line, and one at 75 Hz never. At 95 Hz, or with 9 dB an octave, it was nearly always open.
- **Lowering the silence level doesn't help a set at -95 dB.** Even with `:under(-100.0)`, every track's pauses are `silent`. A set at -90 dB is fine with `:no_level`.
