# automix
A package that makes a rough dialogue mix from dozens of body microphones. It opens the ones whose actors are speaking, keeps out rustle and the other actors' bleed, and holds the background noise steady. You get the mix, gain curves that you can edit, a list of passages where a microphone seems to have failed, and suggested trims for microphones that aren't matched.

Add it with `stet add PATH_TO_THIS_FOLDER studio/automix`. It takes and returns samples, and reads no files. A track is a `List<F32>` with 1.0 as full scale, at 8 to 192 kHz.

```stet
import studio/automix { Edits, Mute, Override }

fn rough_mix(tracks: [List<F32>]) -> List<F32> {
  edits = Edits {
    mutes: [Mute { track: 2 }],
    overrides: [Override.steady(0, 48_000, 96_000, automix.unity / 2)],  // -6 dB for a second
  }

  mix = automix.mix(tracks, 48_000, edits)
  for fault in mix.faults {
    Console.print("track {fault.track} is {fault.kind.name} from sample {fault.from} to {fault.to}")
  }

  mix.samples
}
```

A scene that's too long for memory goes through twice, in blocks of any size. A block has one list of samples for each track.

```stet
import studio/automix { Listener }

fn long_mix(blocks: [List<List<F32>>], track_count: Size) -> List<F32> {
  var listener = Listener(track_count, 48_000)
  for block in blocks { listener.push(block) }
  scene = listener.finish()  // This has the faults and the suggested trims.
  curves = automix.plan(scene)  // After an edit, start again from here.

  var samples = List<F32>()
  for block in blocks { samples.append(automix.render(curves, block, samples.size)) }
  samples
}
```

## The demo
`stet build demo/main.stet -o tmp/demo && tmp/demo` mixes a made-up scene, and draws the gains.

```text
Mixed 12.0 s.
Helena   ··█████████████▃····························███████████·····
Otavio   ██·············████████▆▆▆▆▆▆▆▆▃····························
Bia      ·······················▆▆▆▆▆▆▆▆██████··················█████
Nando    ····························································
Celeste  ····························································
Rui      ·····································███████▃···············
Nando's microphone is silent from 2.0 s to 4.5 s.
Celeste's microphone is noisy from 5.1 s to 12.0 s.
```

Otavio's microphone carries the room until Helena speaks. Bia's stays shut while her clothes rustle, then shares with Otavio's, and is opened by an override at the end.

## Gains and edits
A `Gain` is a whole number, and `unity` (1024) leaves a signal as it is. Positions are in samples.

| To | Use |
|-|-|
| Silence a track, or a part of it | `Mute { track, from, to }`. Without `from` or `to` it runs to that end of the scene |
| Hold a track at a gain | `Override.steady(track, from, to, gain)` |
| Edit a curve | Get its corners from `curves.points(track)`, change them, and pass any run of them back as `Override { track, points }` |
| Read every track's gain at a sample | `curves.gains_at(sample)` |
| Change the total, or a lone speaker's gain | `Settings { total_gain, solo_gain }`, which start at 2 and 1 times unity |

Gains are set at points about 10 ms apart, and move in straight lines between them. An edit takes in the points on both sides of it, and a drawn curve is read only at the points. So for anything shorter, such as a click, use a mute or a steady override. A mute beats an override, and a later override beats an earlier one. Overrides that add up to more than the total at any point are refused. So to hand the whole total from one track to another, leave two frames between their overrides.

## Microphones that aren't matched
`mix` and `plan` take a `Balance`, which has the trims and says how to even the noise. Changing it needs no second listen.

```stet
import studio/automix { Balance, Trim }

fn balanced_mix(tracks: [List<F32>]) -> List<F32> {
  scene = automix.listen(tracks, 48_000)  // Or use a Listener.
  trims = scene.suggested_trims + [Trim { track: 4, decibels: -12.0 }]
  curves = automix.plan(scene, balance: Balance { trims, evening: :to_noisiest })
  automix.render(curves, tracks, 0)
}
```

### Trims
A trim is from -18 to +18 dB, and the later of two for one track wins. Tracks are compared after their trims, and a speaker's automatic gain is multiplied by theirs, which the curves show. If the total can't cover that, the speakers are turned down in proportion, so a trim of over +6 dB needs a larger `total_gain`. An override is the whole gain, and isn't trimmed. Trims change no fault.

A trim that names no track fails with `no_such_track`. Its level is a `TrimLevel`, so one that's out of range doesn't compile, or panics if it's computed. Check a number from a user with `TrimLevel.of`.

A scene's `suggested_trims` are never applied unasked. A track's voice level is its average power where it has speech and is the loudest track. The suggestion brings that to the median of those levels, as far as the range allows. A track with under 1 s of such speech isn't listed. **This can't tell a soft actor from a weak microphone,** so it would raise a part that's meant to be played softly.

A microphone has no say while it's `silent`, `noisy` or thickly damaged, and its actor is only heard as bleed, which is alike in several others. So **while any microphone has failed, speech only counts once its track has stayed 7 dB over the third loudest for 50 ms,** or over the second if only two are working. That can't always tell whose voice it is. A microphone still takes the bleed for its own actor's if it's the only one left, or is hot or near enough to stand out like that. Right beside the actor, 3 dB too hot can be enough. And speech may not count in a microphone that's about 8 dB under two others, or 4 dB in a room with an echo, or where three actors speak at once.

### Even noise
Each microphone has one noise figure for the scene. It's measured in the pauses, leaving out rustle, faults and whatever a track has while it's muted, and one that can't be measured counts as being at the room level. Changing a mute needs no second listen. The mix's noise is held within 2 dB of what a lone speaker at that level would bring. If the whole room gets louder, the mix follows it.

| `evening` | The room level |
|-|-|
| `:to_median`, unless you choose another | The median of the trimmed figures, or the lower of two middles. Tracks that are muted throughout don't count |
| `:to_noisiest` | The noisiest of them, so that no line brings more |
| `:off` | There's none. The last speaker's microphone carries each pause, and the noise steps with the speaker |

Where the open microphones are too quiet, others fade in to fill, with what the speakers and overrides leave of the total. An override's noise counts toward the level, with evening or without, but it brings none while its microphone has dropped out. Fill never has more gain than its microphone's actor would get alone, and never comes from one that's rustling, `silent`, `noisy`, thickly damaged, muted or overridden. Where too little is left, the noise dips. A noisier microphone keeps its full gain for its actor's line, so the noise rises from about 0.3 s before it, and is back about 0.8 s after.

With no trims, and noises within 1 dB of one another, evening changes nothing.

## Turning closed microphones down, not off
When actors stand far apart, a sob or a whisper that isn't recognized as speech is in no open microphone, so it vanishes from the mix. Give `mix` or `plan` a depth, and closed microphones stay faintly up, so that you can hear that there's something to look for. **A smaller depth lets in more rustle,** and more bleed too, since a rustle may really be a whisper.

```stet
import studio/automix

fn gentle_mix(tracks: [List<F32>]) -> List<F32> {
  automix.mix(tracks, 48_000, depth: 20.0).samples  // Closed microphones rest at 102, not 0.
}
```

A closed microphone rests that many dB under the gain that its actor would get alone, with its trim, and the curves show it. It fades up from rest for a line, a pause or fill, and back down to rest. Actors keep all their gain. A depth changes no fault or suggested trim, and changing it needs no second listen.

There's none unless you give one. It's a `Depth`, from 12 to 48 dB, so one that's out of range doesn't compile, or panics if it's computed. Check a number from a user with `Depth.of`.

A microphone gets less than its rest in these cases:

| Where | What it gets |
|-|-|
| It's muted or overridden | Just what the edit says |
| It's `silent`, `noisy` or thickly damaged | Nothing, so that a hum or corrupt data stays out |
| The rests would pass the total | Its share of what the open microphones leave. **A large cast needs a larger `total_gain`.** At 20 dB, the usual one covers ten beside a lone speaker, and none beside four speakers |
| The rests would move the noise over about 1.5 dB from the room level | Less, starting with the microphones that bring the most noise. Matched ones reach that with about 6 at a depth of 12 dB, or 35 at 20 dB |

Fill gives way before the rests do, as long as the noise holds.

## Faults
| Kind | What was found | What the mixer does |
|-|-|-|
| `silent` | No signal, a stuck value, or 0.1 s under the silence level | Closes the microphone, and has another carry the room |
| `noisy` | A steady hum or hiss over -40 dB, for 3 s or more, not counting the lines and dropouts that interrupt it | Opens it only for speech, or if no quieter one is left to carry the room |
| `clipping` | Flat tops at full scale | Leaves it in use, unless it's also `noisy` |
| `damaged` | NaNs, infinities, or samples 60 dB over full scale | Plays those samples as silence. Where they come thick, closes the microphone, and has another carry the room |

### Thick damage
Corrupt data also has samples that aren't `damaged`, but are far over full scale. So **damage is thick where 10 or more of any 64 samples in a row are damaged,** and that stretch is treated like a dropout, along with a frame (about 10 ms) on each side. Its microphone has no automatic gain, fill or rest there. It's still listed as `damaged`, and an override still wins, so it plays the corrupt data. Thinner damage closes nothing.

64 samples of random bits have about 30 damaged ones, and are missed less than once in ten million times.

### The silence level
A microphone that drops out behind an analog input leaves the recorder's faint hiss. So a track that stays under the silence level for 0.1 s or more is `silent` there, and is treated just as if it were zeros. The level is -85 dB RMS, leaving out any constant offset. Within 3 dB of it, or for under 0.1 s, you may get either answer. A passage's ends are right to within 50 ms, and each track is judged by itself.

The sound alone can't tell a dropout from a very quiet room. **A set that's quieter than the level has its pauses reported and closed, unless you lower it.** Both `mix` and `Listener` take another:

| Argument | What's `silent` |
|-|-|
| `silence: :under(-95.0)` | Anything under that level, which can be from -100 to -60 dB |
| `silence: :no_level` | Only zeros, 16-bit dither or a stuck value, which are `silent` at any level too |

The level is a `SilenceLevel`, so one that's out of range doesn't compile, or panics if it's computed. Check a number from a user with `SilenceLevel.of`.

## How it works
Each track runs in one of sixteen SIMD lanes. Recursive filters split it into a thump, a voice and a scratch band (src/filters.stet), corrupt data is left out (src/damage.stet), and each frame is held back until it's known whether it's under the silence level (src/silence.stet). Each band has a drifting noise estimate, and a state machine tells speech from rustle (src/detector.stet). Its readings are kept 64 frames to a page, mostly as bit masks (src/pages.stet), and hums, long rustles and a hissy start are picked out of them (src/hums.stet, src/rustles.stet, src/starts.stet). Then the tracks are compared to find whose speech is whose (src/judging.stet), microphones are faded in and out wherever that changes (src/choosing.stet), and the total is shared out (src/sharing.stet).

Listening also meters each track's whole sound (src/metering.stet), and notes where it couldn't fill (src/backgrounds.stet). That gives the noise figures (src/figures.stet) and the room level (src/rooms.stet). Evening starts from the gains that there would be without it, leaves the speakers' alone, and spends the rest of the total on fill (src/filling.stet). With a depth, any gain that's still under its rest is then raised to it (src/resting.stet).

## Speed
bench/crowded_scene.stet takes an hour of 40 tracks at 48 kHz in blocks of 4,800 samples. These times are from a shared AMD EPYC, and vary by a fifth.

| | Listen | Each plan | Render | In all, with six plans |
|-|-|-|-|-|
| Four cores | 1.2 s | 14 ms | 0.11 s | 1.4 s |
| Four cores, without AVX-512 | 2.2 s | 15 ms | 0.12 s | 2.4 s |
| One core | 2.9 s | 22 ms | 0.12 s | 3.2 s |

If the noise has to be evened, each plan takes about 12 ms more. With any mute it takes about 10 ms more, to work out the noise figures again.

With a depth, every track has to be read and mixed. A plan takes about four times as long and rendering about ten times, which doubles the whole. It can take 40 MB more.

The scene takes 36 MB and each plan's curves take 35 MB, so the peak is about 110 MB beyond the audio if you hold one plan while making the next.

Each group of up to sixteen tracks is heard on its own core, if the blocks are long enough to be worth sharing. The answers are the same on any number of cores, and `STET_CORES` limits them. A program that uses several cores doesn't get huge pages by itself, so if yours keeps a lot of audio in short lists, try `cores.use_huge_pages()`.

## What's proved, and what's tested
These are proved, with any trims, evening and depth. The claims are in automix.stet, src/rules.stet and proved.stet.
- **The total.** At every sample, the curves' gains add up to no more than the total.
- **Mutes.** A track's gain is 0 at every muted sample. Once the curves are planned, nothing that you put in place of the muted samples changes a bit of the mix.
- **Overrides.** At each point (about every 10 ms), an overridden track has the gain that you drew, rounded down, unless a mute or a later override takes in that point. Neither the audio nor any setting changes its gain at an overridden sample.
- **The mix.** It's exactly as long as its tracks. Each sample is the sum of the tracks' samples at that same position, each times its gain from `gains_at`, with damaged samples as silence. So with the same curves, you can render blocks of any size, in any order.
- **What's refused.** These are always refused, and nothing else is:
  - An edit or a trim that names no track.
  - An edit that's empty, has positions that don't increase, or starts after the end.
  - Overrides that come to more than the total at some point. An `over_total` from `plan` names the first such point.
  - A block that has the wrong number of tracks, has tracks of different lengths, or runs past the end.

Where the proofs stop:
- **Nothing is proved about which microphones open,** or about faults or suggested trims. Of listening, the proofs only cover which blocks are accepted, the scene's length and its number of tracks.
- **Muted sound is still listened to.** That it's left out of the noise figures is only tested. If a track is muted for only part of the scene, what it has there still counts toward its faults and its noise estimate, so it can change the gains just before the mute, and after it ends.
- The proofs don't rule out a panic, or say which failure a refusal gives. Those are only tested. `gains_at` and `points` panic if you ask for a sample or a track that isn't there.
- Gains are proved as whole numbers. As `F32`s, they're proved right to one part in a million, and tested to be exact. The mix's sums round as any `F32` does.

The rest is only tested:
- That listening in blocks of any size gives the same faults, suggestions and curves, and so the same mix. The tests have up to 70 tracks with edits, and an optimized hour in five sizes of block.
- That what a track has from half a second into a mute that lasts to the end changes no gain.
- That a track which is muted throughout has no effect on the other tracks' gains, with any trims, evening and depth. Nor does an untrimmed one that's dead throughout.
- That readings, faults, suggestions, noise figures, curves and their corners are exactly those of a plain version (in tests/), which goes a track and a frame at a time.
- That the lanes agree with plain filters and a plain state machine.
- Opening for speech, keeping out rustle and finding faults. The tests have crowds of up to sixteen, long rustles that start before a line or in it, microphones that hiss from the start, and hums that are clipped, damaged or interrupted.
- That a stretch of random bits has no automatic gain, at any rate and with any trims, evening and depth.
- That an overridden microphone which drops out takes nothing from the others but its part of the total.
- The silence level, at any setting and offset, with hiss, room noise and mains hum at 3 dB on each side of it.
- What trims do to the gains, and how near the suggestions come, even if a speaker's microphone has failed.
- Holding the noise at the room level, within the limits below. The tests have noise floors up to 20 dB apart, and up to sixteen speakers.
- That evening takes no gain from an actor's line, keeps fill off rustling and failed microphones, and changes nothing for matched ones.
- What a depth does: the resting gains and their fades, that it takes no gain from an actor's line, that failed microphones stay off, and that the noise still holds. That a mix with no depth is what it was is checked by checksums.

## Limits
The subjects that most users will meet come first. All of this was found with synthetic sound (demo/studio.stet).

### Voices and rustle
- Speech is recognized by its vowels. A whisper, a dull voice under about 90 Hz, or a line under a rustle as loud as itself may not open its microphone, and a dull rubbing sound may. Override such a line, or give a depth to keep it faintly in the mix.
- A smoothly sung tune is taken for a hum. The singer is shut out, and every track that hears it is `noisy`, so a depth doesn't help. Override the singer's track for the song.
- An actor who speaks 6 dB or more below another at the same time may be opened late or cut. At 12 dB below, that's often a fifth of the time, and can be a third.
- A long rustle that never raises its microphone's noise by 12 dB may be heard in a pause. An actor who speaks through a rustle may share the gain with a neighbor for about half a second: in about one line of 50, at 7 dB under the voice.

### Levels and trims
- The mix isn't limited, so it can pass full scale when several actors shout.
- The microphones have to be matched to within about 3 dB, after their trims. One that's 6 dB too loud opens for most of its neighbor's lines.
- A microphone whose gain jumps up in the scene takes over the mix, even if it's reported. Mute it from there, since an override to 0 still shuts the real speakers out.
- A suggested trim can't tell a soft actor from a weak microphone, so it would raise a part that's meant to be played softly. Where two microphones are about 15 dB apart or more, the low one gets no suggestion or a poor one.
- While a microphone has failed, another can take its actor's bleed for its own and get a poor suggestion, if it's the only one left, or is hot or near. Right beside the actor, 3 dB too hot can be enough. Speech may then not count in a microphone that's about 8 dB under two others, or 4 dB with an echo, or where three actors speak at once.

### Edits
- A mute of about 0.3 s or more inside a line opens the other microphones to the actor's bleed. That turns the actor down beside the mute, by 9.5 dB with six tracks. To cut out a cough, override the track to 0 instead.
- Handing back the curve of a track that's filling turns the speaker down, even if you change nothing, since an override counts as an open microphone. Hand back the speaker's curve too.
- A drawn curve loses any detail that falls between two points, and the edit is still accepted. For something as short as a click, use a mute or a steady override.
- Muted sound is still listened to. It counts toward its track's faults and noise estimate, so it can change the gains just before the mute, and after it ends.

### Crowds
- The noise dips when more than four actors speak at once: by 3 dB for eight, and 6 dB for sixteen. A total of 4 times unity holds it for sixteen.
- A crowd that talks on with no pause can lose parts of its lines. Spread over 24 microphones, eight actors lost nothing in 30 s, and the worst-served of sixteen lost 7%. Side by side, the worst in 1,000 short scenes lost 6% among four, 17% among eight and a quarter among twelve or more.
- A bystander's microphone in such a crowd may be reported as `noisy`. That starts at about eight ordinary voices, or four raised ones.

### Background noise
- Noise figures need a quarter of a second of pause in all, not counting 0.15 s on each side of any speech. With less, every microphone counts as being at the room level.
- One figure can't follow a microphone whose own noise changes, so a new hiss that's too soft to be `noisy` may be heard in fill, or at rest. A new sound that's equally loud in all the microphones may be about 3 dB too loud in a quiet microphone's line.
- Fill brings a little of the speaker's bleed with it, and any rustle that's no louder than that.
- To evening, a whisper is a pause, which the actor's own microphone may no longer carry. If it does, a depth can turn it down, as far as its rest.
- If the room jumps by 8 dB or more in a pause, and its noise is dull like a voice, that can open a noisier microphone for about a second and a half.
- A line's echo can open a microphone whose noise is about 20 dB under the speaker's, after about one line in 60. The noise may then dip by 3 dB for half a second.

### With a depth
- A large cast needs a larger `total_gain`, or its rests shrink with no warning. At 20 dB, the usual total covers ten rests beside a lone speaker, and none beside four speakers.
- Noise that the microphones share adds up at rest. If ten have the same noise, a depth of 20 dB raises it by 6 dB, and one of 30 dB by 2 dB.
- A noisier microphone can drop to its rest in one frame after its line. A larger depth brings the fade back.
- The rests can dip for a moment while two other microphones cross-fade, even with plenty of the total.
- Now and then the noise dips a little past its 2 dB, nearly always with `:to_noisiest` and the usual total. The worst that was found is 2.8 dB.
- A resting microphone lets in any noise of its own that isn't `noisy`, including a short hum or a burst of clipping.

### Hums
- A hum that pulses, or lasts under 3 s, opens as speech and isn't reported. A loud one can shut out the real speaker, and spoil its own track's suggested trim. Mute it, and set that trim by hand.
- A hum has to be heard alone for 3 s in all, in pauses of about a second or more. So a soft one under a loud line is only found from that line's end, and with a depth it's in the mix until then, unless you mute it. A voice at the hum's own pitch can start the count again.
- A pure mains hum has to be about 5 to 7 dB over the -40 dB, which leaves out the lowest pitches.
- An actor who speaks over their own hum may open their neighbors' microphones too. If the voice is under about 9 dB louder than the hum, it may be heard only through those. Override the track for the line.

### Dropouts, very quiet sets and damage
- A set that's quieter than the silence level has its pauses reported and closed, unless you lower the level. At -95 dB it's `silent` even at the lowest level, or with none, since it's as flat as dither. Raise all the tracks by 20 dB before you mix them.
- A dropout that's over the silence level, or leaves hiss for under 0.1 s, may not be reported. That microphone can go on carrying the room, and may open when it comes back.
- Noise that's nearly all rumble wavers, so moments of it can be `silent` though its average is over the level. Noise that falls off from 100 Hz has to be 4 dB over, from 50 Hz 5 dB, and from 20 Hz about 9 dB. For pink noise, or from 200 Hz, 3 dB is enough.
- A dropout that jumps to a large offset makes a pop, which can open a humming microphone for a moment.
- A long speech that's clipped almost flat is shut out, and heard only through its neighbors' microphones.
- A short burst of random bits may not be thick, and then it's played, at up to 60 dB over full scale. That's most bursts of 20 samples or fewer, one in 40 of 32, and under one in ten million of 64. Nor is corrupt data found if it has no damaged samples.
