# automix
When every actor in a scene wears a microphone, playing all the tracks together gives you all their hiss, all their rustling clothes, and each voice several times over. This Stet package makes a rough dialogue mix from dozens of such tracks. It opens the microphones whose actors are speaking, closes the others, and holds the background noise steady.

You give it one track for each actor. It gives you the mix, gain curves that you can edit, and a list of the passages where a microphone seems to have failed. It takes and returns samples, and reads no files. **It has only been tried on synthetic voices,** so listen to your first real scenes.

## Mixing a scene
Start a program, and add the package to it.

```sh
stet new first tool empty
cd first
stet add PATH_TO_THIS_FOLDER studio/automix
```

Put this in src/main.stet. It makes up three tracks, and mixes them with one call. A track is a `List<F32>` with 1.0 as full scale. All the tracks have the same length and the same sample rate, which can be from 8 to 192 kHz.

```stet
import math { tau }
import random
import studio/automix

const sample_rate = 48_000

// Stands in for a recording. It's six seconds of room noise, with a tone for the actor's line.
fn record(seed: Int, line_from: F64, line_to: F64) -> List<F32> {
  var rng = random.new(seed)
  List.filled_by(6 * sample_rate, i => {
    time = F64(i) / F64(sample_rate)
    voice = if line_from <= time < line_to { 0.1 * (tau * 200.0 * time).sin() } else { 0.0 }
    F32(voice + 0.001 * rng.normal())
  })
}

fn main() {
  var tracks: List<List<F32>> = [record(1, 0.5, 2.0), record(2, 3.0, 5.0), record(3, 4.0, 5.0)]
  tracks[2][sample_rate..2 * sample_rate].fill(0.0)  // The third microphone drops out.

  mix = automix.mix(tracks, sample_rate)

  Console.print("The mix has {mix.samples.size} samples.")
  for time in [1.5, 2.5, 3.5, 4.5] {
    gains = mix.curves.gains_at((time * F64(sample_rate)).to_int_clamped())
    Console.print("At {time} s, the gains are {gains.map(gain => gain.to_fixed(2)).join(", ")}.")
  }

  for fault in mix.faults {
    Console.print("Track {fault.track} is {fault.kind.name} from {fault.from} to {fault.to}.")
  }
}
```

Then `stet run` prints this.

```text
The mix has 288000 samples.
At 1.5 s, the gains are 1.00, 0.00, 0.00.
At 2.5 s, the gains are 1.00, 0.00, 0.00.
At 3.5 s, the gains are 0.00, 1.00, 0.00.
At 4.5 s, the gains are 0.00, 0.71, 0.71.
Track 2 is silent from 48128 to 95744.
```

The first actor's microphone opens for their line, and stays open in the pause so that the room is still heard. The second takes over, and then shares with the third. Tracks are numbered from 0, and positions are in samples.

For a fuller scene, with rustle, a hum and edits, run `stet run demo/main.stet` in this folder.

## The words used here
- A **gain** says how far a microphone is open. A `Gain` is a whole number, and `unity` (1024) leaves a signal as it is. `gains_at` returns factors instead, with 1.0 as unity.
- The **total** is the most that all the gains can add up to.
- A **point** is a moment at which the gains are set. Points are about 10 ms apart, and the gains move in straight lines between them. The time from one point to the next is a **frame**.
- A **mute** silences a track, and an **override** sets its gain by hand. Both are **edits**.
- **Bleed** is an actor's voice in someone else's microphone.
- A **trim** makes up for a microphone that's set too hot or too low.
- **Evening** holds the mix's noise at one **room level**, though some microphones are noisier than others.
- **Fill** is gain that evening gives to a microphone whose actor isn't speaking, to bring the noise up to that level.
- A **rest** is the low gain that a closed microphone keeps if you give a **depth**. Otherwise it's right off.

## What's proved, and what's only tested
The compiler proves these for any input, with any trims, evening and depth. The claims are in automix.stet, src/rules.stet and proved.stet.
- **The total.** At every sample, the curves' gains add up to no more than the total.
- **Mutes.** A track's gain is 0 at every muted sample. Once the curves are planned, nothing that you put in place of the muted samples changes a bit of the mix.
- **Overrides.** At each point, an overridden track has the gain that you drew, rounded down, unless a mute or a later override takes in that point. Neither the audio nor any setting changes its gain at an overridden sample.
- **The mix.** It's exactly as long as its tracks. Each sample is the sum of the tracks' samples at that same position, each times its gain from `gains_at`, with damaged samples as silence. So with the same curves, you can render blocks of any size, in any order.
- **What's refused.** These are always refused, and nothing else is:
  - An edit or a trim that names no track.
  - An edit that's empty, has positions that don't increase, or starts after the end.
  - Overrides that come to more than the total at some point. An `over_total` from `plan` names the first such point.
  - A block that has the wrong number of tracks, has tracks of different lengths, or runs past the end.

The proofs don't rule out a panic, or say which failure a refusal gives. They treat gains as whole numbers. As `F32`s, those are proved right to one part in a million, and tested to be exact. The mix's sums round as any `F32` does.

**Nothing is proved about which microphones open,** or about faults or suggested trims. Of listening, the proofs only cover which blocks are accepted, the scene's length and its number of tracks. These are only tested:
- Speech opens its microphone, rustle and bleed stay out, and faults are found. The tests have crowds of up to sixteen, long rustles, hissy microphones, interrupted hums, dropouts and random bits.
- Listening in blocks of any size gives the same faults, suggestions and curves, and so the same mix. The tests have up to 70 tracks, and an hour in five sizes of block.
- The noise holds at the room level, with microphones up to 20 dB apart, and when an overridden one drops out.
- Neither evening nor a depth takes gain from an actor's line, and neither lets in a failed microphone.
- A track that's muted throughout has no effect on the others' gains, and nor does an untrimmed one that's dead throughout. What a track has from half a second into a mute that lasts to the end changes no gain.
- Trims, suggested trims, rests and the silence level work as described below.
- The answers are exactly those of a plain version in tests/, which goes a track and a frame at a time.

## Editing the mix
`mix` takes your edits after the sample rate.

```stet
edits = automix.Edits {
  mutes: [automix.Mute { track: 2 }],
  overrides: [automix.Override.steady(0, 48_000, 96_000, automix.unity / 2)],  // -6 dB for a second
}

edited = automix.mix(tracks, sample_rate, edits)
```

| To | Use |
|-|-|
| Silence a track, or a part of it | `Mute { track, from, to }`. Without `from` or `to` it runs to that end of the scene |
| Hold a track at a gain | `Override.steady(track, from, to, gain)` |
| Edit a curve | Get its corners from `curves.points(track)`, change them, and pass any run of them back as `Override { track, points }` |
| Read every track's gain at a sample | `curves.gains_at(sample)` |
| Change the total, or a lone speaker's gain | `Settings { total_gain, solo_gain }`, which start at 2 and 1 times unity |

An edit takes in the points on both sides of it. A mute beats an override, and a later override beats an earlier one. To hand the whole total from one track to another, leave two frames between their overrides. `gains_at` and `points` panic if you ask for a sample or a track that isn't there.

## Long scenes
A scene that's too long for memory goes through twice, in blocks of any size. A block has one list of samples for each track. You can plan a scene again, with other edits, settings, trims or depth, without listening again. None of those changes a fault or a suggested trim.

```stet
var listener = automix.Listener(tracks.size, sample_rate)
for block in blocks { listener.push(block) }
scene = listener.finish()  // This has the faults and the suggested trims.
curves = automix.plan(scene)  // After an edit, start again from here.

var samples = List<F32>()
for block in blocks { samples.append(automix.render(curves, block, samples.size)) }
```

## Microphones that aren't matched
`mix` and `plan` take a `Balance`, which has the trims and says how to even the noise.

```stet
heard = automix.listen(tracks, sample_rate)
trims = heard.suggested_trims + [automix.Trim { track: 1, decibels: -12.0 }]
balanced = automix.plan(heard, balance: automix.Balance { trims, evening: :to_noisiest })
```

A trim is from -18 to +18 dB, and the later of two for one track wins. Tracks are compared after their trims, and a speaker's automatic gain is multiplied by theirs. If the total can't cover that, the speakers are turned down in proportion, so a trim of over +6 dB needs a larger `total_gain`. An override isn't trimmed.

The `suggested_trims` bring each actor's voice to the median of their levels, as far as the range allows. They're never applied unasked. A track with under 1 s of speech as the loudest track isn't listed.

Each microphone has one **noise figure** for the scene, which is measured in the pauses. Evening holds the mix's noise within 2 dB of what a lone speaker at the room level would bring. If the whole room gets louder, the mix follows it.

| `evening` | The room level |
|-|-|
| `:to_median`, unless you choose another | The median of the trimmed figures |
| `:to_noisiest` | The noisiest of them, so that no line brings more |
| `:off` | There's none. The last speaker's microphone carries each pause, and the noise steps with the speaker |

Fill only uses what the speakers and overrides leave of the total, and where that's too little, the noise dips. A noisier microphone keeps its full gain for its actor's line, so the noise rises from about 0.3 s before it, and is back about 0.8 s after. With no trims, and noises within 1 dB of one another, evening changes nothing.

## Turning closed microphones down, not off
A sob or a whisper that isn't recognized as speech may be in no open microphone, so it vanishes from the mix. Give `mix` or `plan` a depth, and closed microphones stay faintly up. **A smaller depth lets in more rustle and bleed.**

```stet
gentle = automix.mix(tracks, sample_rate, depth: 20.0)  // Closed microphones rest at 102, not 0.
```

A depth is from 12 to 48 dB. A closed microphone rests that far under the gain that its actor would get alone, with its trim. It fades up from rest and back down to it. It gets less in these cases:

| Where | What it gets |
|-|-|
| It's muted or overridden | Just what the edit says |
| It's `silent`, `noisy` or thickly damaged, as described below | Nothing |
| The rests would pass the total | Its share of what the open microphones leave |
| The rests would move the noise over about 1.5 dB from the room level | Less, starting with the microphones that bring the most noise. Matched ones reach that with about 6 at a depth of 12 dB, or 35 at 20 dB |

## Faults
| Kind | What was found | What the mixer does |
|-|-|-|
| `silent` | No signal, a stuck value, or 0.1 s under the silence level | Closes the microphone, and has another carry the room |
| `noisy` | A steady hum or hiss over -40 dB, for 3 s or more, not counting the lines and dropouts that interrupt it | Opens it only for speech, or if no quieter one is left to carry the room |
| `clipping` | Flat tops at full scale | Leaves it in use, unless it's also `noisy` |
| `damaged` | NaNs, infinities, or samples 60 dB over full scale | Plays those samples as silence. Where they come thick, closes the microphone, and has another carry the room |

Damage is **thick** where 10 or more of any 64 samples in a row are damaged, as in corrupt data. That stretch is treated like a dropout, along with a frame on each side. An override still wins there, so it plays the corrupt data.

A dropout behind an analog input leaves the recorder's faint hiss, so a track that stays under the **silence level** is treated as if it were zeros. That's -85 dB RMS, unless you give `mix`, `listen` or `Listener` another, as in `silence: :under(-95.0)`. It can be from -100 to -60 dB. With `silence: :no_level`, only zeros, 16-bit dither or a stuck value are `silent`, as they are at any level.

A trim, a depth or a silence level that's out of range doesn't compile, or panics if it's computed. Check a number from a user with `TrimLevel.of`, `Depth.of` or `SilenceLevel.of`.

## Limits
The subjects that most users will meet come first. All of this was found with synthetic sound (demo/studio.stet).

### Voices and rustle
- Speech is recognized by its vowels. A whisper, a dull voice under about 90 Hz, or a line under a rustle as loud as itself may not open its microphone, and a dull rubbing sound may. Override such a line, or give a depth to keep it faintly in the mix.
- A smoothly sung tune is taken for a hum. The singer is shut out, and every track that hears it is `noisy`, so a depth doesn't help. Override the singer's track for the song.
- An actor who speaks 6 dB or more below another at the same time may be opened late or cut. At 12 dB below, that can be a third of the time.
- A long rustle that never raises its microphone's noise by 12 dB may be heard in a pause. An actor who speaks through a rustle may share the gain with a neighbor for about half a second: in about one line of 50, at 7 dB under the voice.

### Levels and trims
- The mix isn't limited, so it can pass full scale when several actors shout.
- The microphones have to be matched to within about 3 dB, after their trims. One that's 6 dB too loud opens for most of its neighbor's lines.
- A microphone whose gain jumps up in the scene takes over the mix, even if it's reported. Mute it from there, since an override to 0 still shuts the real speakers out.
- A suggested trim can't tell a soft actor from a weak microphone, so it would raise a part that's meant to be played softly. Where two microphones are about 15 dB apart or more, the low one gets no suggestion or a poor one.
- While a microphone has failed, another can take its actor's bleed for its own and get a poor suggestion, if it's the only one left, or is hot or near. Right beside the actor, 3 dB too hot can be enough. Speech may then not count in a microphone that's about 8 dB under two others, or 4 dB with an echo, or where three actors speak at once.

### Edits
- A mute of about 0.3 s or more inside a line opens the other microphones to the actor's bleed. That turns the actor down beside the mute, by 9.5 dB with six tracks. To cut out a cough, override the track to 0 instead.
- Handing back the curve of a track that's filling turns the speaker down, even if you change nothing, since an override counts as an open microphone. Hand back the speaker's curve too.
- A drawn curve loses any detail that falls between two points, and the edit is still accepted. For something as short as a click, use a mute or a steady override.
- Muted sound is still listened to. It counts toward its track's faults and noise estimate, so it can change the gains just before the mute, and after it ends.

### Crowds
- The noise dips when more than four actors speak at once: by 3 dB for eight, and 6 dB for sixteen. A total of 4 times unity holds it for sixteen.
- A crowd that talks on with no pause can lose parts of its lines. Spread over 24 microphones, eight actors lost nothing in 30 s, and the worst-served of sixteen lost 7%. Side by side, the worst in 1,000 short scenes lost 6% among four, 17% among eight and a quarter among twelve or more.
- A bystander's microphone in such a crowd may be reported as `noisy`. That starts at about eight ordinary voices, or four raised ones.

### Background noise
- Noise figures need a quarter of a second of pause in all, not counting 0.15 s on each side of any speech. With less, every microphone counts as being at the room level.
- One figure can't follow a microphone whose own noise changes, so a new hiss that's too soft to be `noisy` may be heard in fill, or at rest. A new sound that's equally loud in all the microphones may be about 3 dB too loud in a quiet microphone's line.
- Fill brings a little of the speaker's bleed with it, and any rustle that's no louder than that.
- To evening, a whisper is a pause, which the actor's own microphone may no longer carry. If it does, a depth can turn it down, as far as its rest.
- If the room jumps by 8 dB or more in a pause, and its noise is dull like a voice, that can open a noisier microphone for about a second and a half.
- A line's echo can open a microphone whose noise is about 20 dB under the speaker's, after about one line in 60. The noise may then dip by 3 dB for half a second.

### With a depth
- A large cast needs a larger `total_gain`, or its rests shrink with no warning. At 20 dB, the usual total covers ten rests beside a lone speaker, and none beside four speakers.
- Noise that the microphones share adds up at rest. If ten have the same noise, a depth of 20 dB raises it by 6 dB, and one of 30 dB by 2 dB.
- A noisier microphone can drop to its rest in one frame after its line. A larger depth brings the fade back.
- The rests can dip for a moment while two other microphones cross-fade, even with plenty of the total.
- Now and then the noise dips a little past its 2 dB, nearly always with `:to_noisiest` and the usual total. The worst that was found is 2.8 dB.
- A resting microphone lets in any noise of its own that isn't `noisy`, including a short hum or a burst of clipping.

### Hums
- A hum that pulses, or lasts under 3 s, opens as speech and isn't reported. A loud one can shut out the real speaker, and spoil its own track's suggested trim. Mute it, and set that trim by hand.
- A hum has to be heard alone for 3 s in all, in pauses of about a second or more. So a soft one under a loud line is only found from that line's end, and with a depth it's in the mix until then, unless you mute it. A voice at the hum's own pitch can start the count again.
- A pure mains hum has to be about 5 to 7 dB over the -40 dB, which leaves out the lowest pitches.
- An actor who speaks over their own hum may open their neighbors' microphones too. If the voice is under about 9 dB louder than the hum, it may be heard only through those. Override the track for the line.

### Dropouts, very quiet sets and damage
- A set that's quieter than the silence level has its pauses reported and closed, unless you lower the level. At -95 dB it's `silent` even at the lowest level, or with none, since it's as flat as dither. Raise all the tracks by 20 dB before you mix them.
- A dropout that's over the silence level, or leaves hiss for under 0.1 s, may not be reported. That microphone can go on carrying the room, and may open when it comes back.
- Noise that's nearly all rumble wavers, so moments of it can be `silent` though its average is over the level. Noise that falls off from 100 Hz has to be 4 dB over, from 50 Hz 5 dB, and from 20 Hz about 9 dB. For pink noise, or from 200 Hz, 3 dB is enough.
- A dropout that jumps to a large offset makes a pop, which can open a humming microphone for a moment.
- A long speech that's clipped almost flat is shut out, and heard only through its neighbors' microphones.
- A short burst of random bits may not be thick, and then it's played, at up to 60 dB over full scale. That's most bursts of 20 samples or fewer, one in 40 of 32, and under one in ten million of 64. Nor is corrupt data found if it has no damaged samples.

## Speed, and changing the package
An hour of 40 tracks at 48 kHz takes about 1.4 s on four cores, or twice that with a depth. Planning it again takes from 14 ms, and it needs about 110 MB beyond the audio. bench/README.md has the details.

src/README.md says how the package works, and NOTES.md has the rules that a change has to keep.
