# automix
A package that makes a rough dialogue mix from dozens of body microphones. It opens the ones whose actors are speaking, keeps out rustle and the other actors' bleed, and holds the background noise steady. You get the mix, gain curves that you can edit, and a list of passages where a microphone seems to have failed.

Add it with `stet add PATH_TO_THIS_FOLDER studio/automix`. It takes and returns samples, and reads no files. A track is a `List<F32>` with 1.0 as full scale, at 8 to 192 kHz.

```stet
import studio/automix { Edits, Mute, Override }

fn rough_mix(tracks: [List<F32>]) -> List<F32> {
  edits = Edits {
    mutes: [Mute { track: 2 }],
    overrides: [Override.steady(0, 48_000, 96_000, automix.unity / 2)],  // -6 dB for a second
  }

  mix = automix.mix(tracks, 48_000, edits)
  for fault in mix.faults {
    Console.print("track {fault.track} is {fault.kind.name} from sample {fault.from} to {fault.to}")
  }

  mix.samples
}
```

A scene that's too long for memory goes through twice, in blocks of any size. A block has one list of samples for each track.

```stet
import studio/automix { Listener }

fn long_mix(blocks: [List<List<F32>>], track_count: Size) -> List<F32> {
  var listener = Listener(track_count, 48_000)
  for block in blocks { listener.push(block) }
  scene = listener.finish()  // This has the faults.
  curves = automix.plan(scene)  // After an edit, start again from here.

  var samples = List<F32>()
  for block in blocks { samples.append(automix.render(curves, block, samples.size)) }
  samples
}
```

## The demo
`stet build demo/main.stet -o tmp/demo && tmp/demo` mixes a made-up scene, and draws the gains.

```text
Mixed 12.0 s.
Helena   ··█████████████▃····························███████████·····
Otavio   ██·············████████▆▆▆▆▆▆▆▆▃····························
Bia      ·······················▆▆▆▆▆▆▆▆██████··················█████
Nando    ····························································
Celeste  ····························································
Rui      ·····································███████▃···············
Nando's microphone is silent from 2.0 s to 4.5 s.
Celeste's microphone is noisy from 5.1 s to 12.0 s.
```

Otavio's microphone carries the room until Helena speaks. Bia's stays shut while her clothes rustle, then shares with Otavio's, and is opened by an override at the end.

## Gains and edits
A `Gain` is a whole number, and `unity` (1024) leaves a signal as it is. Positions are in samples.

| To | Use |
|-|-|
| Silence a track, or a part of it | `Mute { track, from, to }`. Without `from` or `to` it runs to that end of the scene |
| Hold a track at a gain | `Override.steady(track, from, to, gain)` |
| Edit a curve | Get its corners from `curves.points(track)`, change them, and pass any run of them back as `Override { track, points }` |
| Read every track's gain at a sample | `curves.gains_at(sample)` |
| Change the total, or a lone speaker's gain | `Settings { total_gain, solo_gain }`, which start at 2 and 1 times unity |

Gains are set at points about 10 ms apart, and move in straight lines between them. An edit takes in the points on both sides of it, and a drawn curve is read at those points. A mute beats an override, and a later override beats an earlier one. Overrides that add up to more than the total are refused.

## Faults
| Kind | What was found | What the mixer does |
|-|-|-|
| `silent` | No signal, or a stuck value | Closes the microphone |
| `noisy` | A steady hum or hiss over -40 dB, for 3 s or more | Opens it only for speech |
| `clipping` | Flat tops at full scale | Leaves it in use |
| `damaged` | NaNs, infinities, or samples 60 dB over full scale | Plays those samples as silence |

## How it works
Each track runs in one of sixteen SIMD lanes. Recursive filters split it into a thump, a voice and a scratch band (src/filters.stet). Each band has a drifting noise estimate, and a state machine tells speech from rustle (src/detector.stet). Its readings are kept 64 frames to a page, mostly as bit masks (src/pages.stet). Then the tracks are compared to find whose speech is whose (src/judging.stet), microphones are faded in and out wherever that changes (src/choosing.stet), and the total is shared out (src/sharing.stet).

## Speed
bench/crowded_scene.stet takes an hour of 40 tracks at 48 kHz in blocks of 4,800 samples. These times are from a shared AMD EPYC, and vary by a fifth.

| | Listen | Each plan | Render | In all, with six plans |
|-|-|-|-|-|
| Four cores | 1.2 s | 14 ms | 0.11 s | 1.4 s |
| Four cores, without AVX-512 | 2.2 s | 15 ms | 0.12 s | 2.4 s |
| One core | 2.9 s | 22 ms | 0.12 s | 3.2 s |

The scene takes 24 MB and each plan's curves take 35 MB, so the peak is about 100 MB beyond the audio if you hold one plan while making the next.

Each group of up to sixteen tracks is heard on its own core, if the blocks are long enough to be worth sharing. The answers are the same on any number of cores, and `STET_CORES` limits them. A program that uses several cores doesn't get huge pages by itself, so if yours keeps a lot of audio in short lists, try `cores.use_huge_pages()`.

## What's proved, and what's tested
These are proved, for every call that succeeds:
- The gain curves never add up to more than the total, at their points or at any sample between.
- The mix of a scene or of a block is exactly as long as its tracks.

The rest is only tested:
- That a muted track's curve is 0 at the points on both sides of every muted sample.
- That an overridden track's curve has the gain that was drawn at each point, rounded down, unless a mute or a later override covers that point.
- That readings, faults and curves are exactly those of a plain version (in tests/), which goes a track and a frame at a time.
- That sound input and edits are accepted, and that the mix is the tracks times those gains, with no delay.
- That the block size changes nothing, to the last bit.
- That the lanes agree with plain filters and a plain state machine.
- Opening for speech, keeping out rustle, holding the noise steady and finding faults.

## Limits
- **It has only been tried on synthetic voices** (demo/studio.stet), so listen to the first real scenes.
- Speech is recognized by its vowels. A whisper, or a line under a rustle as loud as itself, may not open its microphone, and a dull rubbing sound may.
- An actor who speaks 6 dB or more below another at the same time may be opened late or cut. At 12 dB below, that's about a fifth of the time.
- The noise dips when more than four actors speak at once, and it changes with the speaker if their microphones' noise differs.
- The mix isn't limited, so it can pass full scale when several actors shout.
