// An overridden microphone keeps its gain, and the others carry the room if it's shut or drops out.

import automix { Balance, Depth, Edits, Evening, Fault, Gain, Override, Trim }
import math { tau }
import random
import ../demo/studio
import ./checks { has_gains, level_of, rows_in, stays }
import ./generated { Remains, any_depth, one_of, replace_with }
import ./takes { Stage, Take, amplitude, roomy, speak }

fn lost_override() -> Take {
  var scene = Stage { seconds: 10.0 }.record([speak(1, 1.0, 3.0), speak(4, 8.0, 9.5)])
  scene.tracks[2][32_000..112_000].fill(0.0)
  scene
}

test "the others aren't turned down for an overridden microphone while it's silent" {
  (scene, edits) = (lost_override(), Edits { overrides: [Override.steady(2, 0, 160_000, 1024)] })
  (balance, depth) = (each(Balance {}, Balance { evening: :off }), each<Depth?>(none, 20.0))
  mix = automix.mix(scene.tracks, 16_000, edits, balance: balance, depth: depth)
  expect mix.curves.rows.all(row => row[2] == 1024)
  expect mix.faults == [Fault { track: 2, kind: :silent, from: 32_000, to: 112_000 }]
  expect scene.mix_holds(mix.curves, 4.0, 6.5, -62.0) and stays(mix.curves, 1, 2.4, 3.0, 1024)
  expect stays(mix.curves, 1, 1.0, 1.9, 724) and stays(mix.curves, 4, 8.0, 9.5, 724)
}

test "a dropout to zeros sounds the same in blocks of any size" {
  expect lost_override().sounds_the_same_in_blocks(each(1, 127, 4800))
}

test "whatever a dropout's override is, the others get what they would if it were 0" (seed: u32) {
  var rng = random.new(seed)
  spread = one_of(edit rng, [0.0, 0.0, 10.0])
  noises = List.filled_by(2 + rng.below(11), _ => -62.0 - spread * rng.float())
  var scene = Stage { seconds: 5.0, noises, sample_rate: 8000, seed }.record([speak(1, 2.0, 3.0)])
  (from, remains) = (1.0 + 0.5 * rng.float(), one_of(edit rng, Remains.all))
  replace_with(edit rng, edit scene.tracks[0][scene.set.sample_at(from)..], remains)

  // The total has room for the override beside any trimmed speaker and all the rests.
  heard = automix.listen(scene.tracks, 8000)
  gain = Gain(rng.below(2049))
  trims = List.filled_by(rng.below(2), _ => Trim { track: 0, decibels: 6.0 * rng.float() - 3.0 })
  balance = Balance { trims, evening: one_of(edit rng, [Evening.off, :to_median]) }
  for depth in [none, some(any_depth(edit rng))] {
    others = [gain, 0].map(held => {
      edits = Edits {
        overrides: [Override.steady(0, scene.set.sample_at(from + 0.1), 40_000, held)],
      }

      rows_in(automix.plan(heard, edits, roomy, balance, depth), 0.0, 4.9).map(row => copy row[1..])
    })

    expect others[0] == others[1]
  }
}

test "while a speaker is overridden to 0, one other microphone carries the room" {
  scene = Stage { seconds: 8.0 }.record([speak(1, 1.0, 7.0)])
  curves = scene.curves(edits: Edits { overrides: [Override.steady(1, 48_000, 64_000, 0)] })
  gains = rows_in(curves, 3.2, 3.9)[0]
  expect gains[1] == 0 and gains.sorted() == [0, 0, 0, 0, 0, 1024]
  expect has_gains(curves, 3.2, 3.9, gains)
  expect stays(curves, 1, 1.0, 2.98, 1024) and stays(curves, 1, 4.2, 7.0, 1024)
}

// Actor 3 sings a major scale from 2 to 6 s, as eight joined notes.
fn sung_scale() -> Take {
  var tune = List<F64>(), phase = 0.0
  for semitones in [0, 2, 4, 5, 7, 9, 11, 12] {
    for _ in 0..8000 {
      tune.push(2.0.sqrt() * phase.sin())
      phase += tau * 220.0 * 2.0.pow(F64(semitones) / 12.0) / 16_000.0
    }
  }

  var scene = Stage { seconds: 8.0 }.record([])
  for track, edit samples in scene.tracks {
    (delay, level) = if track == 3 { (0, -24.0) } else { (80, -39.0) }
    studio.add(edit samples, tune, 32_000 + delay, amplitude(level))
  }

  scene
}

test "an override lets a sung tune through, and the others stay shut" {
  edits = Edits { overrides: [Override.steady(3, 32_000, 96_000, 1024)] }
  mix = automix.mix(sung_scale().tracks, 16_000, edits)
  expect has_gains(mix.curves, 2.3, 6.0, [0, 0, 0, 1024, 0, 0])
  expect (level_of(mix.samples[32_000..96_000]) + 24.0).abs() <= 1.0
}
