// An overridden microphone that drops out keeps its gain, but doesn't take the room's sound with
// it.

import automix { Balance, Depth, Edits, Fault, Override }
import ./takes { Stage, Take, speak, stays }

fn lost_override() -> Take {
  var scene = Stage { seconds: 10.0 }.record([speak(1, 1.0, 3.0), speak(4, 8.0, 9.5)])
  scene.tracks[2][32_000..112_000].fill(0.0)
  scene
}

test "the others aren't turned down for an overridden microphone while it's silent" {
  (scene, edits) = (lost_override(), Edits { overrides: [Override.steady(2, 0, 160_000, 1024)] })
  (balance, depth) = (each(Balance {}, Balance { evening: :off }), each<Depth?>(none, 20.0))
  mix = automix.mix(scene.tracks, 16_000, edits, balance: balance, depth: depth)
  expect mix.curves.rows.all(row => row[2] == 1024)
  expect mix.faults == [Fault { track: 2, kind: :silent, from: 32_000, to: 112_000 }]
  expect scene.mix_holds(mix.curves, 4.0, 6.5, -62.0) and stays(mix.curves, 1, 2.4, 3.0, 1024)
  expect stays(mix.curves, 1, 1.0, 1.9, 724) and stays(mix.curves, 4, 8.0, 9.5, 724)
}

test "its dropout sounds the same in blocks of any size" {
  expect lost_override().sounds_the_same_in_blocks(each(1, 127, 4800))
}
