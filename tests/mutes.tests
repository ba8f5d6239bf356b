// What a track has while it's muted has no say in how the noise is evened.

import automix { Edits, Mute }
import random
import ../demo/studio
import ./takes { Stage, Take, amplitude, speak }

const uneven = [-68.0, -62.0, -52.0, -62.0, -60.0, -64.0]

// Adds talk that no other microphone hears.
fn chat(edit scene: Take, track: Size, from: F64, to: F64) {
  var rng = random.new(scene.set.seed + 2)
  sound = scene.set.sound(edit rng, speak(track, from, to))
  studio.add(edit scene.tracks[track], sound, scene.set.sample_at(from), amplitude(2.0))
}

fn off_the_set() -> Take {
  lines = [speak(2, 0.2, 3.0), speak(0, 7.0, 10.0), speak(2, 12.0, 14.0)]
  var scene = Stage { seconds: 20.0, noises: uneven }.record(lines)
  chat(edit scene, 5, 2.0, 20.0)
  scene
}

fn gone_quiet() -> Take {
  var scene = Stage { seconds: 20.0, noises: [-62.0, -62.0] }.record([speak(0, 1.0, 2.0)])
  for edit sample in scene.tracks[1][64_000..] { sample *= F32(amplitude(-16.0)) }
  scene
}

test "talk on a muted track doesn't hide the others' pauses" {
  scene = off_the_set()
  curves = scene.curves(edits: Edits { mutes: [Mute { track: 5, from: 16_000 }] })
  expect scene.holds_noise(curves, 4.5, 11.0, -62.0)
    and scene.holds_noise(curves, 15.5, 20.0, -62.0)
}

test "a muted passage that's quieter than the rest of its track doesn't drag the pauses down" {
  scene = gone_quiet()
  curves = scene.curves(edits: Edits { mutes: [Mute { track: 1, from: 64_000 }] })
  expect scene.mix_holds(curves, 6.0, 20.0, -62.0)
}

test "both scenes sound the same in blocks of any size" {
  scene = if each(true, false) { off_the_set() } else { gone_quiet() }
  expect scene.sounds_the_same_in_blocks(each(1, 127, 4800))
}
