// What a track has while it's muted has no say in how the noise is evened.

import automix { Edits, Mute }
import random
import ../demo/studio { Cue }
import ./generated { any_balance, any_depth, one_of }
import ./takes { Stage, Take, amplitude, rustle, speak, uneven }

// Adds talk that no other microphone hears.
fn chat(edit scene: Take, track: Size, from: F64, to: F64) {
  var rng = random.new(scene.set.seed + 2)
  sound = scene.set.sound(edit rng, speak(track, from, to))
  studio.add(edit scene.tracks[track], sound, scene.set.sample_at(from), amplitude(2.0))
}

fn off_the_set() -> Take {
  lines = [speak(2, 0.2, 3.0), speak(0, 7.0, 10.0), speak(2, 12.0, 14.0)]
  var scene = Stage { seconds: 20.0, noises: uneven }.record(lines)
  chat(edit scene, 5, 2.0, 20.0)
  scene
}

fn gone_quiet() -> Take {
  var scene = Stage { seconds: 20.0, noises: [-62.0, -62.0] }.record([speak(0, 1.0, 2.0)])
  for edit sample in scene.tracks[1][64_000..] { sample *= F32(amplitude(-16.0)) }
  scene
}

test "talk on a muted track doesn't hide the others' pauses" {
  scene = off_the_set()
  curves = scene.curves(edits: Edits { mutes: [Mute { track: 5, from: 16_000 }] })
  expect scene.holds_noise(curves, 4.5, 11.0, -62.0)
    and scene.holds_noise(curves, 15.5, 20.0, -62.0)
}

test "a muted passage that's quieter than the rest of its track doesn't drag the pauses down" {
  scene = gone_quiet()
  curves = scene.curves(edits: Edits { mutes: [Mute { track: 1, from: 64_000 }] })
  expect scene.mix_holds(curves, 6.0, 20.0, -62.0)
}

test "a track that talks on or goes quiet sounds the same in blocks of any size" {
  scene = if each(true, false) { off_the_set() } else { gone_quiet() }
  expect scene.sounds_the_same_in_blocks(each(1, 127, 4800))
}

// Listening looks a little ahead, so the sound only changes some time after the mute has begun.
test "once a track is muted for good, nothing that it has changes any gain" (seed: u32) {
  var rng = random.new(seed)
  noises = List.filled_by(2 + rng.below(4), _ => one_of(edit rng, uneven))
  stage = Stage { seconds: 8.0, noises, sample_rate: 8000, seed, is_white: rng.below(2) == 0 }
  (track, from) = (rng.below(noises.size), 1.0 + 2.0 * rng.float())
  (speaker, other) = (rng.below(noises.size), rng.below(noises.size))
  scene = stage.record([speak(speaker, 3.0, 4.5), rustle(other, 6.0, 6.5, -25.0)])

  var changed = copy scene
  (start, factor) = (scene.set.sample_at(from + 0.5), F32(amplitude(40.0 * rng.float() - 25.0)))
  for edit sample in changed.tracks[track][start..] { sample *= factor }
  match rng.below(4) {
    0 => chat(edit changed, track, from + 0.5, 8.0)
    1 => changed.walk(track, from + 0.5, 8.0, 3.0, -46.0)
    2 => changed.tracks[track][start..].fill(0.0)
    else => {}
  }

  edits = Edits { mutes: [Mute { track, from: scene.set.sample_at(from) }] }
  balance = any_balance(edit rng, noises.size)
  for depth in [none, some(any_depth(edit rng))] {
    expect changed.curves(balance, edits, depth: depth).rows
      == scene.curves(balance, edits, depth: depth).rows
  }
}
