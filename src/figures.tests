import math { tau }
import random
import ../demo/studio { Cue }
import ../tests/takes { Stage, Take, amplitude, rustle, speak, uneven }

fn figures_in(scene: Take) -> List<Figure?> {
  listening.listen(scene.tracks, scene.set.sample_rate).figures
}

// Says whether every track has a figure, and they differ as these noises do, to within 0.5 dB.
fn measures(scene: Take, noises: [F64]) -> Bool {
  figures = figures_in(scene).filter_map(figure => figure)
  if figures.size != noises.size { return false }
  errors = List.filled_by(noises.size, i => figures[i].decibels - noises[i]).sorted()
  errors[errors.size - 1] - errors[0] < 0.5
}

test "figures leave out speech, its bleed and its echo, at any sample rate" {
  stage = Stage {
    seconds: 8.0,
    noises: uneven,
    sample_rate: each(8000, 11_999, 40_000),
    has_echo: true,
  }

  expect measures(stage.record([speak(0, 1.0, 7.0, each(-12.0, 6.0))]), uneven)
}

test "figures leave out rustle and faults, even if those fill most of the scene" {
  var scene = Stage { seconds: 8.0, noises: uneven }.record([
    rustle(0, 0.0, 5.0),
    Cue { track: 1, action: :hum, from: 2.5, to: 8.0 },
  ])
  scene.tracks[2][..80_000].fill(0.0)
  expect measures(scene, uneven)
}

test "a figure takes in a low hum as it does a hiss, and leaves out an offset" {
  var scene = Stage { seconds: 3.0, noises: [-62.0, -62.0, -80.0], is_white: true }.record([])
  for edit sample in scene.tracks[1] { sample += 0.25 }
  for i, edit sample in scene.tracks[2] {
    sample += F32(amplitude(-59.0) * (tau * 50.0 * F64(i) / 16_000.0).sin())
  }

  expect measures(scene, [-62.0; 3])
}

test "figures hold if the room gets louder, even while one microphone is dead" (seed: u32) {
  var rng = random.new(seed)
  noises = copy uneven[..2 + rng.below(5)]
  var scene = Stage { seconds: 8.0, noises, sample_rate: 8000, is_white: true, seed }.record([])
  (change, factor) = (16_000 + rng.below(32_000), F32(amplitude(8.0 * rng.float())))
  for edit track in scene.tracks {
    for edit sample in track[change..] { sample *= factor }
  }

  (from, to) = if rng.below(2) == 0 { (0, change) } else { (change, 64_000) }
  scene.tracks[rng.below(noises.size)][from..to].fill(0.0)
  expect measures(scene, noises)
}

test "a microphone that's never heard in a pause has no figure" {
  scene = Stage { seconds: 3.0 }.record([rustle(2, 0.0, 3.0, each(-10.0, 0.0))])
  expect figures_in(scene).map(figure => figure is none)
    == [false, false, true, false, false, false]
  expect figures_in(Stage { seconds: 3.0 }.record([speak(0, 0.0, 3.0)])).all(each => each is none)
}
