// A microphone that's wired backward is treated just like any other.

import automix
import ./takes { Stage, speak }

fn two_lines() -> List<List<F32>> {
  Stage { seconds: 10.0 }.record([speak(1, 1.0, 4.0), speak(4, 6.0, 9.0)]).tracks
}

fn backward(samples: [F32]) -> List<F32> { samples.map(sample => -sample) }

test "tracks that are wired backward have the same curves and suggested trims" {
  tracks = two_lines()
  var rewired = copy tracks
  for track in each<List<Size>>([1], [0, 1, 2, 3, 4, 5]) {
    rewired[track] = backward(tracks[track])
  }

  (usual, scene) = (automix.listen(tracks, 16_000), automix.listen(rewired, 16_000))
  expect automix.plan(scene).rows == automix.plan(usual).rows
  expect scene.suggested_trims == usual.suggested_trims and usual.suggested_trims.size == 2
}

test "if every track is wired backward, each sample of the mix just has the other sign" {
  tracks = two_lines()
  expect automix.mix(tracks.map(track => backward(track)), 16_000).samples
    == backward(automix.mix(tracks, 16_000).samples)
}
