// The package gives exactly the answers of its plain form.

import automix { Edits, Timeline }
import random
import ../demo/studio { Cue, Studio }
import ./cutting { listen_in_blocks }
import ./generated { any_edits, any_track, one_of, sample_rates }
import ./plain_listening
import ./plain_planning
import ./takes { roomy }

fn agrees(tracks: [List<F32>], timeline: Timeline, block_size: Size, edits: Edits) -> Bool {
  scene = listen_in_blocks(tracks, timeline.sample_rate, block_size)
  plain = plain_listening.listen(tracks, timeline)
  curves = automix.plan(scene, edits, roomy)
  rows = plain_planning.plan(plain, edits, roomy)
  scene.faults == plain.faults and curves.rows == rows and every track in 0..tracks.size {
    curves.points(track) == plain_planning.corners(rows, track, timeline)
  }
}

test "a recorded scene comes out as in the plain version" (seed: u32) {
  var tracks = Studio { track_count: 5, seconds: 6.0, sample_rate: 8000, seed }.record([
    Cue { track: 0, action: :speak, from: 0.3, to: 2.0 },
    Cue { track: 1, action: :speak, from: 1.5, to: 3.0, decibels: -5.0 },
    Cue { track: 1, action: :rustle, from: 3.6, to: 4.0 },
    Cue { track: 2, action: :hum, from: 0.5, to: 4.5, decibels: 6.0 },
    Cue { track: 3, action: :speak, from: 5.0, to: 5.8, decibels: 26.0 },
  ])

  for edit sample in tracks[3] { sample = sample.clamp(-1.0, 1.0) }
  tracks[4][8000..20_000].fill(0.0)
  timeline = Timeline { sample_rate: 8000, length: 48_000 }
  var rng = random.new(seed)
  expect agrees(tracks, timeline, 4800, any_edits(edit rng, timeline, 5))
}

test "generated tracks come out as in the plain version" (seed: u32) {
  var rng = random.new(seed)
  track_count = one_of(edit rng, [1, 2, 5, 16, 17, 40])
  length = rng.below(200_000 / track_count)
  timeline = Timeline { sample_rate: one_of(edit rng, sample_rates), length }
  tracks = List.filled_by(track_count, _ => any_track(edit rng, timeline))
  edits = any_edits(edit rng, timeline, track_count)
  expect agrees(tracks, timeline, one_of(edit rng, [37, 480, 4800, 200_000]), edits)
}
