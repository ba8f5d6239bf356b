// Actors who talk over each other with no pause are still heard.

import automix
import random
import ../demo/studio { Cue, Studio }

const rate = 8000

// Has actors talk on together, and returns the largest part of the time that any of their
// microphones is under a tenth of unity.
fn worst_loss(speakers: [Size], track_count: Size, seconds: F64, seed: Int) -> F64 {
  stage = Studio { track_count, seconds, sample_rate: rate, seed }
  cues = speakers.map(track => Cue { track, action: :speak, from: 0.5, to: seconds })
  curves = automix.mix(stage.record(cues), rate).curves
  rows = curves.rows[stage.sample_at(0.5) / curves.timeline.frame_size()..]
  losses = speakers.map(track => rows.count(row => row[track] < automix.unity / 10))
  F64(losses.max() else panic("someone speaks")) / F64(rows.size)
}

test "eight actors who are spread around the set lose nothing of a long quarrel" {
  expect worst_loss(List.filled_by(8, i => 3 * i), 24, 15.0, each(0..2)) == 0.0
}

test "sixteen actors who are spread around the set lose under a tenth of a long quarrel" {
  expect worst_loss(List.filled_by(16, i => 3 * i / 2), 24, 15.0, 1) < 0.1
}

// Side by side, each microphone has the most of the others' voices in it.
test "up to four actors who stand anywhere in a huddle each lose under a tenth" (seed: u32) {
  var rng = random.new(seed), seats = List.filled_by(5, i => Size(i))
  rng.shuffle(edit seats)
  expect worst_loss(seats[..2 + rng.below(3)], seats.size, 7.0, seed) < 0.1
}
