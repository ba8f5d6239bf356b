// Streams an hour of 48 microphones at 48 kHz through the package, checks the result and prints the
// times. The hour is one 12-second take, over and over. test/long_scene.sh runs it.

import automix { Listener }
import ../demo/studio { Cue, Studio }

const stage = Studio { track_count: 48, seconds: 12.0, sample_rate: 48_000 }
const takes = 300

// Each actor in turn has a line that overlaps the next one's, and rustles at another time.
fn record_take() -> List<List<F32>> {
  var cues = List<Cue>()
  for track in 0..stage.track_count {
    start = 0.22 * F64(track)
    cues.push(Cue { track, action: :speak, from: start, to: start + 0.8 })
    rustle = (start + 5.0) % 11.0
    cues.push(Cue { track, action: :rustle, from: rustle, to: rustle + 0.5 })
  }

  var tracks = stage.record(cues)
  tracks[40][stage.sample_at(1.0)..stage.sample_at(2.0)].fill(0.0)
  tracks
}

fn main() {
  block = record_take()
  size = block[0].size

  started = Clock.monotonic()
  var listener = Listener(stage.track_count, stage.sample_rate)
  for _ in 0..takes { listener.push(block) }
  scene = listener.finish()
  listened = Clock.monotonic()
  curves = automix.plan(scene)
  planned = Clock.monotonic()
  var length = 0
  for _ in 0..takes { length += automix.render(curves, block, length).size }
  rendered = Clock.monotonic()
  Console.print(
    "listen {listened - started}, plan {planned - listened}, render {rendered - planned}"
  )

  if length != takes * size { panic("the mix should be as long as the tracks") }
  if scene.faults.size != takes or scene.faults.any(fault => fault.track != 40) {
    panic("the one dropout in each take should be the only fault")
  }

  // The estimates mustn't have wandered off in an hour.
  for track in 0..stage.track_count {
    mid_line = length - size + stage.sample_at(0.22 * F64(track) + 0.4)
    if curves.gains_at(mid_line)[track] < 0.2 { panic("track {track} should be open for its line") }
  }
}
