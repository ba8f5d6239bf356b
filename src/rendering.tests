import random
import ../tests/cutting { render_in_blocks }
import ./sharing { unity }
import ./timeline { SampleRate, Timeline }

// Three tracks whose gains jump about, and are often 0.
fn random_curves(edit rng: random.Rng, timeline: Timeline) -> Curves {
  rows = List.filled_by(timeline.point_count(), _ => {
    List.filled_by(3, _ => Gain(rng.below(2) * rng.below(2730)))
  })

  Curves.new(timeline, 3, 8 * unity, rows)
}

fn plain_render(curves: Curves, tracks: [List<F32>]) -> List<F32> {
  List.filled_by(curves.timeline.length, at => {
    var sum = F32(0)
    for track, gain in curves.gains_at(at) { sum += tracks[track][at] * gain }
    sum
  })
}

test "each sample is the tracks' sum at that sample's gains, whatever the block size" (
  seed: u32,
  sample_rate: SampleRate,
  size: u16,
  block_size: u8,
) {
  var rng = random.new(seed)
  length = Int(size) % 3000
  curves = random_curves(edit rng, Timeline { sample_rate, length })
  tracks = List.filled_by(3, _ => List.filled_by(length, _ => F32(rng.normal())))
  expected = plain_render(curves, tracks)
  expect render(curves, tracks) == expected
  expect render_in_blocks(curves, tracks, Int(block_size) + 1) == expected
}

test "each sample of a long block of many tracks is their sum at that sample's gains" {
  var rng = random.new(1)
  timeline = Timeline { sample_rate: 48_000, length: 2 * part_size + 999 }
  rows = List.filled_by(timeline.point_count(), _ => {
    List.filled_by(70, _ => Gain(Int(rng.below(20) == 0) * rng.below(117)))
  })

  curves = Curves.new(timeline, 70, 8 * unity, rows)
  tracks = List.filled_by(70, _ => List.filled_by(timeline.length, _ => F32(rng.float())))
  expected = plain_render(curves, tracks)
  expect render(curves, tracks.map(track => copy track[77..]), 77) == expected[77..]
}

test "an empty block at the scene's end is an empty mix" {
  length = each(0, 1, 64)
  var rng = random.new(1)
  curves = random_curves(edit rng, Timeline { sample_rate: 8000, length })
  expect render(curves, [[], [], []], length) == []
}

fn both_open() -> Curves {
  Curves.new(Timeline { sample_rate: 8000, length: 2 }, 2, 2048, [[1024, 1024], [1024, 1024]])
}

test "a damaged sample is heard as silence" {
  damaged = each(F32.nan(), F32.infinity(), F32.min_value(), 1001.0)
  expect render(both_open(), [[damaged, 0.25], [0.5, 2.0]]) == [0.5, 2.25]
}

test "a block of the wrong shape is refused" {
  expect render(both_open(), [[0.0]]) fails :wrong_track_count(2)
  expect render(both_open(), [[0.0], [0.0, 0.0]]) fails :uneven_track(1)
  expect render(both_open(), [[0.0], [0.0]], 2) fails :past_the_end
}
