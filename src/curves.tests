import random
import ../tests/plain_planning
import ./timeline { SampleRate, frame_size_at }

// Track 0 fades out over two frames of 64 samples, as track 1 fades in.
fn crossfade() -> Curves {
  Curves.new(Timeline { sample_rate: 8000, length: 250 }, 2, 1024, [
    [1024, 0],
    [1024, 0],
    [512, 512],
    [0, 1024],
    [0, 1024],
  ])
}

test "gains move in straight lines between points" {
  curves = crossfade()
  expect curves.gains_at(0) == [1.0, 0.0] and curves.gains_at(64) == [1.0, 0.0]
  expect curves.gains_at(96) == [0.75, 0.25]
  expect curves.gains_at(249) == [0.0, 1.0]
}

test "a curve is listed by its corners" {
  corners = crossfade().points(1).map(point => (point.at, Int(point.gain)))
  expect corners == [(0, 0), (64, 0), (192, 1024), (256, 1024)]
}

test "as floats, the gains still add up to the total exactly" (
  sample_rate: SampleRate,
  a: Gain,
  b: Gain,
  at: u16,
) {
  total: Gain = 8 * unity
  length = frame_size_at(sample_rate)
  curves = Curves.new(Timeline { sample_rate, length }, 2, total, [[a, total - a], [b, total - b]])
  gains = curves.gains_at(Int(at) % length)
  expect F64(gains[0]) + F64(gains[1]) == 8.0
}

test "a long curve has the plain version's corners, wherever it's cut into parts" {
  count = each(1, 2, 3, rows_in_a_part, rows_in_a_part + 1, rows_in_a_part + 2, 20_000)
  timeline = Timeline { sample_rate: 8000, length: 64 * (count - 1) }
  var rng = random.new(count)
  rows = List.filled_by(count, i => {
    row: List<Gain> = [Gain(rng.below(3)), Gain(i % 2), 7]
    row
  })

  curves = Curves.new(timeline, 3, 1024, rows)
  for track in 0..3 {
    expect curves.points(track) == plain_planning.corners(rows, track, timeline)
  }
}

test "a gain becomes a factor with no rounding" (sample_rate: SampleRate, pick: u32) {
  size = frame_size_at(sample_rate)
  most = 8 * unity * size
  for gain in [0, 1, most - 1, most, Int(pick) % most, most - Int(pick) % most] {
    expect F64(factor_of(i32(gain), size)) * F64(unity * size) == F64(gain)
  }
}
