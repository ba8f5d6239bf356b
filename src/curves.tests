import ./timeline { SampleRate, frame_size_at }

// Track 0 fades out over two frames of 64 samples, as track 1 fades in.
fn crossfade() -> Curves {
  Curves.new(Timeline { sample_rate: 8000, length: 250 }, 2, 1024, [
    [1024, 0],
    [1024, 0],
    [512, 512],
    [0, 1024],
    [0, 1024],
  ])
}

test "gains move in straight lines between points" {
  curves = crossfade()
  expect curves.gains_at(0) == [1.0, 0.0] and curves.gains_at(64) == [1.0, 0.0]
  expect curves.gains_at(96) == [0.75, 0.25]
  expect curves.gains_at(249) == [0.0, 1.0]
}

test "a curve is listed by its corners" {
  corners = crossfade().points(1).map(point => (point.at, Int(point.gain)))
  expect corners == [(0, 0), (64, 0), (192, 1024), (256, 1024)]
}

test "as floats, the gains still add up to the total exactly" (
  sample_rate: SampleRate,
  a: Gain,
  b: Gain,
  at: u16,
) {
  total: Gain = 8 * unity
  length = frame_size_at(sample_rate)
  curves = Curves.new(Timeline { sample_rate, length }, 2, total, [[a, total - a], [b, total - b]])
  gains = curves.gains_at(Int(at) % length)
  expect F64(gains[0]) + F64(gains[1]) == 8.0
}
