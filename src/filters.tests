import random
import ../tests/generated
import ../tests/plain_listening
import ./timeline { Timeline }

type Band = low | middle | high

// The same filters for one track, as textbook biquads in F64.
fn plain_band(samples: [F64], hertz: F64, sample_rate: Int, band: Band) -> List<F64> {
  angle = 2.0 * pi * hertz / F64(sample_rate)
  (cos, alpha) = (angle.cos(), angle.sin() / 2.0.sqrt())
  (b0, b1, b2) = match band {
    :low => ((1.0 - cos) / 2.0, 1.0 - cos, (1.0 - cos) / 2.0)
    :middle => (alpha, 0.0, -alpha)
    :high => ((1.0 + cos) / 2.0, -1.0 - cos, (1.0 + cos) / 2.0)
  }

  var out = List<F64>(), x1 = 0.0, x2 = 0.0, y1 = 0.0, y2 = 0.0
  for x in samples {
    y = (b0 * x + b1 * x1 + b2 * x2 + 2.0 * cos * y1 - (1.0 - alpha) * y2) / (1.0 + alpha)
    (x1, x2, y1, y2) = (x, x1, y, y1)
    out.push(y)
  }

  out
}

fn is_energy_of(measured: F32, samples: [F64]) -> Bool {
  energy = samples.sum(x => x * x)
  (F64(measured) - energy).abs() <= 1e-3 * energy + 1e-12
}

fn noise(seed: u32, track_count: Size, length: Size) -> List<List<F32>> {
  var rng = random.new(seed)
  List.filled_by(track_count, _ => List.filled_by(length, _ => F32(0.1 * rng.normal())))
}

fn measured(tracks: [List<F32>]) -> Measures {
  var bank = Bank(48_000)
  bank.feed(tracks, 0, tracks[0].size)
  bank.end_frame()
}

test "each lane agrees with plain filters on its track alone" (
  seed: u32,
  sample_rate: SampleRate,
  count: u8,
  cut: u8,
) {
  tracks = noise(seed, Int(count) % lanes + 1, 300)
  var bank = Bank(sample_rate)
  bank.feed(tracks, 0, cut)
  bank.feed(tracks, cut, 300)
  measures = bank.end_frame()
  expect measures.size == 300

  for lane, track in tracks {
    samples = track.map(sample => F64(sample))
    rest = plain_band(samples, 70.0, sample_rate, :high)
    expect is_energy_of(measures.thump[lane], plain_band(samples, 70.0, sample_rate, :middle))
    expect is_energy_of(measures.voice[lane], plain_band(rest, 2000.0, sample_rate, :low))
    expect is_energy_of(measures.scratch[lane], plain_band(rest, 2000.0, sample_rate, :high))
    expect measures.lowest[lane] == track.min() and measures.highest[lane] == track.max()
  }
}

test "where the samples are cut doesn't change a bit" (seed: u32, cut: u8) {
  tracks = noise(seed, 3, 300)
  var bank = Bank(48_000)
  bank.feed(tracks, 0, cut)
  bank.feed(tracks, cut, 300)
  expect bank.end_frame() == measured(tracks)
}

test "flat tops count as clipping, and a float recording over full scale doesn't" {
  measures =
    measured([[1.0, 1.0, 1.0, -1.0, -1.0], [1.1, 1.4, 1.5, 1.4, 1.1], [0.5, 0.5, 0.5, 0.5, 0.5]])
  expect measures.clipped[..3] == [3.0, 0.0, 0.0]
}

test "damaged samples are counted, and filtered as silence" {
  measures = measured([[0.5, F32.nan(), F32.max_value(), 0.5], [0.5, 0.0, 0.0, 0.5]])
  expect measures.damaged[..2] == [2.0, 0.0]
  expect measures.voice[0] == measures.voice[1]
}

test "each lane's measures are the plain version's, to the last bit" (seed: u32, count: u8) {
  var rng = random.new(seed), bank = Bank(48_000)
  timeline = Timeline { sample_rate: 48_000, length: 4 * 512 }
  tracks = List.filled_by(Int(count) % lanes + 1, _ => generated.any_track(edit rng, timeline))
  plain = tracks.map(track => plain_listening.measure(track, timeline))
  for frame in 0..4 {
    cut = 512 * frame + rng.below(513)
    bank.feed(tracks, 512 * frame, cut)
    bank.feed(tracks, cut, 512 * (frame + 1))
    Measures {
      thump,
      voice,
      scratch,
      lowest,
      highest,
      first,
      sum,
      squares,
      clipped,
      damaged,
      size,
      ..,
    } = bank.end_frame()

    for i, frames in plain {
      expected = frames[frame]
      expect (thump[i], voice[i], scratch[i]) == (expected.thump, expected.voice, expected.scratch)
      expect (lowest[i], highest[i], size) == (expected.lowest, expected.highest, expected.size)
      expect (first[i], sum[i], squares[i]) == (expected.first, expected.sum, expected.squares)
      expect (clipped[i], damaged[i]) == (F32(expected.clipped), F32(expected.damaged))
    }
  }
}
