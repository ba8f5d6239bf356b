// The gain of every microphone throughout a scene.

import parallel
import ./sharing { Gain, unity }
import ./timeline { FrameSize, Timeline }

// A corner of a gain curve, at a position in samples. The curve is straight between corners.
pub data Point { at: Size, gain: Gain }

// `rows` has the gains of all the tracks for each of the timeline's points.
pub type Curves {
  pub readonly timeline: Timeline,
  pub readonly track_count: Size,
  pub readonly total: Gain,
  pub readonly rows: List<List<Gain>>,
}
  claim @rows.size == @timeline.point_count()
  claim every row in @rows { row.size == @track_count and row.sum() <= @total }

internal fn Curves.new(
  timeline: Timeline,
  track_count: Size,
  total: Gain,
  take rows: List<List<Gain>>,
) -> Curves {
  proved require rows.size == timeline.point_count()
  proved require every row in rows { row.size == track_count and row.sum() <= total }

  Curves { timeline, track_count, total, rows }
}

// Returns a track's gain at a sample, on the straight line between two points. It's multiplied by
// the frame size, which makes it a whole number.
pub spec fn Curves.exact_gain(self, track: Int, sample: Int) -> Int {
  if not (0 <= track < @track_count and 0 <= sample < @timeline.length) { return 0 }

  size = @timeline.frame_size()
  (frame, offset) = (sample / size, sample % size)
  @rows[frame][track] * (size - offset) + @rows[frame + 1][track] * offset
}

// Returns the factor that a track is multiplied by at a sample.
pub spec fn Curves.factor(self, track: Int, sample: Int) -> F32 {
  factor_of(i32(@exact_gain(track, sample)), @timeline.frame_size())
}

// Nothing is rounded here, since the gain has at most 24 bits and the divisor is a power of two.
pub inline fn factor_of(gain: i32, size: FrameSize) -> F32 {
  // The prover has to allow for some rounding. That there's none is only tested.
  claim if gain >= 0 {
    (F64(result) * F64(unity * size) - F64(gain)).abs() <= F64(gain) * 1e-6
  }

  F32(gain) * (1.0 / F32(unity * size))
}

// Returns the factor that each track is multiplied by at a sample. 1.0 is unity.
pub fn Curves.gains_at(self, sample: Size) -> List<F32> {
  require sample < @timeline.length

  claim result.size == @track_count
  claim every track, factor in result { identical(factor, @factor(track, sample)) }

  @exact_gains_at(sample).map(gain => factor_of(i32(gain), @timeline.frame_size()))
}

fn Curves.exact_gains_at(self, sample: Size) -> List<Int> {
  require sample < @timeline.length

  claim result.size == @track_count
  claim every track, gain in result { gain == @exact_gain(track, sample) }
  claim result.sum() <= @total * @timeline.frame_size()

  size = @timeline.frame_size()
  (frame, offset) = (sample / size, sample % size)
  blend(@rows[frame], size - offset, @rows[frame + 1], offset)
}

fn blend(a: [Gain], a_weight: Size, b: [Gain], b_weight: Size) -> List<Int> {
  require a.size == b.size

  claim result.size == a.size and result.sum() == a.sum() * a_weight + b.sum() * b_weight
  claim every i in 0..a.size { result[i] == a[i] * a_weight + b[i] * b_weight }

  var blended = List<Int>()
  for i in 0..a.size { blended.push(Int(a[i]) * a_weight + Int(b[i]) * b_weight) }

  blended
}

// Returns a track's curve as its corners, in order, for an editor to show or change. The last one
// may be up to a frame past the scene's end.
pub fn Curves.points(self, track: Size) -> List<Point> {
  require track < @track_count

  count = @rows.size.ceil_div(rows_in_a_part)
  if count == 1 { return @corners(track, 0) }
  parallel.filled_by(count, part => @corners(track, part * rows_in_a_part)).flatten()
}

// Reading one gain from each row is slow enough to share among the cores.
const rows_in_a_part = 8192

// Returns a track's corners in the part that starts at row `first`.
fn Curves.corners(self, track: Size, first: Size) -> List<Point> {
  require first < @rows.size

  size = @timeline.frame_size()
  last = @rows.size - 1
  var points = List<Point>()
  if first == 0 and last > 0 { points.push(Point { at: 0, gain: @rows[0][track] }) }

  start = max(first, 1)
  end = min(first + rows_in_a_part, last)
  if start < end {
    var before = @rows[start - 1][track], gain = @rows[start][track]
    for i in start..end {
      after = @rows[i + 1][track]
      if Int(before) + Int(after) != 2 * Int(gain) { points.push(Point { at: i * size, gain }) }
      (before, gain) = (gain, after)
    }
  }

  if last < first + rows_in_a_part {
    points.push(Point { at: last * size, gain: @rows[last][track] })
  }

  points
}
