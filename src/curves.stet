// The gain of every microphone throughout a scene.

import parallel
import ./sharing { Gain, unity }
import ./timeline { Timeline }

// A corner of a gain curve, at a position in samples. The curve is straight between corners.
pub data Point { at: Size, gain: Gain }

// `rows` has the gains of all the tracks for each of the timeline's points.
pub type Curves {
  pub readonly timeline: Timeline,
  pub readonly track_count: Size,
  pub readonly total: Gain,
  pub readonly rows: List<List<Gain>>,
}
  claim @rows.size == @timeline.point_count()
  claim every row in @rows { row.size == @track_count and row.sum() <= @total }

internal fn Curves.new(
  timeline: Timeline,
  track_count: Size,
  total: Gain,
  take rows: List<List<Gain>>,
) -> Curves {
  proved require rows.size == timeline.point_count()
  proved require every row in rows { row.size == track_count and row.sum() <= total }

  Curves { timeline, track_count, total, rows }
}

// Returns the factor that each track is multiplied by at a sample. 1.0 is unity.
pub fn Curves.gains_at(self, sample: Size) -> List<F32> {
  require sample < @timeline.length

  scale = F32(unity * @timeline.frame_size())
  @exact_gains_at(sample).map(gain => F32(gain) / scale)
}

// Returns each track's gain at a sample, times the frame size, which makes it a whole number.
fn Curves.exact_gains_at(self, sample: Size) -> List<Int> {
  require sample < @timeline.length

  claim result.size == @track_count
  claim result.sum() <= @total * @timeline.frame_size()

  size = @timeline.frame_size()
  (frame, offset) = (sample / size, sample % size)
  blend(@rows[frame], size - offset, @rows[frame + 1], offset)
}

fn blend(a: [Gain], a_weight: Size, b: [Gain], b_weight: Size) -> List<Int> {
  require a.size == b.size

  claim result.size == a.size and result.sum() == a.sum() * a_weight + b.sum() * b_weight
  claim every i in 0..a.size { result[i] == a[i] * a_weight + b[i] * b_weight }

  var blended = List<Int>()
  for i in 0..a.size { blended.push(Int(a[i]) * a_weight + Int(b[i]) * b_weight) }

  blended
}

// Returns a track's curve as its corners, in order, for an editor to show or change. The last one
// may be up to a frame past the scene's end.
pub fn Curves.points(self, track: Size) -> List<Point> {
  require track < @track_count

  count = @rows.size.ceil_div(rows_in_a_part)
  if count == 1 { return @corners(track, 0) }
  parallel.filled_by(count, part => @corners(track, part * rows_in_a_part)).flatten()
}

// Reading one gain from each row is slow enough to share among the cores.
const rows_in_a_part = 8192

// Returns a track's corners in the part that starts at row `first`.
fn Curves.corners(self, track: Size, first: Size) -> List<Point> {
  require first < @rows.size

  size = @timeline.frame_size()
  last = @rows.size - 1
  var points = List<Point>()
  if first == 0 and last > 0 { points.push(Point { at: 0, gain: @rows[0][track] }) }

  start = max(first, 1)
  end = min(first + rows_in_a_part, last)
  if start < end {
    var before = @rows[start - 1][track], gain = @rows[start][track]
    for i in start..end {
      after = @rows[i + 1][track]
      if Int(before) + Int(after) != 2 * Int(gain) { points.push(Point { at: i * size, gain }) }
      (before, gain) = (gain, after)
    }
  }

  if last < first + rows_in_a_part {
    points.push(Point { at: last * size, gain: @rows[last][track] })
  }

  points
}
