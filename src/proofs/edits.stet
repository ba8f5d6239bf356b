// Lemmas about what a set of edits asks for.

part of edits

pub proof fn one_gain_is_on_a_curve(gain: Int, points: [Point], sample: Int) {
  require is_drawable(points)

  claim is_on_curve(gain, points, sample) == (gain == curve_at(points, sample))

  if points.size == 1 { return }
  (earlier, a) = (points[..points.size - 1], points[points.size - 2])

  // Only the last stretch of the curve matters from `a` on, and only the others do before it.
  prove every i in 0..earlier.size { points[i].at <= a.at }
  if sample < a.at { one_gain_is_on_a_curve(gain, earlier, sample) }
}

// The override that decides a point is the last one drawn there.
pub proof fn decider_is_drawn_last(
  overrides: [Override],
  mutes: [Mute],
  i: Int,
  timeline: Timeline,
  point: Int,
) {
  require decides(overrides, mutes, i, timeline, point), is_drawable(overrides[i].points)

  claim not mutes_point(mutes, timeline, point, overrides[i].track)
  claim last_drawn(overrides, timeline, point, overrides[i].track) is some(gain)
    and is_on_curve(gain, overrides[i].points, point * timeline.frame_size())

  sample = point * timeline.frame_size()
  one_gain_is_on_a_curve(curve_at(overrides[i].points, sample), overrides[i].points, sample)
  if i < overrides.size - 1 {
    decider_is_drawn_last(overrides[..overrides.size - 1], mutes, i, timeline, point)
  }
}
