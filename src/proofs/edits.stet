// Terms and lemmas for the proofs that a layout has the engineer's edits.

part of edits

spec fn Layout.covers(self, timeline: Timeline) -> Bool {
  @pages.size == timeline.point_count().ceil_div(page_size)
}

spec fn Layout.mutes(self, point: Int, track: Size) -> Bool {
  0 <= point < @pages.size * page_size
    and has_slot(strip_of(@pages[point / page_size], track).muted, point % page_size)
}

// Returns the gain that an override has drawn at a point, even if a mute hides it.
spec fn Layout.drawn(self, point: Int, track: Size) -> Int? {
  if not 0 <= point < @pages.size * page_size { return none }
  strip_of(@pages[point / page_size], track).drawn(point % page_size)
}

spec fn Strip.drawn(self, slot: Slot) -> Int? {
  if has_slot(@overridden, slot) { Int(@gains[slot]) } else { none }
}

// Says whether this layout is `before` with a mute laid on its first `done` pages.
spec fn Layout.adds_mute(self, before: Layout, timeline: Timeline, mute: Mute, done: Int) -> Bool {
  @covers(timeline) and every point in 0..timeline.point_count() {
    every track: Size {
      is_laid = track == mute.track and mute.reaches(timeline, point) and point / page_size < done
      @mutes(point, track) == (is_laid or before.mutes(point, track))
        and @drawn(point, track) == before.drawn(point, track)
    }
  }
}

// The same for an override.
spec fn Layout.adds_override(
  self,
  before: Layout,
  timeline: Timeline,
  override: Override,
  done: Int,
) -> Bool {
  @covers(timeline) and every point in 0..timeline.point_count() {
    every track: Size {
      is_laid =
        track == override.track and override.reaches(timeline, point) and point / page_size < done
      gain = curve_at(override.points, point * timeline.frame_size())
      @mutes(point, track) == before.mutes(point, track)
        and @drawn(point, track) == if is_laid { some(gain) } else { before.drawn(point, track) }
    }
  }
}

proof fn one_gain_is_on_a_curve(gain: Int, points: [Point], sample: Int) {
  require is_drawable(points)

  claim is_on_curve(gain, points, sample) == (gain == curve_at(points, sample))

  if points.size == 1 { return }
  (earlier, a) = (points[..points.size - 1], points[points.size - 2])

  // Only the last stretch of the curve matters from `a` on, and only the others do before it.
  prove every i in 0..earlier.size { points[i].at <= a.at }
  if sample < a.at { one_gain_is_on_a_curve(gain, earlier, sample) }
}

// The override that decides a point is the last one drawn there.
pub proof fn decider_is_drawn_last(
  overrides: [Override],
  mutes: [Mute],
  i: Int,
  timeline: Timeline,
  point: Int,
) {
  require decides(overrides, mutes, i, timeline, point), is_drawable(overrides[i].points)

  claim not mutes_point(mutes, timeline, point, overrides[i].track)
  claim last_drawn(overrides, timeline, point, overrides[i].track) is some(gain)
    and is_on_curve(gain, overrides[i].points, point * timeline.frame_size())

  sample = point * timeline.frame_size()
  one_gain_is_on_a_curve(curve_at(overrides[i].points, sample), overrides[i].points, sample)
  if i < overrides.size - 1 {
    decider_is_drawn_last(overrides[..overrides.size - 1], mutes, i, timeline, point)
  }
}
