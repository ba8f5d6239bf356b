// Terms for the proofs that a layout has the engineer's edits.

part of layouts

spec fn Layout.covers(self, timeline: Timeline) -> Bool {
  @pages.size == timeline.point_count().ceil_div(page_size)
}

spec fn Layout.mutes(self, point: Int, track: Size) -> Bool {
  0 <= point < @pages.size * page_size
    and has_slot(strip_of(@pages[point / page_size], track).muted, point % page_size)
}

// Returns the gain that an override has drawn at a point, even if a mute hides it.
spec fn Layout.drawn(self, point: Int, track: Size) -> Int? {
  if not 0 <= point < @pages.size * page_size { return none }
  strip_of(@pages[point / page_size], track).drawn(point % page_size)
}

spec fn Strip.drawn(self, slot: Slot) -> Int? {
  if has_slot(@overridden, slot) { Int(@gains[slot]) } else { none }
}

// Says whether this layout is `before` with a mute laid on its first `done` pages.
spec fn Layout.adds_mute(self, before: Layout, timeline: Timeline, mute: Mute, done: Int) -> Bool {
  @covers(timeline) and every point in 0..timeline.point_count() {
    every track: Size {
      is_laid = track == mute.track and mute.reaches(timeline, point) and point / page_size < done
      @mutes(point, track) == (is_laid or before.mutes(point, track))
        and @drawn(point, track) == before.drawn(point, track)
    }
  }
}

// The same for an override.
spec fn Layout.adds_override(
  self,
  before: Layout,
  timeline: Timeline,
  override: Override,
  done: Int,
) -> Bool {
  @covers(timeline) and every point in 0..timeline.point_count() {
    every track: Size {
      is_laid =
        track == override.track and override.reaches(timeline, point) and point / page_size < done
      gain = curve_at(override.points, point * timeline.frame_size())
      @mutes(point, track) == before.mutes(point, track)
        and @drawn(point, track) == if is_laid { some(gain) } else { before.drawn(point, track) }
    }
  }
}
