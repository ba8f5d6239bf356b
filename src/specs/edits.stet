// What a set of edits asks for. The claims are written in these terms, and none of this runs. Keep
// it apart from the code that it checks.

part of edits

// Says whether the gain at a point has any effect on the samples from `from` up to `to`, because
// one of them is in a frame that starts or ends there.
pub spec fn touches(timeline: Timeline, point: Int, from: Int, to: Int) -> Bool {
  size = timeline.frame_size()
  from < (point + 1) * size and (point - 1) * size < to
}

pub spec fn Mute.reaches(self, timeline: Timeline, point: Int) -> Bool {
  touches(timeline, point, @from, @to else timeline.length)
}

pub spec fn Override.reaches(self, timeline: Timeline, point: Int) -> Bool {
  @points.size > 0 and touches(timeline, point, @points[0].at, @points[@points.size - 1].at)
}

// Says whether any of these mutes takes in a point of a track.
pub spec fn mutes_point(mutes: [Mute], timeline: Timeline, point: Int, track: Int) -> Bool {
  any mute in mutes { mute.track == track and mute.reaches(timeline, point) }
}

// Returns the gain that the last override to take in a point of a track draws there.
pub spec fn last_drawn(overrides: [Override], timeline: Timeline, point: Int, track: Int) -> Int? {
  last = overrides.last() else return none
  if last.track == track and last.reaches(timeline, point) {
    return curve_at(last.points, point * timeline.frame_size())
  }

  last_drawn(overrides[..overrides.size - 1], timeline, point, track)
}

// Returns a drawn curve's gain at a sample, rounded down.
pub spec fn curve_at(points: [Point], sample: Int) -> Int {
  b = points.last() else return 0
  if points.size == 1 or sample >= b.at { return b.gain }

  a = points[points.size - 2]
  if sample < a.at { return curve_at(points[..points.size - 1], sample) }
  (a.gain * (b.at - sample) + b.gain * (sample - a.at)) / (b.at - a.at)
}

// Returns the gain that the engineer has set at a point, or none if that's left to the mixer.
pub spec fn Edits.gain_at(self, timeline: Timeline, point: Int, track: Int) -> Int? {
  if mutes_point(@mutes, timeline, point, track) { return 0 }
  last_drawn(@overrides, timeline, point, track)
}

// Returns how much of the total the overrides take at a point.
pub spec fn Edits.reserved_at(self, timeline: Timeline, track_count: Size, point: Int) -> Int {
  range_list(0, track_count).sum(track => @gain_at(timeline, point, track) else 0)
}

// Says whether each edit names a track of the scene, starts by its end, and runs forward.
pub spec fn Edits.make_sense(self, timeline: Timeline, track_count: Size) -> Bool {
  (every mute in @mutes { mute.track < track_count and mute.makes_sense(timeline) })
    and every override in @overrides {
      override.track < track_count and override.makes_sense(timeline)
    }
}

pub spec fn Mute.makes_sense(self, timeline: Timeline) -> Bool {
  @from <= timeline.length and if @to is some(to) { @from < to }
}

pub spec fn Override.makes_sense(self, timeline: Timeline) -> Bool {
  is_drawable(@points) and @points[0].at <= timeline.length
}

pub spec fn is_drawable(points: [Point]) -> Bool {
  points.size > 0 and every i in 1..points.size { points[i - 1].at < points[i].at }
}

// Says whether the edits make sense, and ask for no more than the total at any point.
pub spec fn Edits.are_sound(self, timeline: Timeline, track_count: Size, total: Gain) -> Bool {
  @make_sense(timeline, track_count) and every point in 0..timeline.point_count() {
    @reserved_at(timeline, track_count, point) <= total
  }
}

// Says whether a sample is at the first point where the edits ask for more than the total.
pub spec fn Edits.first_overrun_at(
  self,
  timeline: Timeline,
  track_count: Size,
  total: Gain,
  sample: Int,
) -> Bool {
  point = sample / timeline.frame_size()
  sample == point * timeline.frame_size()
    and 0 <= point < timeline.point_count()
    and @reserved_at(timeline, track_count, point) > total
    and every earlier in 0..point { @reserved_at(timeline, track_count, earlier) <= total }
}

// Says whether override `i` has the last word at a point, among these edits.
pub spec fn decides(
  overrides: [Override],
  mutes: [Mute],
  i: Int,
  timeline: Timeline,
  point: Int,
) -> Bool {
  0 <= i < overrides.size
    and overrides[i].reaches(timeline, point)
    and every j in i + 1..overrides.size {
      not (overrides[j].track == overrides[i].track and overrides[j].reaches(timeline, point))
    }
    and every mute in mutes {
      not (mute.track == overrides[i].track and mute.reaches(timeline, point))
    }
}

// Says whether a gain is on a drawn curve at a sample, to within rounding down.
pub spec fn is_on_curve(gain: Int, points: [Point], sample: Int) -> Bool {
  points.size > 0
    and (if sample <= points[0].at { gain == points[0].gain })
    and (if sample >= points[points.size - 1].at { gain == points[points.size - 1].gain })
    and every i in 1..points.size {
      (a, b) = (points[i - 1], points[i])
      if a.at <= sample < b.at {
        gain == (a.gain * (b.at - sample) + b.gain * (sample - a.at)) / (b.at - a.at)
      }
    }
}
