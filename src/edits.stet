// The engineer's mutes and overrides, and how they're laid onto the timeline's points. An edit
// takes in the points on both sides of it, so it holds at every sample that it names.

part proofs/edits

import masks
import ./curves { Point }
import ./pages { Slot, edges, has_slot, mask_of, page_size }
import ./sets { Frames }
import ./sharing { Control, Gain }
import ./timeline { Timeline }

// Silences a track from sample `from` up to `to`, or to the scene's end if `to` is none.
pub data Mute { track: Size, from: Size = 0, to: Size? = none }

// Draws a track's gain by hand, from the first of these points to the last.
pub data Override { track: Size, points: List<Point> }

// Holds a track at one gain between two samples.
pub fn Override.steady(track: Size, from: Size, to: Size, gain: Gain) -> Override {
  Override { track, points: [Point { at: from, gain }, Point { at: to, gain }] }
}

// A mute beats an override, and an override beats those before it in the list.
pub data Edits { mutes: List<Mute> = [], overrides: List<Override> = [] }

pub type EditError =
  | no_such_track(Size)
  | not_in_order(Size)   // An edit of this track is empty, or its positions don't increase.
  | after_the_end(Size)  // An edit of this track starts after the scene has ended.
  | over_total(Size)     // At this sample, the overrides add up to more than the total.

EditError is Shown {
  fn text(self) -> Text {
    match self {
      :no_such_track(track) => "there's no track {track}"
      :not_in_order(track) => "an edit of track {track} is empty or out of order"
      :after_the_end(track) => "an edit of track {track} starts after the scene's end"
      :over_total(sample) => "the overrides add up to more than the total at sample {sample}"
    }
  }
}

// Says whether the gain at a point has any effect on the samples from `from` up to `to`, because
// one of them is in a frame that starts or ends there.
pub spec fn touches(timeline: Timeline, point: Int, from: Int, to: Int) -> Bool {
  size = timeline.frame_size()
  from < (point + 1) * size and (point - 1) * size < to
}

pub spec fn Mute.reaches(self, timeline: Timeline, point: Int) -> Bool {
  touches(timeline, point, @from, @to else timeline.length)
}

pub spec fn Override.reaches(self, timeline: Timeline, point: Int) -> Bool {
  @points.size > 0 and touches(timeline, point, @points[0].at, @points[@points.size - 1].at)
}

// Says whether any of these mutes takes in a point of a track.
pub spec fn mutes_point(mutes: [Mute], timeline: Timeline, point: Int, track: Int) -> Bool {
  any mute in mutes { mute.track == track and mute.reaches(timeline, point) }
}

// Returns the gain that the last override to take in a point of a track draws there.
pub spec fn last_drawn(overrides: [Override], timeline: Timeline, point: Int, track: Int) -> Int? {
  last = overrides.last() else return none
  if last.track == track and last.reaches(timeline, point) {
    return curve_at(last.points, point * timeline.frame_size())
  }

  last_drawn(overrides[..overrides.size - 1], timeline, point, track)
}

// Returns a drawn curve's gain at a sample, rounded down.
pub spec fn curve_at(points: [Point], sample: Int) -> Int {
  b = points.last() else return 0
  if points.size == 1 or sample >= b.at { return b.gain }

  a = points[points.size - 2]
  if sample < a.at { return curve_at(points[..points.size - 1], sample) }
  (a.gain * (b.at - sample) + b.gain * (sample - a.at)) / (b.at - a.at)
}

// Returns the gain that the engineer has set at a point, or none if that's left to the mixer.
pub spec fn Edits.gain_at(self, timeline: Timeline, point: Int, track: Int) -> Int? {
  if mutes_point(@mutes, timeline, point, track) { return 0 }
  last_drawn(@overrides, timeline, point, track)
}

// Returns how much of the total the overrides take at a point.
pub spec fn Edits.reserved_at(self, timeline: Timeline, track_count: Size, point: Int) -> Int {
  range_list(0, track_count).sum(track => @gain_at(timeline, point, track) else 0)
}

// Says whether each edit names a track of the scene, starts by its end, and runs forward.
pub spec fn Edits.make_sense(self, timeline: Timeline, track_count: Size) -> Bool {
  (every mute in @mutes { mute.track < track_count and mute.makes_sense(timeline) })
    and every override in @overrides {
      override.track < track_count and override.makes_sense(timeline)
    }
}

pub spec fn Mute.makes_sense(self, timeline: Timeline) -> Bool {
  @from <= timeline.length and if @to is some(to) { @from < to }
}

pub spec fn Override.makes_sense(self, timeline: Timeline) -> Bool {
  is_drawable(@points) and @points[0].at <= timeline.length
}

pub spec fn is_drawable(points: [Point]) -> Bool {
  points.size > 0 and every i in 1..points.size { points[i - 1].at < points[i].at }
}

// Says whether the edits make sense, and ask for no more than the total at any point.
pub spec fn Edits.are_sound(self, timeline: Timeline, track_count: Size, total: Gain) -> Bool {
  @make_sense(timeline, track_count) and every point in 0..timeline.point_count() {
    @reserved_at(timeline, track_count, point) <= total
  }
}

// Says whether a sample is at the first point where the edits ask for more than the total.
pub spec fn Edits.first_overrun_at(
  self,
  timeline: Timeline,
  track_count: Size,
  total: Gain,
  sample: Int,
) -> Bool {
  point = sample / timeline.frame_size()
  sample == point * timeline.frame_size()
    and 0 <= point < timeline.point_count()
    and @reserved_at(timeline, track_count, point) > total
    and every earlier in 0..point { @reserved_at(timeline, track_count, earlier) <= total }
}

// One track's edits in a page of points. `gains` only counts where it's `overridden`.
pub data Strip {
  track: Size,
  muted: u64 = 0,
  overridden: u64 = 0,
  gains: [Gain; page_size] = [0; page_size],
}

pub inline fn Strip.control(self, slot: Slot) -> Control {
  if has_slot(@muted, slot) { return :muted }
  if has_slot(@overridden, slot) { :overridden(@gains[slot]) } else { :automatic }
}

// A frame counts as muted if the point at its start is. That takes in every muted sample.
pub inline fn Strip.muted_frames(self) -> u64 { @muted }

// Returns the points whose control may differ from that of the point before.
pub simd fn Strip.changes(self) -> u64 {
  claim @only_changes_at(result)

  if @overridden == 0 { return edges(@muted) }
  var before = [Gain(0); page_size]
  before[1..].copy_from(@gains[..page_size - 1])
  moves = masks.bitmask_x64(i => @gains[i] != before[i])
  edges(@muted) | edges(@overridden) | moves
}

pub spec fn Strip.only_changes_at(self, changes: u64) -> Bool {
  every slot in 1..page_size {
    has_slot(changes, slot) or @control(slot) == @control(slot - 1)
  }
}

// For each page of the timeline's points, the strips of the tracks that are edited there, in order.
pub type Layout { pub readonly pages: List<List<Strip>> }
  claim every strips in @pages { is_in_order(strips) }

pub spec fn is_in_order(strips: [Strip]) -> Bool {
  every j in 0..strips.size {
    every i in 0..j { strips[i].track < strips[j].track }
  }
}

// Returns a track's strip, or a blank one if it has none.
pub spec fn strip_of(strips: [Strip], track: Size) -> Strip {
  opaque

  claim result.track == track
  claim (any strip in strips { strip == result }) or result == Strip { track }
  claim if is_in_order(strips) {
    every strip in strips {
      if strip.track == track { result == strip }
    }
  }

  strips.first_where(strip => strip.track == track) else Strip { track }
}

pub fn Layout.control(self, point: Size, track: Size) -> Control {
  require point < @pages.size * page_size

  claim never panics
  claim result == strip_of(@pages[point / page_size], track).control(point % page_size)

  strip = @pages[point / page_size].first_where(each => each.track == track) else return :automatic
  strip.control(point % page_size)
}

// Returns each track's muted frames.
pub fn Layout.muted_frames(self, timeline: Timeline, track_count: Size) -> List<Frames> {
  var muted = List.filled(track_count, Frames(timeline))
  for page in 0..timeline.frame_page_count() {
    for strip in @pages[page] { muted[strip.track].add_in(page, strip.muted_frames()) }
  }

  muted
}

pub fn Layout.mutes_throughout(self, track: Size, timeline: Timeline) -> Bool {
  for page, strips in @pages {
    strip = strips.first_where(each => each.track == track) else return false
    if ~strip.muted & mask_of(0, timeline.point_count() - page * page_size) != 0 { return false }
  }

  true
}

// Returns the position of a track's strip in a page, after adding it if there's none.
fn find_or_add(edit strips: List<Strip>, track: Size) -> Size {
  proved require is_in_order(strips)

  claim is_in_order(strips) and result < strips.size and strips[result].track == track
  claim every other: Size { strip_of(strips, other) == strip_of(old strips, other) }

  at = strips.partition_point(strip => strip.track < track)
  if at == strips.size or strips[at].track != track {
    if strips.is_empty() { strips.reserve_exact(1) }  // Few pages have a second.
    strips.insert(at, Strip { track })
  }

  at
}

// Returns who controls each track at each of the timeline's points.
internal fn Edits.layout(self, timeline: Timeline, track_count: Size) -> Layout fails EditError {
  claim succeeds == @make_sense(timeline, track_count)
  claim never fails :over_total(_)
  claim if succeeds { result.shows(timeline, @overrides, @mutes) }

  var layout = Layout { pages: List.filled(timeline.point_page_count(), List()) }
  for i, override in @overrides {
    invariant layout.shows(timeline, @overrides[..i], [])
    invariant every j in 0..i {
      @overrides[j].track < track_count and @overrides[j].makes_sense(timeline)
    }

    if override.track >= track_count { fail :no_such_track(override.track) }
    layout.lay_override(timeline, override)
  }

  for i, mute in @mutes {
    invariant layout.shows(timeline, @overrides, @mutes[..i])
    invariant every j in 0..i {
      @mutes[j].track < track_count and @mutes[j].makes_sense(timeline)
    }

    if mute.track >= track_count { fail :no_such_track(mute.track) }
    layout.lay_mute(timeline, mute)
  }

  layout
}

// Says whether a layout has these edits, and no others.
pub spec fn Layout.shows(self, timeline: Timeline, overrides: [Override], mutes: [Mute]) -> Bool {
  @covers(timeline) and every point in 0..timeline.point_count() {
    every track: Size {
      @mutes(point, track) == mutes_point(mutes, timeline, point, track)
        and @drawn(point, track) == last_drawn(overrides, timeline, point, track)
    }
  }
}

// Says whether override `i` has the last word at a point, among these edits.
pub spec fn decides(
  overrides: [Override],
  mutes: [Mute],
  i: Int,
  timeline: Timeline,
  point: Int,
) -> Bool {
  0 <= i < overrides.size
    and overrides[i].reaches(timeline, point)
    and every j in i + 1..overrides.size {
      not (overrides[j].track == overrides[i].track and overrides[j].reaches(timeline, point))
    }
    and every mute in mutes {
      not (mute.track == overrides[i].track and mute.reaches(timeline, point))
    }
}

// Says whether a gain is on a drawn curve at a sample, to within rounding down.
pub spec fn is_on_curve(gain: Int, points: [Point], sample: Int) -> Bool {
  points.size > 0
    and (if sample <= points[0].at { gain == points[0].gain })
    and (if sample >= points[points.size - 1].at { gain == points[points.size - 1].gain })
    and every i in 1..points.size {
      (a, b) = (points[i - 1], points[i])
      if a.at <= sample < b.at {
        gain == (a.gain * (b.at - sample) + b.gain * (sample - a.at)) / (b.at - a.at)
      }
    }
}

fn Layout.lay_mute(edit self, timeline: Timeline, mute: Mute) fails EditError {
  proved require @covers(timeline)

  claim succeeds == mute.makes_sense(timeline) and not fails :over_total(_)
  claim if succeeds { @adds_mute(old self, timeline, mute, @pages.size) }

  if mute.to is some(to) and to <= mute.from { fail :not_in_order(mute.track) }
  (first, end) = points_around(timeline, mute.track, mute.from, mute.to else timeline.length)
  for page in first / page_size..end.ceil_div(page_size) {
    invariant every strips in @pages { is_in_order(strips) }
    invariant @adds_mute(old self, timeline, mute, page)

    at = find_or_add(edit @pages[page], mute.track)
    @pages[page][at].muted |= mask_of(first - page * page_size, end - page * page_size)
  }
}

fn Layout.lay_override(edit self, timeline: Timeline, override: Override) fails EditError {
  proved require @covers(timeline)

  claim succeeds == override.makes_sense(timeline) and not fails :over_total(_)
  claim if succeeds { @adds_override(old self, timeline, override, @pages.size) }

  Override { track, points } = override
  if points.is_empty() or not is_increasing(points) { fail :not_in_order(track) }
  (first, end) = points_around(timeline, track, points[0].at, points[points.size - 1].at)
  for page in first / page_size..end.ceil_div(page_size) {
    invariant every strips in @pages { is_in_order(strips) }
    invariant @adds_override(old self, timeline, override, page)

    at = find_or_add(edit @pages[page], track)
    @pages[page][at].draw(points, timeline, page * page_size, first, end)
  }
}

// Draws a curve at the points `first..end`, in a strip that starts at point `start`.
inline fn Strip.draw(
  edit self,
  points: [Point],
  timeline: Timeline,
  start: Size,
  first: Size,
  end: Size,
) {
  proved require is_drawable(points)

  claim @track == old @track and @muted == old @muted
  claim every slot in 0..page_size {
    @drawn(slot)
      == if first <= start + slot < end {
        some(curve_at(points, (start + slot) * timeline.frame_size()))
      } else {
        (old self).drawn(slot)
      }
  }

  @overridden |= mask_of(first - start, end - start)
  for point in max(first, start)..min(end, start + page_size) {
    @gains[point - start] = gain_along(points, point * timeline.frame_size())
  }
}

fn is_increasing(points: [Point]) -> Bool {
  every i in 1..points.size { points[i - 1].at < points[i].at }
}

// Returns the first point that an edit takes in, and the one after its last.
fn points_around(timeline: Timeline, track: Size, from: Size, to: Size) -> (Size, Size)
    fails EditError {
  claim if succeeds { result.1 <= timeline.point_count() }
  claim if succeeds {
    every point in 0..timeline.point_count() {
      touches(timeline, point, from, to) == (result.0 <= point < result.1)
    }
  }

  if from > timeline.length { fail :after_the_end(track) }
  size = timeline.frame_size()
  (from / size, min(to.ceil_div(size), timeline.frame_count()) + 1)
}

// Returns a drawn curve's gain at a sample. It's level beyond its ends. It rounds down, so that two
// curves that keep within the total still do.
fn gain_along(points: [Point], sample: Int) -> Gain {
  proved require points.size > 0 and is_increasing(points)

  claim is_on_curve(result, points, sample)
  claim result == curve_at(points, sample) by { one_gain_is_on_a_curve(result, points, sample) }

  next = points.partition_point(point => point.at <= sample)
  if next == 0 { return points[0].gain }
  if next == points.size { return points[next - 1].gain }

  (a, b) = (points[next - 1], points[next])
  prove every i in 1..points.size {
    if points[i - 1].at <= sample < points[i].at { i == next }
  }

  if a.gain == b.gain { return a.gain }
  Gain((i128(a.gain) * (b.at - sample) + i128(b.gain) * (sample - a.at)) / (b.at - a.at))
}
