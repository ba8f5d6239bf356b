// Lays the engineer's edits onto the timeline's points. An edit takes in the points on both sides
// of it, so it holds at every sample that it names.

part proofs/layouts

import masks
import ./curves { Point }
import ./edits {
  EditError, Edits, Mute, Override, curve_at, is_drawable, is_on_curve, last_drawn, mutes_point,
  one_gain_is_on_a_curve, touches,
}
import ./pages { Slot, edges, has_slot, mask_of, page_size }
import ./sets { Frames }
import ./sharing { Control, Gain }
import ./timeline { Timeline }

// One track's edits in a page of points. `gains` only counts where it's `overridden`.
pub data Strip {
  track: Size,
  muted: u64 = 0,
  overridden: u64 = 0,
  gains: [Gain; page_size] = [0; page_size],
}

pub inline fn Strip.control(self, slot: Slot) -> Control {
  if has_slot(@muted, slot) { return :muted }
  if has_slot(@overridden, slot) { :overridden(@gains[slot]) } else { :automatic }
}

// A frame counts as muted if the point at its start is. That takes in every muted sample.
pub inline fn Strip.muted_frames(self) -> u64 { @muted }

// Returns the points whose control may differ from that of the point before.
pub simd fn Strip.changes(self) -> u64 {
  claim @only_changes_at(result)

  if @overridden == 0 { return edges(@muted) }
  var before = [Gain(0); page_size]
  before[1..].copy_from(@gains[..page_size - 1])
  moves = masks.bitmask_x64(i => @gains[i] != before[i])
  edges(@muted) | edges(@overridden) | moves
}

pub spec fn Strip.only_changes_at(self, changes: u64) -> Bool {
  every slot in 1..page_size {
    has_slot(changes, slot) or @control(slot) == @control(slot - 1)
  }
}

// For each page of the timeline's points, the strips of the tracks that are edited there, in order.
pub type Layout { pub readonly pages: List<List<Strip>> }
  claim every strips in @pages { is_in_order(strips) }

pub spec fn is_in_order(strips: [Strip]) -> Bool {
  every j in 0..strips.size {
    every i in 0..j { strips[i].track < strips[j].track }
  }
}

// Returns a track's strip, or a blank one if it has none.
pub spec fn strip_of(strips: [Strip], track: Size) -> Strip {
  opaque

  claim result.track == track
  claim (any strip in strips { strip == result }) or result == Strip { track }
  claim if is_in_order(strips) {
    every strip in strips {
      if strip.track == track { result == strip }
    }
  }

  strips.first_where(strip => strip.track == track) else Strip { track }
}

pub fn Layout.control(self, point: Size, track: Size) -> Control {
  require point < @pages.size * page_size

  claim never panics
  claim result == strip_of(@pages[point / page_size], track).control(point % page_size)

  strip = @pages[point / page_size].first_where(each => each.track == track) else return :automatic
  strip.control(point % page_size)
}

// Returns each track's muted frames.
pub fn Layout.muted_frames(self, timeline: Timeline, track_count: Size) -> List<Frames> {
  var muted = List.filled(track_count, Frames(timeline))
  for page in 0..timeline.frame_page_count() {
    for strip in @pages[page] { muted[strip.track].add_in(page, strip.muted_frames()) }
  }

  muted
}

pub fn Layout.mutes_throughout(self, track: Size, timeline: Timeline) -> Bool {
  for page, strips in @pages {
    strip = strips.first_where(each => each.track == track) else return false
    if ~strip.muted & mask_of(0, timeline.point_count() - page * page_size) != 0 { return false }
  }

  true
}

// Returns the position of a track's strip in a page, after adding it if there's none.
fn find_or_add(edit strips: List<Strip>, track: Size) -> Size {
  proved require is_in_order(strips)

  claim is_in_order(strips) and result < strips.size and strips[result].track == track
  claim every other: Size { strip_of(strips, other) == strip_of(old strips, other) }

  at = strips.partition_point(strip => strip.track < track)
  if at == strips.size or strips[at].track != track {
    if strips.is_empty() { strips.reserve_exact(1) }  // Few pages have a second.
    strips.insert(at, Strip { track })
  }

  at
}

// Returns who controls each track at each of the timeline's points.
pub fn Layout.new(edits: Edits, timeline: Timeline, track_count: Size) -> Layout fails EditError {
  claim succeeds == edits.make_sense(timeline, track_count)
  claim never fails :over_total(_)
  claim if succeeds { result.shows(timeline, edits.overrides, edits.mutes) }

  var layout = Layout { pages: List.filled(timeline.point_page_count(), List()) }
  for i, override in edits.overrides {
    invariant layout.shows(timeline, edits.overrides[..i], [])
    invariant every j in 0..i {
      edits.overrides[j].track < track_count and edits.overrides[j].makes_sense(timeline)
    }

    if override.track >= track_count { fail :no_such_track(override.track) }
    layout.lay_override(timeline, override)
  }

  for i, mute in edits.mutes {
    invariant layout.shows(timeline, edits.overrides, edits.mutes[..i])

    if mute.track >= track_count { fail :no_such_track(mute.track) }
    layout.lay_mute(timeline, mute)
  }

  layout
}

// Says whether a layout has these edits, and no others.
pub spec fn Layout.shows(self, timeline: Timeline, overrides: [Override], mutes: [Mute]) -> Bool {
  @covers(timeline) and every point in 0..timeline.point_count() {
    every track: Size {
      @mutes(point, track) == mutes_point(mutes, timeline, point, track)
        and @drawn(point, track) == last_drawn(overrides, timeline, point, track)
    }
  }
}

fn Layout.lay_mute(edit self, timeline: Timeline, mute: Mute) fails EditError {
  proved require @covers(timeline)

  claim succeeds == mute.makes_sense(timeline) and not fails :over_total(_)
  claim if succeeds { @adds_mute(old self, timeline, mute, @pages.size) }

  if mute.to is some(to) and to <= mute.from { fail :not_in_order(mute.track) }
  (first, end) = points_around(timeline, mute.track, mute.from, mute.to else timeline.length)
  for page in first / page_size..end.ceil_div(page_size) {
    invariant every strips in @pages { is_in_order(strips) }
    invariant @adds_mute(old self, timeline, mute, page)

    at = find_or_add(edit @pages[page], mute.track)
    @pages[page][at].muted |= mask_of(first - page * page_size, end - page * page_size)
  }
}

fn Layout.lay_override(edit self, timeline: Timeline, override: Override) fails EditError {
  proved require @covers(timeline)

  claim succeeds == override.makes_sense(timeline) and not fails :over_total(_)
  claim if succeeds { @adds_override(old self, timeline, override, @pages.size) }

  Override { track, points } = override
  if points.is_empty() or not is_increasing(points) { fail :not_in_order(track) }
  (first, end) = points_around(timeline, track, points[0].at, points[points.size - 1].at)
  for page in first / page_size..end.ceil_div(page_size) {
    invariant every strips in @pages { is_in_order(strips) }
    invariant @adds_override(old self, timeline, override, page)

    at = find_or_add(edit @pages[page], track)
    @pages[page][at].draw(points, timeline, page * page_size, first, end)
  }
}

// Draws a curve at the points `first..end`, in a strip that starts at point `start`.
inline fn Strip.draw(
  edit self,
  points: [Point],
  timeline: Timeline,
  start: Size,
  first: Size,
  end: Size,
) {
  proved require is_drawable(points)

  claim @track == old @track and @muted == old @muted
  claim every slot in 0..page_size {
    @drawn(slot)
      == if first <= start + slot < end {
        some(curve_at(points, (start + slot) * timeline.frame_size()))
      } else {
        (old self).drawn(slot)
      }
  }

  @overridden |= mask_of(first - start, end - start)
  for point in max(first, start)..min(end, start + page_size) {
    @gains[point - start] = gain_along(points, point * timeline.frame_size())
  }
}

fn is_increasing(points: [Point]) -> Bool {
  every i in 1..points.size { points[i - 1].at < points[i].at }
}

// Returns the first point that an edit takes in, and the one after its last.
fn points_around(timeline: Timeline, track: Size, from: Size, to: Size) -> (Size, Size)
    fails EditError {
  claim if succeeds { result.1 <= timeline.point_count() }
  claim if succeeds {
    every point in 0..timeline.point_count() {
      touches(timeline, point, from, to) == (result.0 <= point < result.1)
    }
  }

  if from > timeline.length { fail :after_the_end(track) }
  size = timeline.frame_size()
  (from / size, min(to.ceil_div(size), timeline.frame_count()) + 1)
}

// Returns a drawn curve's gain at a sample. It's level beyond its ends. It rounds down, so that two
// curves that keep within the total still do.
fn gain_along(points: [Point], sample: Int) -> Gain {
  proved require points.size > 0 and is_increasing(points)

  claim is_on_curve(result, points, sample)
  claim result == curve_at(points, sample) by { one_gain_is_on_a_curve(result, points, sample) }

  next = points.partition_point(point => point.at <= sample)
  if next == 0 { return points[0].gain }
  if next == points.size { return points[next - 1].gain }

  (a, b) = (points[next - 1], points[next])
  prove every i in 1..points.size {
    if points[i - 1].at <= sample < points[i].at { i == next }
  }

  if a.gain == b.gain { return a.gain }
  Gain((i128(a.gain) * (b.at - sample) + i128(b.gain) * (sample - a.at)) / (b.at - a.at))
}
