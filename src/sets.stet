// Sets of a whole scene's frames, and of its points. Both have a mask for each page, but they
// aren't interchangeable: frame n runs from point n to point n + 1, so there's one more point,
// which may need a page of its own. Any bits past the scene's end mean nothing.

import ./pages { Slot, mask_of, page_size, with_frames_after, with_frames_before }
import ./timeline { Timeline }

pub type Frames { masks: List<u64> }

// Returns an empty set.
pub fn Frames.new(timeline: Timeline) -> Frames {
  Frames { masks: List.filled(timeline.frame_page_count(), 0) }
}

pub inline fn Frames.by_page(timeline: Timeline, mask_in: fn(Size) -> u64) -> Frames {
  Frames { masks: List.filled_by(timeline.frame_page_count(), page => mask_in(page)) }
}

pub inline fn Frames.page(self, index: Size) -> u64 { @masks[index] }

pub inline fn Frames.add_in(edit self, page: Size, mask: u64) { @masks[page] |= mask }

// Adds the frames `first..end`.
pub fn Frames.add(edit self, first: Size, end: Size) {
  for page in first / page_size..end.ceil_div(page_size) {
    @add_in(page, mask_of(first - page * page_size, end - page * page_size))
  }
}

pub fn Frames.union(self, other: Frames) -> Frames {
  Frames { masks: List.filled_by(@masks.size, page => @masks[page] | other.masks[page]) }
}

// Returns a page's frames that are up to `distance` frames from any of these.
pub inline fn Frames.frames_near(self, page: Size, distance: Slot) -> u64 {
  @spread(page, distance, distance)
}

// Returns a page's points from `before` points before the start of any of these frames, to `after`
// points after it. So an `after` of 1 reaches the frame's end.
pub inline fn Frames.points_near(self, page: Size, before: Slot, after: Slot) -> u64 {
  @spread(page, before, after)
}

fn Frames.spread(self, page: Size, before: Slot, after: Slot) -> u64 {
  mask = @masks.get(page) else 0
  with_frames_before(mask, @masks.get(page + 1) else 0, before)
    | with_frames_after(mask, @masks.get(page - 1) else 0, after)
}

pub type Points { masks: List<u64> }

pub inline fn Points.by_page(timeline: Timeline, mask_in: fn(Size) -> u64) -> Points {
  Points { masks: List.filled_by(timeline.point_page_count(), page => mask_in(page)) }
}

pub inline fn Points.page(self, index: Size) -> u64 { @masks[index] }
