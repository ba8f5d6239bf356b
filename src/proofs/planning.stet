// Terms and lemmas for the proofs that a plan obeys the engineer's edits.

part of planning

spec fn control_in(layout: Layout, point: Int, track: Size) -> sharing.Control {
  if not 0 <= point < layout.pages.size * page_size { return :automatic }
  strip_of(layout.pages[point / page_size], track).control(point % page_size)
}

// Says whether a draft's gains obey a layout at the points before `end`.
spec fn obeys_up_to(draft: Draft, layout: Layout, end: Int) -> Bool {
  every point in 0..end {
    every track: Size {
      obeys(draft.gain(point, track), control_in(layout, point, track))
    }
  }
}

spec fn obeys_between(
  tracks: [Size],
  gains: [Gain],
  strips: [Strip],
  slot: Slot,
  next: Size,
) -> Bool {
  next <= page_size and every later in slot..next {
    every track: Size {
      obeys(listed_gain(tracks, gains, track), strip_of(strips, track).control(later))
    }
  }
}

// Gains that obey a choice are right for every track, listed or not, until the next change.
proof fn shared_gains_obey(choice: Choice, gains: [Gain], strips: [Strip], slot: Slot, next: Size) {
  require is_in_order(strips), choice.has_controls(strips, slot), next <= page_size
  require gains.size == choice.controls.size,
    every i in 0..gains.size { obeys(gains[i], choice.controls[i]) }
  require every strip in strips {
    every later in slot..next { strip.control(later) == strip.control(slot) }
  }

  claim obeys_between(choice.tracks, gains, strips, slot, next)
}

proof fn set_gains_obey(
  before: Draft,
  draft: Draft,
  layout: Layout,
  page: Size,
  slot: Slot,
  next: Size,
  tracks: [Size],
  gains: [Gain],
) {
  require page < layout.pages.size, draft.page_count() == page + 1
  require obeys_up_to(before, layout, page * page_size + slot)
  require obeys_between(tracks, gains, layout.pages[page], slot, next)
  require every point in 0..draft.page_count() * page_size {
    every track: Size {
      draft.gain(point, track)
        == if point < page * page_size + slot {
          before.gain(point, track)
        } else {
          listed_gain(tracks, gains, track)
        }
    }
  }

  claim obeys_up_to(draft, layout, page * page_size + next)
}
