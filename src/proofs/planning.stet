// Terms and lemmas for the proofs that a plan obeys the engineer's edits.

part of planning

spec fn control_in(layout: Layout, point: Int, track: Size) -> Control {
  if not 0 <= point < layout.pages.size * page_size { return :automatic }
  strip_of(layout.pages[point / page_size], track).control(point % page_size)
}

// Says whether a draft's gains obey a layout at the points before `end`.
spec fn obeys_up_to(draft: Draft, layout: Layout, end: Int) -> Bool {
  every point in 0..end {
    every track: Size {
      obeys(draft.gain(point, track), control_in(layout, point, track))
    }
  }
}

spec fn obeys_between(
  tracks: [Size],
  gains: [Gain],
  strips: [Strip],
  slot: Slot,
  next: Size,
) -> Bool {
  next <= page_size and every later in slot..next {
    every track: Size {
      obeys(listed_gain(tracks, gains, track), strip_of(strips, track).control(later))
    }
  }
}

// Gains that obey a choice are right for every track, listed or not, until the next change.
proof fn shared_gains_obey(choice: Choice, strips: [Strip], slot: Slot, next: Size) {
  require is_in_order(strips), choice.has_controls(strips, slot), next <= page_size
  require choice.gains.size == choice.controls.size,
    every i, gain in choice.gains { obeys(gain, choice.controls[i]) }
  require every strip in strips {
    every later in slot..next { strip.control(later) == strip.control(slot) }
  }

  claim obeys_between(choice.tracks, choice.gains, strips, slot, next)
}

proof fn set_gains_obey(
  before: Draft,
  draft: Draft,
  layout: Layout,
  page: Size,
  slot: Slot,
  next: Size,
  tracks: [Size],
  gains: [Gain],
) {
  require page < layout.pages.size, draft.page_count() == page + 1
  require obeys_up_to(before, layout, page * page_size + slot)
  require obeys_between(tracks, gains, layout.pages[page], slot, next)
  require every point in 0..draft.page_count() * page_size {
    every track: Size {
      draft.gain(point, track)
        == if point < page * page_size + slot {
          before.gain(point, track)
        } else {
          listed_gain(tracks, gains, track)
        }
    }
  }

  claim obeys_up_to(draft, layout, page * page_size + next)
}

spec fn reserved_by(controls: [Control]) -> Int { controls.sum(control => Int(control.reserved())) }

// Until the next change, a choice's controls take as much of the total as the edits do.
proof fn choice_reserves_as_the_edits_do(
  choice: Choice,
  edits: Edits,
  layout: Layout,
  timeline: Timeline,
  track_count: Size,
  slot: Slot,
  point: Int,
) {
  require 0 <= point < timeline.point_count()
  require edits.make_sense(timeline, track_count),
    layout.shows(timeline, edits.overrides, edits.mutes)
  require choice.has_controls(layout.pages[point / page_size], slot)
  require every strip in layout.pages[point / page_size] {
    strip.control(point % page_size) == strip.control(slot)
  }

  claim edits.reserved_at(timeline, track_count, point) == reserved_by(choice.controls)

  strips = layout.pages[point / page_size]
  prove every track: Size {
    (edits.gain_at(timeline, point, track) else 0)
      == strip_of(strips, track).control(slot).reserved()
  }

  prove every track in choice.tracks {
    if track >= track_count { last_drawn(edits.overrides, timeline, point, track) is none }
  } by {
    unnamed_track_is_not_drawn(edits.overrides, timeline, point, track)
  }

  listed_tracks_add_up(
    choice.tracks,
    choice.controls,
    track_count,
    track => edits.gain_at(timeline, point, track) else 0,
  )
}

proof fn unnamed_track_is_not_drawn(
  overrides: [Override],
  timeline: Timeline,
  point: Int,
  track: Int,
) {
  require every override in overrides { override.track != track }

  claim last_drawn(overrides, timeline, point, track) is none
}

// A sum over the listed tracks is one over all the tracks, if the others add nothing.
proof fn listed_tracks_add_up(
  tracks: [Size],
  controls: [Control],
  count: Int,
  reserved: fn(Int) -> Int,
) {
  require count >= 0, is_rising(tracks), controls.size == tracks.size
  require every i, track in tracks {
    controls[i].reserved() == reserved(track) and (track < count or reserved(track) == 0)
  }

  require every track in 0..count {
    reserved(track) == 0 or any listed in tracks { listed == track }
  }

  decreases count + tracks.size

  claim range_list(0, count).sum(reserved) == reserved_by(controls)

  rest = tracks.size - 1
  if rest >= 0 and tracks[rest] >= count - 1 {
    listed_tracks_add_up(tracks[..rest], controls[..rest], min(count, tracks[rest]), reserved)
  } else if count > 0 {
    listed_tracks_add_up(tracks, controls, count - 1, reserved)
  }
}
