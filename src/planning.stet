// Draws a scene's gain curves, from the automatic choice and the engineer's edits.

part proofs/planning

import ./choices { Choice }
import ./choosing { Chooser }
import ./curves { Curves }
import ./drafts { Draft, listed_gain }
import ./edits { EditError, Edits, Override, last_drawn }
import ./figures { figures_of }
import ./filling { Filler }
import ./layouts { Layout, Strip, is_in_order, strip_of }
import ./listening { Scene }
import ./pages { Slot, page_size }
import ./resting { Depth, Rester }
import ./rooms { Evening, Room }
import ./rules
import ./setups { Setup }
import ./sharing { Control, Gain, is_rising, obeys, unity }
import ./timeline { Timeline }
import ./trims { Trim, all_name_tracks }

// The gains never add up to more than `total_gain`. A lone speaker gets `solo_gain`, and n speakers
// each get that over the square root of n, which keeps the noise steady for as long as the total
// allows. With these defaults, that's up to four speakers.
pub data Settings { total_gain: Gain = 2 * unity, solo_gain: Gain = unity }

// What's done about microphones that aren't matched. Of two trims for one track, the later wins.
pub data Balance { trims: List<Trim> = [], evening: Evening = :to_median }

pub fn plan(
  scene: Scene,
  edits: Edits,
  settings: Settings,
  balance: Balance = Balance {},
  depth: Depth? = none,
) -> Curves fails EditError {
  // Sound edits and trims are accepted, and no others.
  claim succeeds
    == (edits.are_sound(scene.timeline, scene.books.size, settings.total_gain)
      and all_name_tracks(balance.trims, scene.books.size))
  claim if fails :over_total(sample) {
    edits.first_overrun_at(scene.timeline, scene.books.size, settings.total_gain, sample)
  }

  claim if succeeds { result.total == settings.total_gain }
  claim if succeeds {
    result.timeline == scene.timeline and result.track_count == scene.books.size
  }

  claim if succeeds { rules.have_set_gains(result, edits) }

  (timeline, track_count) = (scene.timeline, scene.books.size)
  layout = Layout(edits, timeline, track_count)
  setup =
    Setup(settings.total_gain, settings.solo_gain, trims.levels_of(balance.trims, track_count))
  var chooser = chooser_for(scene, layout, setup, balance.evening, depth)
  var draft = Draft(track_count, settings.total_gain)
  for page, strips in layout.pages {
    invariant draft.page_count() == page
      and draft.total == settings.total_gain
      and draft.track_count == track_count
    invariant obeys_up_to(draft, layout, min(page * page_size, timeline.point_count()))
    invariant every point in 0..min(page * page_size, timeline.point_count()) {
      edits.reserved_at(timeline, track_count, point) <= settings.total_gain
    }

    chooser.turn_to(scene, layout, page)
    end = min(timeline.point_count() - page * page_size, page_size)
    var slot: Size = 0
    while slot < end {
      decreases end - slot
      invariant slot <= end
        and draft.page_count() == page + Int(slot > 0)
        and draft.total == settings.total_gain
        and draft.track_count == track_count
      invariant chooser.follows(strips) and (slot == end or draft.can_set(slot))
      invariant obeys_up_to(draft, layout, page * page_size + slot)
      invariant every point in 0..page * page_size + slot {
        edits.reserved_at(timeline, track_count, point) <= settings.total_gain
      }

      next = chooser.choose(scene, strips, slot, end)
      choice = chooser.choice
      prove every point in page * page_size + slot..page * page_size + next {
        edits.reserved_at(timeline, track_count, point) == reserved_by(choice.controls)
      } by {
        choice_reserves_as_the_edits_do(choice, edits, layout, timeline, track_count, slot, point)
      }

      prove edits.reserved_at(timeline, track_count, page * page_size + slot)
        == reserved_by(choice.controls)
      gains = sharing.share(choice.wishes, choice.controls, settings.total_gain)
        else fail :over_total((page * page_size + slot) * timeline.frame_size())
      proof shared_gains_obey(choice, gains, strips, slot, next)
      spec before = draft
      draft.set(slot, choice.tracks, gains)
      proof set_gains_obey(before, draft, layout, page, slot, next, choice.tracks, gains)
      slot = next
    }
  }

  curves = draft.curves(timeline)

  // That the engineer's gains are set follows from this.
  prove every point, row in curves.rows {
    every track, gain in row { obeys(gain, layout.control(point, track)) }
  }

  curves
}

fn chooser_for(
  scene: Scene,
  layout: Layout,
  setup: Setup,
  evening: Evening,
  depth: Depth?,
) -> Chooser {
  heard = List
    .filled_by(setup.track_count(), track => Size(track))
    .filter(track => not layout.mutes_throughout(track, scene.timeline))
  muted = layout.muted_frames(scene.timeline, setup.track_count())
  has_mutes = layout.pages.any(strips => strips.any(strip => strip.muted != 0))
  figures = if has_mutes { figures_of(scene, muted) } else { scene.figures }
  room = Room(figures, heard, setup.trims, evening)
  filler = if room.is_evened { some(Filler(scene, setup, room, muted)) } else { none }
  Chooser(scene, layout, setup, filler, depth.map(decibels => Rester(setup, room, decibels)))
}
