// Draws a scene's gain curves, from the automatic choice and the engineer's edits. At each
// point, the chooser wishes for gains, the total is shared out, and the ambience adds to that.

part proofs/planning

import ./ambience { Ambience }
import ./choices { Choice }
import ./choosing { Chooser }
import ./curves { Curves }
import ./drafts { Draft, listed_gain }
import ./edits { EditError, Edits, Override, last_drawn }
import ./layouts { Layout, Strip, is_in_order, strip_of }
import ./listening { Scene }
import ./pages { Slot, next_slot, page_size }
import ./resting { Depth }
import ./rooms { Evening }
import ./rules
import ./setups { Setup }
import ./sharing { Control, Gain, is_rising, obeys, unity }
import ./timeline { Timeline }
import ./trims { Trim, all_name_tracks }

// The gains never add up to more than `total_gain`. A lone speaker gets `solo_gain`, and n speakers
// each get that over the square root of n, which keeps the noise steady for as long as the total
// allows. With these defaults, that's up to four speakers.
pub data Settings { total_gain: Gain = 2 * unity, solo_gain: Gain = unity }

// What's done about microphones that aren't matched. Of two trims for one track, the later wins.
pub data Balance { trims: List<Trim> = [], evening: Evening = :to_median }

pub fn plan(
  scene: Scene,
  edits: Edits,
  settings: Settings,
  balance: Balance = Balance {},
  depth: Depth? = none,
) -> Curves fails EditError {
  // Sound edits and trims are accepted, and no others.
  claim succeeds
    == (edits.are_sound(scene.timeline, scene.books.size, settings.total_gain)
      and all_name_tracks(balance.trims, scene.books.size))
  claim if fails :over_total(sample) {
    edits.first_overrun_at(scene.timeline, scene.books.size, settings.total_gain, sample)
  }

  claim if succeeds { result.total == settings.total_gain }
  claim if succeeds {
    result.timeline == scene.timeline and result.track_count == scene.books.size
  }

  claim if succeeds { rules.have_set_gains(result, edits) }

  (timeline, track_count) = (scene.timeline, scene.books.size)
  layout = Layout(edits, timeline, track_count)
  setup =
    Setup(settings.total_gain, settings.solo_gain, trims.levels_of(balance.trims, track_count))
  var ambience = Ambience(scene, layout, setup, balance.evening, depth)
  var chooser = Chooser(scene, layout, setup, ambience.needs_every_track())
  var choice = Choice {}, draft = Draft(track_count, settings.total_gain)
  for page, strips in layout.pages {
    invariant draft.page_count() == page
      and draft.total == settings.total_gain
      and draft.track_count == track_count
    invariant ambience.total == settings.total_gain
    invariant obeys_up_to(draft, layout, min(page * page_size, timeline.point_count()))
    invariant every point in 0..min(page * page_size, timeline.point_count()) {
      edits.reserved_at(timeline, track_count, point) <= settings.total_gain
    }

    chooser.turn_to(edit choice, scene, layout, page)
    ambience.turn_to(chooser, scene, layout, page)
    end = min(timeline.point_count() - page * page_size, page_size)
    var slot: Size = 0
    while slot < end {
      decreases end - slot
      invariant slot <= end
        and draft.page_count() == page + Int(slot > 0)
        and draft.total == settings.total_gain
        and draft.track_count == track_count
      invariant chooser.follows(strips) and choice.lists_overrides(strips)
      invariant ambience.total == settings.total_gain and (slot == end or draft.can_set(slot))
      invariant obeys_up_to(draft, layout, page * page_size + slot)
      invariant every point in 0..page * page_size + slot {
        edits.reserved_at(timeline, track_count, point) <= settings.total_gain
      }

      change = chooser.choose(edit choice, scene, strips, slot, end)
      prove every point in page * page_size + slot..page * page_size + change {
        edits.reserved_at(timeline, track_count, point) == reserved_by(choice.controls)
      } by {
        choice_reserves_as_the_edits_do(choice, edits, layout, timeline, track_count, slot, point)
      }

      prove edits.reserved_at(timeline, track_count, page * page_size + slot)
        == reserved_by(choice.controls)
      choice.gains = sharing.share(chooser.wishes, choice.controls, settings.total_gain)
        else fail :over_total((page * page_size + slot) * timeline.frame_size())
      ambient_changes = ambience.add_to(edit choice, strips, slot)
      next = min(change, next_slot(ambient_changes, slot))
      chooser.keep_until(choice, scene, slot, next)

      proof shared_gains_obey(choice, strips, slot, next)
      spec before = draft
      draft.set(slot, choice.tracks, choice.gains)
      proof set_gains_obey(before, draft, layout, page, slot, next, choice.tracks, choice.gains)
      slot = next
    }
  }

  curves = draft.curves(timeline)

  // That the engineer's gains are set follows from this.
  prove every point, row in curves.rows {
    every track, gain in row { obeys(gain, layout.control(point, track)) }
  }

  curves
}
