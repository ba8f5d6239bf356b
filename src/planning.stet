// Draws a scene's gain curves, from the automatic choice and the engineer's edits.

import ./choosing { Chooser }
import ./curves { Curves }
import ./drafts { Draft }
import ./edits { EditError, Edits, decides, is_on_curve }
import ./listening { Scene }
import ./pages { page_size }
import ./sharing { Gain, unity }

// The gains never add up to more than `total_gain`. A lone speaker gets `solo_gain`, and n speakers
// each get that over the square root of n, which keeps the noise steady for as long as the total
// allows. With these defaults, that's up to four speakers.
pub data Settings { total_gain: Gain = 2 * unity, solo_gain: Gain = unity }

pub fn plan(scene: Scene, edits: Edits, settings: Settings) -> Curves fails EditError {
  claim if succeeds { result.total == settings.total_gain }
  claim if succeeds {
    result.timeline == scene.timeline and result.track_count == scene.books.size
  }

  // A muted track has no gain at either end of any frame that holds one of its muted samples.
  tested claim if succeeds {
    every mute in edits.mutes {
      every point in 0..result.rows.size {
        if mute.reaches(scene.timeline, point) { result.rows[point][mute.track] == 0 }
      }
    }
  }

  // An override sets the gain, wherever no mute or later override does.
  tested claim if succeeds {
    every i, override in edits.overrides {
      every point in 0..result.rows.size {
        if decides(edits.overrides, edits.mutes, i, scene.timeline, point) {
          is_on_curve(
            result.rows[point][override.track],
            override.points,
            point * scene.timeline.frame_size(),
          )
        }
      }
    }
  }

  (timeline, track_count) = (scene.timeline, scene.books.size)
  layout = edits.layout(timeline, track_count)
  var chooser = Chooser(scene, layout, settings.solo_gain)
  var draft = Draft(track_count, settings.total_gain)
  for page, strips in layout.pages {
    chooser.turn_to(scene, layout, page)
    end = min(timeline.point_count() - page * page_size, page_size)
    var slot: Size = 0
    while slot < end {
      decreases end - slot

      next = chooser.choose(scene, strips, slot, end)
      choice = chooser.choice
      gains = sharing.share(choice.wishes, choice.controls, settings.total_gain)
        else fail :over_total((page * page_size + slot) * timeline.frame_size())
      draft.set(slot, choice.tracks, gains)
      slot = next
    }
  }

  draft.curves(timeline)
}
