// Gives each microphone one noise figure for the scene.
//
// Bleed that's too faint to pass for speech would still raise a figure, so only the pauses count.
// And the room may get louder while one microphone is rustling or dead, so each is compared with
// the others at the same moment. Only the differences between the figures mean anything.

import ./backgrounds { spells_in_a_page, touches_spell }
import ./listening { Scene }
import ./medians { median }
import ./metering { frames_in_a_spell }
import ./sets { Frames }

// A pause leaves out this much on each side of any speech, for its consonants and its echo.
const margin = 150ms

// A microphone that's heard for less time in the pauses has no figure.
const least_time = 250ms

// By chance, one spell of a steady noise can be about this many dB from its true level.
const wavering = 1.2

// The true figure is seldom more than `doubt` dB from this one.
pub data Figure { decibels: F64, doubt: F64 }

// Returns each track's figure. `muted` has the frames where each has no say.
pub fn figures_of(scene: Scene, muted: [Frames]) -> List<Figure?> {
  spells = pauses_of(scene, muted)
  levels = List.filled_by(muted.size, track => {
    spells.map(spell => {
      is_muted = touches_spell(muted[track].page(spell / spells_in_a_page), spell)
      if is_muted { none } else { scene.backgrounds[track].levels[spell] }
    })
  })

  means = levels.map(each => {
    each.sum(level => Int(level else 0)) / max(each.count(level => level is not none), 1)
  })

  var steadied = List.filled(muted.size, List<i32>())
  for i in 0..spells.size {
    var rises = List<Int>()
    for k, mean in means {
      if levels[k][i] is some(level) { rises.push(level - mean) }
    }

    if rises.size < 2 { continue }
    room_rise = median(rises) else panic("there are rises")
    for k, edit each in steadied {
      if levels[k][i] is some(level) { each.push(i32(level - room_rise)) }
    }
  }

  steadied.map(each => {
    if each.size * frames_in_a_spell < scene.timeline.frames_in(least_time) { return none }
    Figure { decibels: F64(try median(each)) / 100.0, doubt: wavering / F64(each.size).sqrt() }
  })
}

// Returns the spells in which no track has speech, unless it's muted.
fn pauses_of(scene: Scene, muted: [Frames]) -> List<Size> {
  timeline = scene.timeline
  var speech = Frames(timeline)
  for track, book in scene.books {
    for page in 0..book.size {
      speech.add_in(page, book.page(page).speech() & ~muted[track].page(page))
    }
  }

  distance = timeline.frames_in(margin)
  near = Frames.by_page(timeline, page => speech.frames_near(page, distance))
  var spells = List<Size>()
  for spell in 0..timeline.frame_count() / frames_in_a_spell {
    if not touches_spell(near.page(spell / spells_in_a_page), spell) { spells.push(spell) }
  }

  spells
}
