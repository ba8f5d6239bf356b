// Gives each microphone one noise figure for the scene.
//
// Bleed that's too faint to pass for speech would still raise a figure, so only the pauses count.
// And the room may get louder while one microphone is rustling or dead, so each is compared with
// the others at the same moment. Only the differences between the figures mean anything.

import ./backgrounds { spells_in_a_page, touches_spell }
import ./listening { Scene }
import ./medians { median }
import ./metering { frames_in_a_spell }
import ./pages { page_size, with_frames_around }

// A pause leaves out this much on each side of any speech, for its consonants and its echo.
const margin = 150ms

// A microphone that's heard for less time in the pauses has no figure.
const least_time = 250ms

// By chance, one spell of a steady noise can be about this many dB from its true level.
const wavering = 1.2

// The true figure is seldom more than `doubt` dB from this one.
pub data Figure { decibels: F64, doubt: F64 }

// Returns each track's figure. `muted` has a mask for each track and page, of the frames where it
// has no say.
pub fn figures_of(scene: Scene, muted: [List<u64>]) -> List<Figure?> {
  spells = pauses_of(scene, muted)
  levels = List.filled_by(muted.size, track => {
    spells.map(spell => {
      is_muted = touches_spell(muted[track][spell / spells_in_a_page], spell)
      if is_muted { none } else { scene.backgrounds[track].levels[spell] }
    })
  })

  means = levels.map(each => {
    each.sum(level => Int(level else 0)) / max(each.count(level => level is not none), 1)
  })

  var steadied = List.filled(muted.size, List<i32>())
  for i in 0..spells.size {
    var rises = List<Int>()
    for k, mean in means {
      if levels[k][i] is some(level) { rises.push(level - mean) }
    }

    if rises.size < 2 { continue }
    room_rise = median(rises) else panic("there are rises")
    for k, edit each in steadied {
      if levels[k][i] is some(level) { each.push(i32(level - room_rise)) }
    }
  }

  steadied.map(each => {
    if each.size * frames_in_a_spell < scene.timeline.frames_in(least_time) { return none }
    Figure { decibels: F64(try median(each)) / 100.0, doubt: wavering / F64(each.size).sqrt() }
  })
}

// Returns the spells in which no track has speech, unless it's muted.
fn pauses_of(scene: Scene, muted: [List<u64>]) -> List<Size> {
  frame_count = scene.timeline.frame_count()
  var speech = List.filled(frame_count.ceil_div(page_size), u64(0))
  for track, book in scene.books {
    for page, edit mask in speech { mask |= book.page(page).speech() & ~muted[track][page] }
  }

  distance = scene.timeline.frames_in(margin)
  near = List.filled_by(speech.size, page => with_frames_around(speech, page, distance, distance))
  var spells = List<Size>()
  for spell in 0..frame_count / frames_in_a_spell {
    if not touches_spell(near[spell / spells_in_a_page], spell) { spells.push(spell) }
  }

  spells
}
