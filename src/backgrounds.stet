// What listening keeps of a track's background, so that planning can even out the noise.

import masks { bitmask_x64 }
import ./books { Book }
import ./choosing { fade_out }
import ./faults { Fault, frames_of }
import ./metering { FineLevel, frames_in_a_spell }
import ./pages { has_slot, mask_of, page_size, with_frames_around }
import ./rustles { Hidden }
import ./timeline { Timeline }

// A rustle may start and end this long before it shows, so fill keeps well clear of it.
const rustle_margin = 280ms

pub const spells_in_a_page = page_size / frames_in_a_spell

// What a background is made from. The `loud` frames are too loud to be the room.
pub data PageNotes { spells: [FineLevel; spells_in_a_page], hidden: Hidden, loud: u64 }

// `levels` has one for each spell, unless the track has a rustle or a fault there. The others have
// a mask for each page.
pub type Background {
  pub readonly levels: List<FineLevel?>,
  pub readonly noisy: List<u64>,
  soft_rustle: List<u64>,  // This may turn out to be a sound of the room.
  unfit: List<u64>,        // The points where any other rustle or a failure keeps it from filling.
}

pub fn Background.new(
  notes: [PageNotes],
  book: Book,
  faults: [Fault],
  timeline: Timeline,
) -> Background {
  rustle = List.filled_by(book.size, page => {
    (book.page(page).rustle() & notes[page].loud) | notes[page].hidden.masked
  })

  // Bleed can make a lasting rustle seem loud, so that only counts where it's heard alone.
  soft_rustle = List.filled_by(book.size, page => {
    (book.page(page).rustle() | notes[page].hidden.lasting) & ~rustle[page]
  })

  noisy = frames_of(faults.filter(fault => fault.kind is :noisy), timeline)
  var failed = frames_of(faults.filter(fault => fault.kind is :silent), timeline)
  for page, edit mask in failed { mask |= noisy[page] | book.page(page).dead() }

  faulty = frames_of(faults, timeline)
  (margin, fade) = (timeline.frames_in(rustle_margin), timeline.frames_in(fade_out))
  Background {
    levels: List.filled_by(timeline.frame_count() / frames_in_a_spell, spell => {
      page = spell / spells_in_a_page
      is_spoiled =
        touches_spell(faulty[page] | failed[page] | rustle[page] | soft_rustle[page], spell)
      if is_spoiled { none } else { some(notes[page].spells[spell % spells_in_a_page]) }
    }),
    noisy,
    soft_rustle,
    unfit: List.filled_by(timeline.point_count().ceil_div(page_size), page => {
      with_frames_around(rustle, page, margin, margin) | with_frames_around(failed, page, fade, 2)
    }),
  }
}

// Returns the frames near a soft rustle that most of these tracks have at once, of those that
// aren't muted. Clothes are heard in one microphone, so that's the room getting louder, or the
// bleed of a long consonant.
pub fn room_sounds(
  backgrounds: [Background],
  tracks: [Size],
  muted: [List<u64>],
  timeline: Timeline,
) -> List<u64> {
  var common = List.filled(timeline.frame_count().ceil_div(page_size), u64(0))
  for page, edit mask in common {
    rustling = tracks.count(track => backgrounds[track].soft_rustle[page] != 0)
    if rustling <= tracks.count(track => muted[track][page] == 0) / 2 { continue }

    mask = bitmask_x64(slot => {
      heard = tracks.count(track => not has_slot(muted[track][page], slot))
      tracks.count(
        track => has_slot(backgrounds[track].soft_rustle[page] & ~muted[track][page], slot)
      ) > heard / 2
    })
  }

  margin = timeline.frames_in(rustle_margin)
  List.filled_by(common.size, page => with_frames_around(common, page, margin, margin))
}

// Returns the points where a track can't fill, with a mask for each page.
pub fn Background.unfit_points(self, sounds_of_the_room: [u64], timeline: Timeline) -> List<u64> {
  own = List.filled_by(@soft_rustle.size, page => @soft_rustle[page] & ~sounds_of_the_room[page])
  margin = timeline.frames_in(rustle_margin)
  List.filled_by(@unfit.size, page => @unfit[page] | with_frames_around(own, page, margin, margin))
}

// Says whether a mask of the page that a spell is in has any of its frames.
pub inline fn touches_spell(mask: u64, spell: Size) -> Bool {
  first = spell * frames_in_a_spell % page_size
  mask & mask_of(first, first + frames_in_a_spell) != 0
}
