// What listening keeps of a track's background, so that planning can even out the noise.

import masks { bitmask_x64 }
import ./books { Book }
import ./failures { Failures }
import ./metering { FineLevel, frames_in_a_spell }
import ./pages { has_slot, mask_of, page_size }
import ./sets { Frames, Points }
import ./timeline { Timeline }

// A rustle may start and end this long before it shows, so fill keeps well clear of it.
const rustle_margin = 280ms

pub const spells_in_a_page = page_size / frames_in_a_spell

// What a background is made from, besides the phases.
pub data PageNotes {
  spells: [FineLevel; spells_in_a_page],
  loud: u64,  // The frames that are too loud to be the room.
  masked_rustle: u64,
  long_rustle: u64,
}

// `levels` has one for each spell, unless the track has a rustle or a fault there.
pub type Background {
  pub readonly levels: List<FineLevel?>,
  pub readonly no_resting: Points,
  soft_rustle: Frames,  // This may turn out to be a sound of the room.
  unfit: Points,        // Where any other rustle or a failure keeps it from filling.
}

pub fn Background.new(
  notes: [PageNotes],
  book: Book,
  failures: Failures,
  timeline: Timeline,
) -> Background {
  rustle = Frames.by_page(timeline, page => {
    (book.page(page).rustle() & notes[page].loud) | notes[page].masked_rustle
  })

  // Bleed can make a long rustle seem loud, so that only counts where it's heard alone.
  soft_rustle = Frames.by_page(timeline, page => {
    (book.page(page).rustle() | notes[page].long_rustle) & ~rustle.page(page)
  })

  (faulty, no_filling) = (failures.no_measuring(), failures.no_filling())
  margin = timeline.frames_in(rustle_margin)
  Background {
    levels: List.filled_by(timeline.frame_count() / frames_in_a_spell, spell => {
      page = spell / spells_in_a_page
      spoiled = faulty.page(page) | rustle.page(page) | soft_rustle.page(page)
      if touches_spell(spoiled, spell) { return none }
      some(notes[page].spells[spell % spells_in_a_page])
    }),
    no_resting: failures.no_resting(),
    soft_rustle,
    unfit: Points.by_page(timeline, page => {
      rustle.points_near(page, margin, margin) | no_filling.page(page)
    }),
  }
}

// Returns the frames near a soft rustle that most of these tracks have at once, of those that
// aren't muted. Clothes are heard in one microphone, so that's the room getting louder, or the
// bleed of a long consonant.
pub fn room_sounds(
  backgrounds: [Background],
  tracks: [Size],
  muted: [Frames],
  timeline: Timeline,
) -> Frames {
  common = Frames.by_page(timeline, page => {
    rustling = tracks.count(track => backgrounds[track].soft_rustle.page(page) != 0)
    if rustling <= tracks.count(track => muted[track].page(page) == 0) / 2 { return 0 }

    bitmask_x64(slot => {
      heard = tracks.count(track => not has_slot(muted[track].page(page), slot))
      tracks.count(track => {
        has_slot(backgrounds[track].soft_rustle.page(page) & ~muted[track].page(page), slot)
      }) > heard / 2
    })
  })

  margin = timeline.frames_in(rustle_margin)
  Frames.by_page(timeline, page => common.frames_near(page, margin))
}

// Returns the points where a track can't fill.
pub fn Background.unfit_points(self, sounds_of_the_room: Frames, timeline: Timeline) -> Points {
  own = Frames.by_page(timeline, page => @soft_rustle.page(page) & ~sounds_of_the_room.page(page))
  margin = timeline.frames_in(rustle_margin)
  Points.by_page(timeline, page => @unfit.page(page) | own.points_near(page, margin, margin))
}

// Says whether a mask of the page that a spell is in has any of its frames.
pub inline fn touches_spell(mask: u64, spell: Size) -> Bool {
  first = spell * frames_in_a_spell % page_size
  mask & mask_of(first, first + frames_in_a_spell) != 0
}
