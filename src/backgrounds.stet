// What listening keeps of a track's background, so that planning can even out the noise.

import ./books { Book }
import ./choosing { fade_out }
import ./faults { Fault, frames_of }
import ./metering { FineLevel, frames_in_a_spell }
import ./pages { mask_of, page_size, with_frames_around }
import ./timeline { Timeline }

// A rustle may start and end this long before it shows, so fill keeps well clear of it.
const rustle_margin = 280ms

// `levels` has one for each spell, unless the track has a rustle or a fault there. The others have
// a mask for each page: of the frames in its `noisy` passages, and the points where it can't fill.
pub data Background { levels: List<FineLevel?>, noisy: List<u64>, unfit: List<u64> }

pub fn Background.new(
  levels: [FineLevel],
  hidden_rustle: [u64],
  book: Book,
  faults: [Fault],
  timeline: Timeline,
) -> Background {
  rustle = List.filled_by(book.size, page => book.page(page).rustle() | hidden_rustle[page])
  noisy = frames_of(faults.filter(fault => fault.kind is :noisy), timeline)
  var failed = frames_of(faults.filter(fault => fault.kind is :silent), timeline)
  for page, edit mask in failed { mask |= noisy[page] | book.page(page).dead() }

  faulty = frames_of(faults, timeline)
  (margin, fade) = (timeline.frames_in(rustle_margin), timeline.frames_in(fade_out))
  Background {
    levels: List.filled_by(levels.size, spell => {
      page = spell * frames_in_a_spell / page_size
      is_spoiled = touches_spell(faulty[page] | failed[page] | rustle[page], spell)
      if is_spoiled { none } else { some(levels[spell]) }
    }),
    noisy,
    unfit: List.filled_by(timeline.point_count().ceil_div(page_size), page => {
      with_frames_around(rustle, page, margin, margin) | with_frames_around(failed, page, fade, 2)
    }),
  }
}

// Says whether a mask of the page that a spell is in has any of its frames.
pub inline fn touches_spell(mask: u64, spell: Size) -> Bool {
  first = spell * frames_in_a_spell % page_size
  mask & mask_of(first, first + frames_in_a_spell) != 0
}
