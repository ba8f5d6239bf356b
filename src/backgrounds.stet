// What listening keeps of a track's background, so that planning can even out the noise.

import ./books { Book }
import ./faults { Fault, frames_of }
import ./metering { FineLevel, frames_in_a_spell }
import ./pages { mask_of, page_size }
import ./timeline { Timeline }

// `levels` has one for each spell, unless the track has a rustle or a fault there. `noisy` has the
// frames of its passages of that kind, with a mask for each page.
pub data Background { levels: List<FineLevel?>, noisy: List<u64> }

pub fn Background.new(
  levels: [FineLevel],
  hidden_rustle: [u64],
  book: Book,
  faults: [Fault],
  timeline: Timeline,
) -> Background {
  faulty = frames_of(faults, timeline)
  Background {
    levels: List.filled_by(levels.size, spell => {
      index = spell * frames_in_a_spell / page_size
      page = book.page(index)
      spoiled = faulty[index] | hidden_rustle[index] | page.rustle() | page.dead()
      if touches_spell(spoiled, spell) { none } else { some(levels[spell]) }
    }),
    noisy: frames_of(faults.filter(fault => fault.kind is :noisy), timeline),
  }
}

// Says whether a mask of the page that a spell is in has any of its frames.
pub inline fn touches_spell(mask: u64, spell: Size) -> Bool {
  first = spell * frames_in_a_spell % page_size
  mask & mask_of(first, first + frames_in_a_spell) != 0
}
