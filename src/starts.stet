// Finds the noise that passes for speech when a microphone is first heard. The noise estimate
// starts at a guess and only creeps up, so a hissy microphone stands out from it for a while. By
// the time that the track has ended, its real noise is known.

import masks { bitmask_x64 }
import ./books { Book }
import ./detector { first_noise_level }
import ./pages { has_slot, mask_of, page_size }
import ./sets { Frames }
import ./timeline { Timeline }

// A sound that stays louder than this may be a held note, so it's left to the search for hums.
const loudest_noise = -35

// The estimate has caught up in this time, and a line has had gaps that show the noise.
const first_time = 3s

// A level is too low for this long at the scene's start, and on each side of a dropout.
const settling = 50ms

// A voice is over this many dB louder than the softest moment of its microphone's noise.
const voice_margin = 8

// Takes back any speech in a track's first moments that's only its noise.
pub fn discount_first_noise(edit book: Book, timeline: Timeline) {
  (floor, end) = first_floor(book, timeline)
  if not first_noise_level < floor <= loudest_noise { return }

  for i in 0..end.ceil_div(page_size) {
    edit page = book.page(i)
    soft = bitmask_x64(slot => page.levels[slot] <= floor + voice_margin)
    page.relabel(page.voiced & soft & mask_of(0, end - i * page_size), :quiet)
  }
}

// Returns the lowest level in the first time that a track is alive, and the frame where that ends.
fn first_floor(book: Book, timeline: Timeline) -> (Int, Size) {
  margin = timeline.frames_in(settling)
  dead = Frames.by_page(timeline, page => book.page(page).dead())
  var floor = Int.max_value(), left = timeline.frames_in(first_time)
  for page in 0..book.size {
    start = page * page_size
    settled =
      mask_of(margin - start, timeline.frame_count() - start) & ~dead.frames_near(page, margin)
    for slot in 0..page_size {
      if not has_slot(settled, slot) { continue }
      floor = min(floor, book.page(page).levels[slot])
      left -= 1
      if left == 0 { return (floor, start + slot + 1) }
    }
  }

  (floor, timeline.frame_count())
}
