// Corrects a track's phases once it has ended. The detector has to judge each frame as it comes, so
// it gets some wrong, and this is the only place where they're put right. In order:
//
//   What it was          What it passed for   What it becomes
//   A first consonant    rustle               onset
//   A long rustle        quiet                rustle
//   A soft vowel         quiet                onset
//   The first noise      a voice              quiet
//   A hum                anything but dead    rustle
//
// The consonants come first, so that no rustle or hum that's found later is taken for one.

import ./books { Book }
import ./hums { Hums }
import ./pages { with_frames_before }
import ./rustles { Rise }
import ./sounds { Sounds }
import ./starts { discount_first_noise }
import ./timeline { Timeline }

// A line's first consonant sounds like a rustle until the vowel comes, up to this much later. If it
// stayed one, the actor's own microphone would seem to be rustling just as the others began to hear
// speech, and they'd be opened in its place.
const longest_consonant = 180ms

// The frames of a page that only passed for quiet because the noise estimate had been drawn up.
pub type Unheard { rustle: u64, vowels: u64 }

// Near a line, that may be its soft vowels, so only what's well clear of one is taken for rustle.
pub inline fn Unheard.new(sounds: Sounds, rise: Rise) -> Unheard {
  Unheard {
    rustle: sounds.quiet & rise.by_rustle & ~rise.by_line,
    vowels: sounds.quiet & rise.by_line & sounds.over_noise & ~sounds.hiss,
  }
}

// `unheard` has one for each page.
pub fn correct(edit book: Book, unheard: [Unheard], hums: Hums, timeline: Timeline) {
  consonant = timeline.frames_in(longest_consonant)
  for index, missed in unheard {
    coming = if index + 1 < book.size { book.page(index + 1).speech() } else { 0 }
    edit page = book.page(index)
    page.relabel(page.rustle() & with_frames_before(page.speech(), coming, consonant), :onset)
    page.relabel(missed.rustle, :rustle)

    // As an onset, a vowel opens nothing, but keeps its bleed from passing for another actor's.
    page.relabel(missed.vowels, :onset)
  }

  discount_first_noise(edit book, timeline)
  hums.mark_in(edit book, timeline)
}
