// Suggests the trims that would bring every actor's voice to one level.

import masks { bitmask_x64 }
import ./backgrounds { Background }
import ./books { Book }
import ./medians { median }
import ./pages { has_slot, page_size }
import ./timeline { Timeline }
import ./trims { Trim }

// A track with less speech than this gets no suggestion.
const least_speech = 1s

// The power of each level, from -128 dB up.
const powers: List<F64> = List.filled_by(256, i => 10.0.pow(F64(i - 128) / 10.0))

// The frames where a track has speech and is the loudest. Their powers are averaged, and not their
// decibels, since a hot neighbor is the loudest for a soft moment at the end of each syllable.
data Voice { frames: Size = 0, power: F64 = 0.0 }

pub fn suggest(books: [Book], backgrounds: [Background], timeline: Timeline) -> List<Trim> {
  var voices = List.filled(books.size, Voice {})
  for page in 0..timeline.frame_count().ceil_div(page_size) {
    add_page(edit voices, books, backgrounds, page)
  }

  var levels = List<(Size, F64)>()
  for track, voice in voices {
    if voice.frames >= timeline.frames_in(least_speech) {
      levels.push((track, 10.0 * (voice.power / F64(voice.frames)).log10()))
    }
  }

  middle = median(levels.map(each => each.1)) else return []
  levels.map(((track, level)) => Trim { track, decibels: (middle - level).clamp(-18.0, 18.0) })
}

simd fn add_page(edit voices: [Voice], books: [Book], backgrounds: [Background], index: Size) {
  var loudest = [i8.min_value(); page_size]
  for track, book in books {
    book.prefetch(index + 2)
    page = book.page(index)

    // A hum is no rival, or one failed microphone would leave all the others with no suggestion.
    hum = backgrounds[track].noisy[index] & page.rustle()
    for i in 0..page_size {
      loudest[i] = max(loudest[i], if has_slot(hum, i) { i8.min_value() } else { page.levels[i] })
    }
  }

  for track, edit voice in voices {
    page = books[track].page(index)
    var frames = page.speech() & bitmask_x64(i => page.levels[i] == loudest[i])
    voice.frames += frames.count_ones()
    while frames != 0 {
      voice.power += powers[Int(page.levels[masks.first_set_bit(frames)]) + 128]
      frames = masks.clear_first_set_bit(frames)
    }
  }
}
