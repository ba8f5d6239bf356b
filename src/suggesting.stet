// Suggests the trims that would bring every actor's voice to one level.

import masks { bitmask_x64 }
import ./books { Book }
import ./medians { median }
import ./pages { has_slot, page_size, with_frames_after }
import ./sets { Frames }
import ./timeline { Timeline }
import ./trims { Trim }

// A track with less speech than this gets no suggestion.
const least_speech = 1s

// An actor whose microphone has failed is only heard as bleed, which is alike in several others. So
// while any has failed, a voice has to be this many dB over the third loudest, or the second if
// only two are working. The second would often be a hot neighbor.
const over_bleed = 7

// Bleed and its echo can stand out by chance, but not for this long.
const clear_time = 50ms

// This is under any real level, and stands for a microphone that has no say.
const unheard = i8.min_value()

// The power of each level, from -128 dB up.
const powers: List<F64> = List.filled_by(256, i => 10.0.pow(F64(i - 128) / 10.0))

// The frames where a track has speech and is the loudest. Their powers are averaged, and not their
// decibels, since a hot neighbor is the loudest for a soft moment at the end of each syllable.
data Voice { frames: Size = 0, power: F64 = 0.0 }

// `failed` has the frames where each track has no say.
pub fn suggest(books: [Book], failed: [Frames], timeline: Timeline) -> List<Trim> {
  var voices = List.filled(books.size, Voice {}), unclear: u64 = 0
  for page in 0..timeline.frame_page_count() {
    add_page(edit voices, edit unclear, books, failed, page, timeline)
  }

  var levels = List<(Size, F64)>()
  for track, voice in voices {
    if voice.frames >= timeline.frames_in(least_speech) {
      levels.push((track, 10.0 * (voice.power / F64(voice.frames)).log10()))
    }
  }

  middle = median(levels.map(each => each.1)) else return []
  levels.map(((track, level)) => Trim { track, decibels: (middle - level).clamp(-18.0, 18.0) })
}

// Call it for each page in turn. `unclear` has the frames of the last page where no microphone
// stood out, and is left with this one's.
simd fn add_page(
  edit voices: [Voice],
  edit unclear: u64,
  books: [Book],
  failed: [Frames],
  index: Size,
  timeline: Timeline,
) {
  var loudest = [unheard; page_size], second = [unheard; page_size], third = [unheard; page_size]
  var any_failed: u64 = 0
  for track, book in books {
    book.prefetch(index + 2)
    page = book.page(index)
    left_out = failed[track].page(index)
    any_failed |= left_out
    for i in 0..page_size {
      level = if has_slot(left_out, i) { unheard } else { page.levels[i] }
      third[i] = max(third[i], min(second[i], level))
      second[i] = max(second[i], min(loudest[i], level))
      loudest[i] = max(loudest[i], level)
    }
  }

  earlier = replace(edit unclear, bitmask_x64(i => {
    Int(loudest[i]) - (if third[i] == unheard { second[i] } else { third[i] }) < over_bleed
  }))

  maybe_bleed = any_failed & with_frames_after(unclear, earlier, timeline.frames_in(clear_time))
  for track, edit voice in voices {
    page = books[track].page(index)
    own = page.speech() & ~(maybe_bleed | failed[track].page(index))
    var frames = own & bitmask_x64(i => page.levels[i] == loudest[i])
    voice.frames += frames.count_ones()
    while frames != 0 {
      voice.power += powers[Int(page.levels[masks.first_set_bit(frames)]) + 128]
      frames = masks.clear_first_set_bit(frames)
    }
  }
}
