// Finds whose speech is whose, a page at a time. Every microphone hears every actor, so speech only
// counts where it's about the loudest, after the trims. A muted track has no say.

import masks { bitmask_x64 }
import ./listening { Scene }
import ./pages { Page, has_slot, mask_of, page_size }
import ./trims { Scale }

// Speech that's this many dB below the loudest recent voice is taken to be that actor's.
const opening_margin: F32 = 6.0

// An actor who has just spoken gets more benefit of the doubt, so as not to be cut off mid-line by
// a louder one.
const staying_margin: F32 = 12.0
const just_spoken = 600ms

// How fast the memory of a loud voice fades, in dB a second. It has to outlast the voice's echo.
const peak_decay: F32 = 40.0

// This stands for no voice at all. A real level is at least -120 dB, which is over a margin higher.
const no_voice: i8 = -128

type Levels = [i8; page_size]

// What one track has in a page. `speech` is only its own actor's, and neither that nor `rustle` has
// the frames where it's muted.
pub data Verdict { speech: u64 = 0, rustle: u64 = 0, dead: u64 = 0 }

pub type Judge {
  decay: F32,
  patience: Size,             // For how many frames an actor has just spoken.
  peak: F32 = F32(no_voice),  // The level of the loudest recent voice.
  trusted_until: List<Size>,  // For each track, the first frame that's no longer just after speech.
  pages: List<Page> = [],
}

pub fn Judge.new(scene: Scene) -> Judge {
  timeline = scene.timeline
  Judge {
    decay: peak_decay * (F32(timeline.frame_size()) / F32(timeline.sample_rate)),
    patience: timeline.frames_in(just_spoken),
    trusted_until: List.filled(scene.books.size, 0),
  }
}

// Gives each track its verdict on a page. Call it for each page in turn.
pub simd fn Judge.judge(
  edit self,
  scene: Scene,
  index: Size,
  scales: [Scale],
  muted: [u64],
  edit verdicts: [Verdict],
) {
  require muted.size == scene.books.size, verdicts.size == scene.books.size

  // The books are aligned alike, so their pages would push each other out of the cache.
  @pages.clear()
  for track, book in scene.books {
    book.prefetch(index + 2)
    @pages.push(book.page(index))
    if scales[track].steps != 0 { @pages[track].trim(scales[track].steps) }
  }

  var loudest = [no_voice; page_size], runner_up = [no_voice; page_size]
  for track, page in @pages {
    voiced = page.voiced & ~muted[track]
    for i in 0..page_size {
      level = if has_slot(voiced, i) { page.levels[i] } else { no_voice }
      runner_up[i] = max(runner_up[i], min(loudest[i], level))
      loudest[i] = max(loudest[i], level)
    }
  }

  var peaks = [F32(0); page_size], peak = @peak
  for i in 0..page_size {
    (level, faded) = (F32(loudest[i]), peak - @decay)
    peak = if faded > level { faded } else { level }
    peaks[i] = peak
  }

  @peak = peak
  opening = least_levels(peaks, runner_up, opening_margin)
  staying = least_levels(peaks, runner_up, staying_margin)
  for track, page in @pages {
    var speech = page.speech() & ~muted[track] & bitmask_x64(i => page.levels[i] >= staying[i])
    if speech != 0 {
      clear = speech & bitmask_x64(i => page.levels[i] >= opening[i])
      speech = believe(edit @trusted_until[track], @patience, index * page_size, speech, clear)
    }

    verdicts[track] = Verdict { speech, rustle: page.rustle() & ~muted[track], dead: page.dead() }
  }
}

// Returns the least level that counts as a microphone's own actor in each frame. An echo is alike
// in all the microphones, so a soft voice that's clearly in just one of them counts even straight
// after a shout.
inline fn least_levels(peaks: [F32; page_size], runner_up: Levels, margin: F32) -> Levels {
  var levels = [no_voice; page_size]
  for i in 0..page_size {
    (near_peak, alone) = (peaks[i] - margin, F32(runner_up[i]) + opening_margin)
    least = if near_peak < alone { near_peak } else { alone }
    levels[i] = i8(least.ceil().to_int_clamped(-128, 127))
  }

  levels
}

// Returns the frames in which a track's actor speaks. The `clear` ones always count, and the other
// `likely` ones do if the actor has just spoken.
inline fn believe(
  edit trusted_until: Size,
  patience: Size,
  start: Size,
  likely: u64,
  clear: u64,
) -> u64 {
  var believed: u64 = 0, from: Size = 0
  while from < page_size {
    decreases page_size - from

    is_trusted = start + from + (likely >> from).trailing_zeros() < trusted_until
    first = from + ((if is_trusted { likely } else { clear }) >> from).trailing_zeros()
    if first >= page_size { break }

    // Once a frame is believed, so are all the likely ones that come just after it.
    from = first + patience + 1
    believed |= likely & mask_of(first, from)
    trusted_until = start + believed.bit_width() + patience
  }

  believed
}
