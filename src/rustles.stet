// Finds the rustle that the detector loses sight of. It opens no microphone, but it would spoil a
// noise figure, and be heard in fill or in a microphone that carries a pause. A long rustle is lost
// as the noise estimate catches up with it, and a masked one is lost amid speech.

import masks
import ./pages { has_slot, page_size }
import ./readings { Reading, loudness_of, noise_of }
import ./sounds { Sounds, loudest_room }
import ./timeline { Timeline }

// A long rustle draws the noise estimate up, until it no longer stands out. So it's taken to go on
// while the estimate is this many dB over where it started, or too loud to be the room.
const climb = 12

// Speech draws the estimate up too, and a rustle can hide a line's last syllables. So a track has
// to go this long without speech for its sound to be taken as rustle alone. It has to go as long
// without either for the estimate to be the room's again.
const lull = 800ms

// The noise estimate never gets this high.
const no_limit = 128

// `limit` is what the noise estimate has to come back to, for a long rustle to be over. The times
// are in frames.
pub type LongRustleFinder {
  limit: Int = no_limit,
  is_rustling: Bool = false,
  since_speech: Int = 0,
  since_rustle: Int = 0,
}

pub fn LongRustleFinder.new() -> LongRustleFinder { LongRustleFinder {} }

// What has drawn the noise estimate up, in each frame of a page. It may be both at once.
pub data Rise {
  by_rustle: u64 = 0,  // A long rustle is going on.
  by_line: u64 = 0,    // There has been speech within a lull.
}

// Takes those of a page's readings that are in the scene. Only the timeline's rate is used.
pub inline fn LongRustleFinder.read(
  edit self,
  readings: [Reading],
  sounds: Sounds,
  timeline: Timeline,
) -> Rise {
  require readings.size <= page_size

  // A long rustle has to start with a rustle or a hiss, since a crowd's babble lasts too.
  starts = sounds.rustle | (sounds.hiss & sounds.over_noise)
  lull_size = timeline.frames_in(lull)
  var rise = Rise {}
  for slot, reading in readings {
    (noise, is_rustle) = (Int(noise_of(reading)), has_slot(sounds.rustle, slot))
    @since_speech = if has_slot(sounds.speech, slot) { 0 } else { @since_speech + 1 }
    @since_rustle = if is_rustle | @is_rustling { 0 } else { @since_rustle + 1 }
    is_room = (min(@since_speech, @since_rustle) >= lull_size) & (noise <= @limit)
    @limit = if is_room { noise + climb } else { min(@limit, noise + climb) }
    if is_rustle { @limit = min(@limit, loudest_room) }

    (is_raised, is_lull) = (noise > @limit, @since_speech >= lull_size)
    @is_rustling = is_raised & (@is_rustling | (is_lull & has_slot(starts, slot)))
    rise.by_rustle |= u64(Int(@is_rustling)) << slot
    rise.by_line |= u64(Int(is_raised & (not is_lull))) << slot
  }

  rise
}

// A short rustle amid speech is taken for a consonant, even if the speech is only bleed. But a
// consonant isn't this many dB louder than the vowels before it.
const over_vowels = 3

// The loudest recent vowel is forgotten by 1 dB in this many frames, which is about 10 dB a second.
const frames_a_decibel = 12

// `vowel_peak` is in dB times `frames_a_decibel`.
pub type MaskedRustleFinder { vowel_peak: Int = -128 * frames_a_decibel }

pub fn MaskedRustleFinder.new() -> MaskedRustleFinder { MaskedRustleFinder {} }

// Takes a page's readings, and returns the frames where a rustle passed for a consonant.
pub inline fn MaskedRustleFinder.read(edit self, readings: [Reading], sounds: Sounds) -> u64 {
  // These are all reckoned at the start of the page, so that nothing has to fade in the loop.
  var peak = @vowel_peak, frames: u64 = 0, rest = sounds.speech | sounds.trailing
  while rest != 0 {
    slot = masks.first_set_bit(rest)
    loudness = Int(loudness_of(readings[slot])) * frames_a_decibel + slot
    peak = if has_slot(sounds.speech, slot) { max(peak, loudness) } else { peak }
    frames |= u64(Int(loudness > peak + over_vowels * frames_a_decibel)) << slot
    rest = masks.clear_first_set_bit(rest)
  }

  @vowel_peak = peak - page_size
  frames
}
