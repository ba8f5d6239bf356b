// Finds the rustle that the detector loses sight of. It opens no microphone, but it would spoil a
// noise figure, and be heard in fill or in a microphone that carries a pause. The same raised noise
// estimate can hide a soft vowel, so those are found here too.

import masks
import ./hums { hiss_margin }
import ./pages { has_slot, page_size }
import ./readings { Phase, Reading, level_of, loudness_of, noise_of, phase_code, phase_code_of }
import ./timeline { Timeline }

// A long rustle draws the noise estimate up, until it no longer stands out. So it's taken to go on
// while the estimate is this many dB over where it started, or too loud to be the room.
const climb = 12
pub const loudest_room = -40

// Speech draws the estimate up too, and a rustle can hide a line's last syllables. So a track has
// to go this long without speech for its sound to be taken as rustle alone. It has to go as long
// without either for the estimate to be the room's again.
const lull = 800ms

// A short rustle amid speech is taken for a consonant, even if the speech is only bleed. But a
// consonant isn't this many dB louder than the vowels before it.
const over_vowels = 3

// The loudest recent vowel is forgotten by 1 dB in this many frames, which is about 10 dB a second.
const frames_a_decibel = 12

// The noise estimate never gets this high.
const no_limit = 128

// `limit` is what the noise estimate has to come back to, for a long rustle to be over. The times
// are in frames, and `vowel_peak` is in dB times `frames_a_decibel`.
pub type RustleFinder {
  limit: Int = no_limit,
  is_lasting: Bool = false,
  since_speech: Int = 0,
  since_rustle: Int = 0,
  vowel_peak: Int = -128 * frames_a_decibel,
}

pub fn RustleFinder.new() -> RustleFinder { RustleFinder {} }

// The frames of a page that hide a rustle, under speech or because it has lasted. A lasting one is
// `alone` where it passed for quiet, well clear of speech. The `vowels` passed for quiet too, since
// a rustle or their own line had drawn the noise estimate up.
pub data Hidden { masked: u64, lasting: u64, alone: u64, vowels: u64 }

// Takes a page's readings, of which the first `size` are in the scene. Only the timeline's rate is
// used.
pub inline fn RustleFinder.read(
  edit self,
  readings: [Reading],
  size: Size,
  timeline: Timeline,
) -> Hidden {
  require readings.size == page_size

  // As a line or a shout dies away, the estimate is left over the sound.
  sounding = masks.bitmask_x64(i => loudness_of(readings[i]) >= noise_of(readings[i]))
  hiss =
    masks.bitmask_x64(i => Int(loudness_of(readings[i])) - level_of(readings[i]) >= hiss_margin)
  Course { raised, speechless, lasting } =
    @follow(readings[..size], sounding & hiss, timeline.frames_in(lull))
  quiet = mask_of_phase(readings, :quiet)
  Hidden {
    masked: @masked(readings),
    lasting,
    alone: quiet & lasting & speechless,
    vowels: quiet & raised & sounding & ~(speechless | hiss),
  }
}

// The frames where the noise estimate is over its limit, where there has been no speech for a lull,
// and where a long rustle is going on.
data Course { raised: u64 = 0, speechless: u64 = 0, lasting: u64 = 0 }

// A long rustle has to start with a rustle or a hiss, since a crowd's babble lasts too.
inline fn RustleFinder.follow(edit self, readings: [Reading], hiss: u64, lull_size: Int) -> Course {
  var course = Course {}
  for slot, reading in readings {
    (noise, is_rustle) = (Int(noise_of(reading)), is_in(reading, :rustle))
    @since_speech = if is_in(reading, :speech) { 0 } else { @since_speech + 1 }
    @since_rustle = if is_rustle | @is_lasting { 0 } else { @since_rustle + 1 }
    is_room = (min(@since_speech, @since_rustle) >= lull_size) & (noise <= @limit)
    @limit = if is_room { noise + climb } else { min(@limit, noise + climb) }
    if is_rustle { @limit = min(@limit, loudest_room) }

    (is_raised, is_speechless) = (noise > @limit, @since_speech >= lull_size)
    @is_lasting = is_raised & (@is_lasting | (is_speechless & (is_rustle | has_slot(hiss, slot))))
    course.raised |= u64(Int(is_raised)) << slot
    course.speechless |= u64(Int(is_speechless)) << slot
    course.lasting |= u64(Int(@is_lasting)) << slot
  }

  course
}

inline fn RustleFinder.masked(edit self, readings: [Reading]) -> u64 {
  // These are all reckoned at the start of the page, so that nothing has to fade in the loop.
  (speech, trailing) = (mask_of_phase(readings, :speech), mask_of_phase(readings, :trailing))
  var peak = @vowel_peak, frames: u64 = 0, rest = speech | trailing
  while rest != 0 {
    slot = masks.first_set_bit(rest)
    loudness = Int(loudness_of(readings[slot])) * frames_a_decibel + slot
    peak = if has_slot(speech, slot) { max(peak, loudness) } else { peak }
    frames |= u64(Int(loudness > peak + over_vowels * frames_a_decibel)) << slot
    rest = masks.clear_first_set_bit(rest)
  }

  @vowel_peak = peak - page_size
  frames
}

inline fn mask_of_phase(readings: [Reading], phase: Phase) -> u64 {
  masks.bitmask_x64(i => is_in(readings[i], phase))
}

inline fn is_in(reading: Reading, phase: Phase) -> Bool {
  phase_code_of(reading) == phase_code(phase)
}
