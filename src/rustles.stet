// Finds the rustle that the detector loses sight of. It does no harm in a microphone that's only
// opened for speech, but it would spoil a noise figure, and be heard in fill.

import masks
import ./pages { has_slot, page_size }
import ./readings { Phase, Reading, loudness_of, noise_of, phase_code, phase_code_of }

// A long rustle draws the noise estimate up, until it no longer stands out. So it's taken to go on
// while the estimate is this many dB over where it started, or too loud to be the room.
const climb = 12
pub const loudest_room = -40

// A short rustle amid speech is taken for a consonant, even if the speech is only bleed. But a
// consonant isn't this many dB louder than the vowels before it.
const over_vowels = 3

// The loudest recent vowel is forgotten by 1 dB in this many frames, which is about 10 dB a second.
const frames_a_decibel = 12

// The noise estimate never gets this high.
const no_limit = 128

// After a rustle, `limit` is what the noise estimate has to come back to. `vowel_peak` is in dB
// times `frames_a_decibel`.
pub type RustleFinder { limit: Int = no_limit, vowel_peak: Int = -128 * frames_a_decibel }

pub fn RustleFinder.new() -> RustleFinder { RustleFinder {} }

// Takes a page's readings, and returns the frames that hide a rustle.
pub inline fn RustleFinder.read(edit self, readings: [Reading]) -> u64 {
  require readings.size == page_size

  @lasting(readings) | @masked(readings)
}

inline fn RustleFinder.lasting(edit self, readings: [Reading]) -> u64 {
  rustle = frames_in(readings, :rustle)
  if rustle == 0 and @limit == no_limit { return 0 }

  var frames: u64 = 0
  for slot in 0..page_size {
    noise = Int(noise_of(readings[slot]))
    if noise > @limit {
      frames |= u64(1) << slot
    } else if not has_slot(rustle, slot) {
      @limit = no_limit
    } else if @limit == no_limit {
      @limit = min(noise + climb, loudest_room)
    }
  }

  frames
}

inline fn RustleFinder.masked(edit self, readings: [Reading]) -> u64 {
  // These are all reckoned at the start of the page, so that nothing has to fade in the loop.
  (speech, trailing) = (frames_in(readings, :speech), frames_in(readings, :trailing))
  var peak = @vowel_peak, frames: u64 = 0, rest = speech | trailing
  while rest != 0 {
    slot = masks.first_set_bit(rest)
    loudness = Int(loudness_of(readings[slot])) * frames_a_decibel + slot
    peak = if has_slot(speech, slot) { max(peak, loudness) } else { peak }
    frames |= u64(Int(loudness > peak + over_vowels * frames_a_decibel)) << slot
    rest = masks.clear_first_set_bit(rest)
  }

  @vowel_peak = peak - page_size
  frames
}

inline fn frames_in(readings: [Reading], phase: Phase) -> u64 {
  masks.bitmask_x64(i => phase_code_of(readings[i]) == phase_code(phase))
}
