// Finds the rustle that the detector loses sight of. It does no harm in a microphone that's only
// opened for speech, but it would spoil a noise figure, and be heard in fill.

import ./readings { Reading, loudness_of, noise_of, phase_code, phase_code_of }

// A long rustle draws the noise estimate up, until it no longer stands out. So it's taken to go on
// while the estimate is this many dB over where it started, or too loud to be the room.
const climb = 12
pub const loudest_room = -40

// A short rustle amid speech is taken for a consonant, even if the speech is only bleed. But a
// consonant isn't this many dB louder than the vowels before it.
const over_vowels = 3

// The loudest recent vowel is forgotten by 1 dB in this many frames, which is about 10 dB a second.
const frames_a_decibel = 12

// After a rustle, `limit` is what the noise estimate has to come back to. `vowel_peak` is in dB
// times `frames_a_decibel`.
pub type RustleFinder { limit: Int? = none, vowel_peak: Int = -128 * frames_a_decibel }

pub fn RustleFinder.new() -> RustleFinder { RustleFinder {} }

// Takes the next frame's reading, and says whether it hides a rustle.
pub inline fn RustleFinder.read(edit self, reading: Reading) -> Bool {
  (phase, noise) = (phase_code_of(reading), Int(noise_of(reading)))
  is_lasting = @limit is some(limit) and noise > limit
  if phase == phase_code(:rustle) {
    @limit = @limit else min(noise + climb, loudest_room)
  } else if not is_lasting {
    @limit = none
  }

  loudness = Int(loudness_of(reading)) * frames_a_decibel
  @vowel_peak -= 1
  if phase == phase_code(:speech) { @vowel_peak = max(@vowel_peak, loudness) }
  is_masked =
    phase == phase_code(:trailing) and loudness > @vowel_peak + over_vowels * frames_a_decibel
  is_lasting or is_masked
}
