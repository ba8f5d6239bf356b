// Finds the rustle that the detector loses sight of. It does no harm in a microphone that's only
// opened for speech, but it would spoil a noise figure, and be heard in fill.

import ./readings { Reading, noise_of, phase_code, phase_code_of }

// A long rustle draws the noise estimate up, until it no longer stands out. So it's taken to go on
// while the estimate is this many dB over where it started, or too loud to be the room.
const climb = 12
const loudest_room = -40

// After a rustle, `limit` is what the noise estimate has to come back to.
pub type RustleFinder { limit: Int? = none }

pub fn RustleFinder.new() -> RustleFinder { RustleFinder {} }

// Takes the next frame's reading, and says whether it hides a rustle.
pub inline fn RustleFinder.read(edit self, reading: Reading) -> Bool {
  (phase, noise) = (phase_code_of(reading), Int(noise_of(reading)))
  is_lasting = @limit is some(limit) and noise > limit
  if phase == phase_code(:rustle) {
    @limit = @limit else min(noise + climb, loudest_room)
  } else if not is_lasting {
    @limit = none
  }

  is_lasting
}
