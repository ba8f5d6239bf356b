// Sorts a page's frames by what the detector heard in them, before anything is corrected.

import masks { bitmask_x64 }
import ./hums { hiss_margin }
import ./pages { page_size }
import ./readings { Phase, Reading, level_of, loudness_of, noise_of, phase_code, phase_code_of }

// In dB from full scale.
pub const loudest_room = -40

pub data Sounds {
  quiet: u64,
  speech: u64,
  trailing: u64,
  rustle: u64,
  hiss: u64,        // Much of the sound is above the voice band.
  over_noise: u64,  // It's at least the noise estimate, which a sound that's dying away isn't.
  loud: u64,        // It's too loud to be the room.
}

pub inline fn Sounds.new(readings: [Reading]) -> Sounds {
  require readings.size == page_size

  Sounds {
    quiet: mask_of_phase(readings, :quiet),
    speech: mask_of_phase(readings, :speech),
    trailing: mask_of_phase(readings, :trailing),
    rustle: mask_of_phase(readings, :rustle),
    hiss: bitmask_x64(i => Int(loudness_of(readings[i])) - level_of(readings[i]) >= hiss_margin),
    over_noise: bitmask_x64(i => loudness_of(readings[i]) >= noise_of(readings[i])),
    loud: bitmask_x64(i => loudness_of(readings[i]) > loudest_room),
  }
}

inline fn mask_of_phase(readings: [Reading], phase: Phase) -> u64 {
  bitmask_x64(i => phase_code_of(readings[i]) == phase_code(phase))
}
