// What the detector makes of one frame of one track. Some phases are changed once the track has
// ended, in src/corrections.stet.

pub type Phase =
  | dead  // There's no signal, or just a recorder's hiss or thick damage.
  | quiet
  | onset  // This may be the start of speech, but hasn't lasted long enough to be trusted.
  | speech
  | trailing  // Speech has just stopped, so a hiss is taken for a consonant.
  // Clothes or a knock. A hum is given this phase too, since it's kept out in the same way.
  | rustle

// A way in which a microphone can fail.
pub type FaultKind =
  | damaged  // Some samples aren't numbers, or are absurdly large.
  | silent   // There's no signal, as when a transmitter drops out.
  | clipping
  | noisy  // There's a loud, steady hum or hiss.

// A variant can't be kept in a vector, so in a lane these have codes.
pub inline fn phase_code(phase: Phase) -> i32 { i32(Int(phase)) }
pub inline fn symptom_code(kind: FaultKind) -> i32 { i32(Int(kind)) + 1 }
pub const no_symptom: i32 = 0

// A reading is packed into one number, so that it fits in a lane. It has the codes of its phase and
// its symptom, whether it's loud and steady, and three levels in dB from full scale: of all that's
// above the thump band, of the voice band, and of the noise. No one frame is `noisy`, so that's
// never its symptom.
pub type Reading = i32

pub inline fn reading_of(
  phase: i32,
  symptom: i32,
  is_steady: Bool,
  loudness: i32,
  level: i32,
  noise: i32,
) -> Reading {
  steadiness: i32 = if is_steady { 128 } else { 0 }
  levels = ((loudness & 255) <<% 8) | ((level & 255) <<% 16) | (noise <<% 24)
  phase | (symptom <<% 4) | steadiness | levels
}

pub inline fn phase_code_of(reading: Reading) -> i32 { reading & 15 }
pub inline fn symptom_code_of(reading: Reading) -> i32 { (reading >> 4) & 7 }
pub inline fn shows_steady(reading: Reading) -> Bool { reading & 128 != 0 }
pub inline fn loudness_of(reading: Reading) -> i8 { i8.wrap(reading >> 8) }
pub inline fn level_of(reading: Reading) -> i8 { i8.wrap(reading >> 16) }
pub inline fn noise_of(reading: Reading) -> i8 { i8(reading >> 24) }

pub fn symptom_of(reading: Reading) -> FaultKind? {
  code = symptom_code_of(reading)
  if code == no_symptom { none } else { FaultKind.all[code - 1] }
}
