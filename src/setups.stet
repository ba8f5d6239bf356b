// The caller's gains and trims, in the form that each stage of a plan uses.

import ./sharing { Gain }
import ./trims { Scale, TrimLevel }

// `trims` and `scales` have one for each track.
pub type Setup {
  pub readonly total: Gain,
  pub readonly solo_gain: Gain,
  pub readonly trims: List<TrimLevel>,
  pub readonly scales: List<Scale>,
}

pub fn Setup.new(total: Gain, solo_gain: Gain, take trims: List<TrimLevel>) -> Setup {
  Setup { total, solo_gain, scales: trims.map(level => Scale(level)), trims }
}

pub fn Setup.track_count(self) -> Size { @trims.size }

// Returns the gain that an actor gets when nobody else is speaking.
pub fn Setup.alone(self, track: Size) -> Gain {
  Gain(min(Int(@scales[track].times(@solo_gain)), @total))
}
