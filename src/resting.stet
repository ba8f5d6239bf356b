// Turns closed microphones down instead of off. It starts from the gains that the others leave, and
// only ever raises them, so a fade runs from rest and back to it with no dip.

import ./pages { Slot, has_slot }
import ./sharing { Gain }
import ./trims { Scale }

// How many dB a closed microphone rests under the gain that its actor would get alone.
pub type Depth = F64 where 12.0 <= it <= 48.0

type Rest {
  gain: Gain,
  allowed: u64 = 0,  // The points of the current page where the microphone may rest.
}

pub type Rester { pub readonly total: Gain, rests: List<Rest> }

pub fn Rester.new(depth: Depth, scales: [Scale], solo_gain: Gain, total: Gain) -> Rester {
  rests = scales.map(scale => {
    gain = F64(scale.alone(solo_gain, total)) * 10.0.pow(-depth / 20.0)
    Rest { gain: Gain(gain.round().to_int() else panic("a gain is finite")) }
  })

  Rester { total, rests }
}

// Moves on to a page, given the points where each track is alive and under automatic control.
pub fn Rester.turn_to(edit self, free: [u64]) {
  for track, edit rest in @rests { rest.allowed = free[track] }
}

// Takes every track's gain at a point, and raises those that are under their rests.
pub fn Rester.raise(self, slot: Slot, gains: [Gain]) -> List<Gain> {
  rests = @rests.map(rest => if has_slot(rest.allowed, slot) { rest.gain } else { Gain(0) })
  raised_toward(gains, rests, @total)
}

// If there's too little of the total left, each gain goes the same part of the way to its rest.
fn raised_toward(gains: [Gain], rests: [Gain], total: Gain) -> List<Gain> {
  require gains.size == rests.size, gains.sum(gain => Int(gain)) <= total

  lifts = List.filled_by(gains.size, i => max(Int(rests[i]) - gains[i], 0))
  left = Int(total) - gains.sum(gain => Int(gain))
  demand = max(lifts.sum(), max(left, 1))
  List.filled_by(gains.size, i => Gain(gains[i] + lifts[i] * left / demand))
}
