// Turns closed microphones down instead of off. It starts from the gains that the others leave, and
// only ever raises them, so a fade runs from rest and back to it with no dip.

import ./choices { Choice }
import ./listening { Scene }
import ./pages { Slot, edges, has_slot }
import ./rooms { Noise, Room, power_of }
import ./setups { Setup }
import ./sharing { Gain, unity }

// How many dB a closed microphone rests under the gain that its actor would get alone.
pub type Depth = F64 where 12.0 <= it <= 48.0

// Rests may move the noise this many dB from the room level. It has to stay within 2 dB, and the
// difference is for its own wavering and for the error in measuring it.
const leeway = 1.5

// A speaker beside a fully open override brings 1.8 dB, which still leaves about this much.
const least_headroom: F32 = 0.06

type Rest {
  gain: Gain,
  noise: F32,        // What the microphone brings, for each unit of its gain's square.
  allowed: u64 = 0,  // The points of the current page where the microphone may rest.
}

fn Rest.added_noise(self, from: Int, to: Int) -> F32 { F32(to * to - from * from) * @noise }

// Returns the highest gain that adds no more than this noise to what `from` brings.
fn Rest.gain_adding(self, from: Gain, noise: F32) -> Gain {
  highest = (F32(Int(from).pow(2)) + noise / @noise).sqrt()
  Gain(highest.to_int(from, 8 * unity) else panic("adding noise takes no gain away"))
}

pub type Rester {
  pub readonly total: Gain,
  least_noise: F32,
  most_noise: F32,
  rests: List<Rest>,
  pub readonly changes: u64 = 0,  // The points of the page where any rest starts or ends.
}

pub fn Rester.new(setup: Setup, room: Room, depth: Depth) -> Rester {
  rests = List.filled_by(setup.track_count(), track => {
    gain = F64(setup.alone(track)) * 10.0.pow(-depth / 20.0)
    Rest {
      gain: Gain(gain.round().to_int() else panic("a gain is finite")),
      noise: room.unit_noise(setup, track),
    }
  })

  Rester {
    total: setup.total,
    least_noise: power_of(-leeway - (room.errors.min() else 0.0)),
    most_noise: power_of(leeway - (room.errors.max() else 0.0)),
    rests,
  }
}

// Moves on to a page, given the points where each track is alive and under automatic control.
pub fn Rester.turn_to(edit self, scene: Scene, page: Size, free: [u64]) {
  for track, edit rest in @rests {
    rest.allowed = free[track] & ~scene.backgrounds[track].no_resting.page(page)
  }

  @changes = 0
  for rest in @rests { @changes |= edges(rest.allowed) }
}

// Returns each track's resting gain at a point, which is 0 if it may not rest.
pub fn Rester.gains_at(self, slot: Slot) -> List<Gain> {
  @rests.map(rest => if has_slot(rest.allowed, slot) { rest.gain } else { Gain(0) })
}

// What it would take of the total, and add to the noise, for every microphone to rest in full.
pub data Need { gain: Int = 0, noise: F32 = 0.0 }

// Says whether a need can be met, beside this noise and with this much left of the total.
pub fn Rester.can_meet(self, need: Need, noise: Noise, left: Int) -> Bool {
  need.gain <= left and need.noise <= @headroom(noise)
}

// Says whether the noise would be too low, even with as much of the need as can be met.
pub fn Rester.is_too_quiet(self, need: Need, noise: Noise, left: Int) -> Bool {
  part = if need.gain <= left { 1.0 } else { F32(left) / F32(need.gain) }
  noise.sum() + part * part * need.noise < @least_noise
}

// Takes every track's gain at a point, where there's no fill.
pub fn Rester.noise(self, choice: Choice, gains: [Gain]) -> Noise {
  var noise = Noise {}
  for track, gain in gains {
    if choice.controls[track] is :automatic {
      noise.speakers += @rests[track].added_noise(0, gain)
    } else {
      noise.overrides += @rests[track].added_noise(0, choice.heard_overrides[track])
    }
  }

  noise
}

// Returns how much noise the rests may add. A noisier microphone's line or a loud override takes
// the noise off the room level anyway, so then it's measured against that.
fn Rester.headroom(self, noise: Noise) -> F32 {
  level = max(max(noise.speakers, noise.overrides), 1.0)
  max(@most_noise * level - noise.sum(), least_headroom)
}

// Takes every track's gain at a point, and raises those that are under their rests, as far as the
// total and the noise allow.
pub fn Rester.raise(self, slot: Slot, gains: [Gain], noise: Noise) -> List<Gain> {
  // No microphone loses gain, and none has to be turned down again to fit in the total.
  claim result.size == gains.size and result.sum() <= @total
  claim every track, gain in result { gain >= gains[track] }

  var raised = raised_toward(gains, @gains_at(slot), @total)
  added = List.filled_by(gains.size, i => @rests[i].added_noise(gains[i], raised[i]))
  cap = cap_for(added, @headroom(noise)) else return raised
  for track, edit gain in raised {
    if added[track] > cap {
      gain = min(gain, @rests[track].gain_adding(gains[track], cap))
    }
  }

  raised
}

// Returns the most that each of these noises may be for their sum to fit, or none if it fits as it
// is.
fn cap_for(noises: [F32], headroom: F32) -> F32? {
  if noises.sum() <= headroom { return none }

  var left = headroom
  for i, noise in noises.sorted_by(each => each) {
    even_share = left / F32(noises.size - i)
    if noise > even_share { return even_share }
    left -= noise
  }

  none
}

// If there's too little of the total left, each gain goes the same part of the way to its rest.
fn raised_toward(gains: [Gain], rests: [Gain], total: Gain) -> List<Gain> {
  require gains.size == rests.size, gains.sum(gain => Int(gain)) <= total

  claim result.size == gains.size and result.sum() <= total
  claim every i, gain in result { gains[i] <= gain <= max(gains[i], rests[i]) }

  lifts = List.filled_by(gains.size, i => max(Int(rests[i]) - gains[i], 0))
  left = Int(total) - gains.sum(gain => Int(gain))
  demand = max(lifts.sum(), max(left, 1))
  var raised = List<Gain>()
  for i, gain in gains {
    invariant (raised.sum() - gains[..i].sum()) * demand <= lifts[..i].sum() * left

    raised.push(Gain(gain + lifts[i] * left / demand))
  }

  raised
}
