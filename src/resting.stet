// Turns closed microphones down instead of off. It starts from the gains that the others leave, and
// only ever raises them, so a fade runs from rest and back to it with no dip.

import ./choices { Choice }
import ./listening { Scene }
import ./pages { Slot, edges, has_slot }
import ./rooms { Noise, Room, power_of }
import ./setups { Setup }
import ./sharing { Gain, unity }

// How many dB a closed microphone rests under the gain that its actor would get alone.
pub type Depth = F64 where 12.0 <= it <= 48.0

// Rests may move the noise this many dB from the room level. It has to stay within 2 dB, and the
// difference is for its own wavering and for the error in measuring it.
const leeway = 1.5

// A speaker beside a fully open override brings 1.8 dB, which still leaves about this much.
const least_headroom: F32 = 0.06

type Rest {
  gain: Gain,
  noise: F32,        // What the microphone brings, for each unit of its gain's square.
  allowed: u64 = 0,  // The points of the current page where the microphone may rest.
}

fn Rest.added_noise(self, from: Int, to: Int) -> F32 { F32(to * to - from * from) * @noise }

// Returns the highest gain that adds no more than this noise to what `from` brings.
fn Rest.gain_adding(self, from: Gain, noise: F32) -> Gain {
  highest = (F32(Int(from).pow(2)) + noise / @noise).sqrt()
  Gain(highest.to_int(from, 8 * unity) else panic("adding noise takes no gain away"))
}

pub type Rester {
  least_noise: F32,
  most_noise: F32,
  rests: List<Rest>,
  pub readonly changes: u64 = 0,  // The points of the page where any rest starts or ends.
}

pub fn Rester.new(setup: Setup, room: Room, depth: Depth) -> Rester {
  rests = List.filled_by(setup.track_count(), track => {
    gain = F64(setup.alone(track)) * 10.0.pow(-depth / 20.0)
    Rest {
      gain: Gain(gain.round().to_int() else panic("a gain is finite")),
      noise: room.unit_noise(setup, track),
    }
  })

  Rester {
    least_noise: power_of(-leeway - (room.errors.min() else 0.0)),
    most_noise: power_of(leeway - (room.errors.max() else 0.0)),
    rests,
  }
}

// Moves on to a page, given the points where each track is alive and under automatic control.
pub fn Rester.turn_to(edit self, scene: Scene, page: Size, free: [u64]) {
  for track, edit rest in @rests {
    rest.allowed = free[track] & ~scene.backgrounds[track].no_resting.page(page)
  }

  @changes = 0
  for rest in @rests { @changes |= edges(rest.allowed) }
}

// Returns a track's resting gain at a point, which is 0 if it may not rest.
pub inline fn Rester.gain_at(self, track: Size, slot: Slot) -> Gain {
  if has_slot(@rests[track].allowed, slot) { @rests[track].gain } else { 0 }
}

// What it would take of the total, and add to the noise, for every microphone to rest in full.
pub data Need { gain: Int = 0, noise: F32 = 0.0 }

// Says whether a need can be met, beside this noise and with this much left of the total.
pub fn Rester.can_meet(self, need: Need, noise: Noise, left: Int) -> Bool {
  need.gain <= left and need.noise <= @headroom(noise)
}

// Says whether the noise would be too low, even with as much of the need as can be met.
pub fn Rester.is_too_quiet(self, need: Need, noise: Noise, left: Int) -> Bool {
  part = if need.gain <= left { 1.0 } else { F32(left) / F32(need.gain) }
  noise.sum() + part * part * need.noise < @least_noise
}

// Returns the noise of a choice that lists every track, and has no fill.
pub fn Rester.noise(self, choice: Choice) -> Noise {
  var noise = Noise {}
  for track, gain in choice.gains {
    if choice.controls[track] is :automatic {
      noise.speakers += @rests[track].added_noise(0, gain)
    } else {
      noise.overrides += @rests[track].added_noise(0, choice.heard_overrides[track])
    }
  }

  noise
}

// Returns how much noise the rests may add. A noisier microphone's line or a loud override takes
// the noise off the room level anyway, so then it's measured against that.
fn Rester.headroom(self, noise: Noise) -> F32 {
  level = max(max(noise.speakers, noise.overrides), 1.0)
  max(@most_noise * level - noise.sum(), least_headroom)
}

// Takes a choice that lists every track, and raises the gains that are under their rests, as far as
// the total and the noise allow.
pub fn Rester.raise(self, edit choice: Choice, slot: Slot, total: Gain, noise: Noise) {
  proved require choice.fits(total)

  claim choice.tracks == old choice.tracks and choice.controls == old choice.controls
  claim choice.fits(total)

  // No microphone loses gain.
  claim every track, gain in choice.gains { gain >= (old choice.gains)[track] }

  gains = copy choice.gains
  lifts = List.filled_by(gains.size, i => Size(max(Int(@gain_at(i, slot)) - gains[i], 0)))
  choice.raise_by(lifts, total)
  added = List.filled_by(gains.size, i => @rests[i].added_noise(gains[i], choice.gains[i]))
  cap = cap_for(added, @headroom(noise)) else return
  for track, gain in gains {
    if added[track] > cap { choice.limit(track, @rests[track].gain_adding(gain, cap)) }
  }
}

// Returns the most that each of these noises may be for their sum to fit, or none if it fits as it
// is.
fn cap_for(noises: [F32], headroom: F32) -> F32? {
  if noises.sum() <= headroom { return none }

  var left = headroom
  for i, noise in noises.sorted_by(each => each) {
    even_share = left / F32(noises.size - i)
    if noise > even_share { return even_share }
    left -= noise
  }

  none
}
