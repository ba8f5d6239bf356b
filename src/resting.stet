// Turns closed microphones down instead of off. It starts from the gains that the others leave, and
// only ever raises them, so a fade runs from rest and back to it with no dip.

import ./faults { frames_of }
import ./hums { settling }
import ./listening { Scene }
import ./pages { Slot, edges, has_slot, page_size, with_frames_around }
import ./sharing { Gain }
import ./trims { Scale }

// How many dB a closed microphone rests under the gain that its actor would get alone.
pub type Depth = F64 where 12.0 <= it <= 48.0

type Rest {
  gain: Gain,
  failed: List<u64>,  // For each page, the points where a fault keeps the microphone off.
  allowed: u64 = 0,   // The points of the current page where the microphone may rest.
}

pub type Rester {
  pub readonly total: Gain,
  rests: List<Rest>,
  pub readonly changes: u64 = 0,  // The points of the page where any rest starts or ends.
}

pub fn Rester.new(
  scene: Scene,
  depth: Depth,
  scales: [Scale],
  solo_gain: Gain,
  total: Gain,
) -> Rester {
  rests = List.filled_by(scales.size, track => {
    exact = F64(scales[track].alone(solo_gain, total)) * 10.0.pow(-depth / 20.0)
    gain = Gain(exact.round().to_int() else panic("a gain is finite"))
    Rest { gain, failed: failed_points(scene, track) }
  })

  Rester { total, rests }
}

// Returns the points of a track's `silent` and `noisy` passages, with a mask for each page. A hum
// is heard a little before its passage starts, and after it ends.
fn failed_points(scene: Scene, track: Size) -> List<u64> {
  (timeline, faults) = (scene.timeline, scene.faults.filter(fault => fault.track == track))
  silent = frames_of(faults.filter(fault => fault.kind is :silent), timeline)
  margin = timeline.frames_in(settling)
  List.filled_by(timeline.point_count().ceil_div(page_size), page => {
    with_frames_around(silent, page, 0, 1)
      | with_frames_around(scene.backgrounds[track].noisy, page, margin, margin + 1)
  })
}

// Moves on to a page, given the points where each track is alive and under automatic control.
pub fn Rester.turn_to(edit self, page: Size, free: [u64]) {
  for track, edit rest in @rests { rest.allowed = free[track] & ~rest.failed[page] }
  @changes = 0
  for rest in @rests { @changes |= edges(rest.allowed) }
}

// Takes every track's gain at a point, and raises those that are under their rests.
pub fn Rester.raise(self, slot: Slot, gains: [Gain]) -> List<Gain> {
  rests = @rests.map(rest => if has_slot(rest.allowed, slot) { rest.gain } else { Gain(0) })
  raised_toward(gains, rests, @total)
}

// If there's too little of the total left, each gain goes the same part of the way to its rest.
fn raised_toward(gains: [Gain], rests: [Gain], total: Gain) -> List<Gain> {
  require gains.size == rests.size, gains.sum(gain => Int(gain)) <= total

  lifts = List.filled_by(gains.size, i => max(Int(rests[i]) - gains[i], 0))
  left = Int(total) - gains.sum(gain => Int(gain))
  demand = max(lifts.sum(), max(left, 1))
  List.filled_by(gains.size, i => Gain(gains[i] + lifts[i] * left / demand))
}
