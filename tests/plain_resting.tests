// Resting the closed microphones in its plain form, which looks at every track at every point.

import ../src/planning { Settings }
import ./plain_listening { Scene, frames_in }

fn rounded(gain: F64) -> Int { gain.round().to_int() else panic("a gain is finite") }

// Says whether a point is in one of a track's `silent` passages, or near a `noisy` one.
pub fn has_failed(scene: Scene, track: Size, point: Size) -> Bool {
  size = scene.timeline.frame_size()
  scene.faults.any(fault => {
    margin = if fault.kind is :noisy { frames_in(scene.timeline, 200) } else { 0 }
    fault.track == track
      and fault.kind is :silent | :noisy
      and fault.from / size - margin <= point <= fault.to.ceil_div(size) + margin
  })
}

// Returns each track's resting gain at a point, where just the `working` ones may rest.
pub fn rests(working: [Size], settings: Settings, trims: [F64], depth: F64) -> List<Int> {
  List.filled_by(trims.size, track => {
    if not working.has(track) { return 0 }
    trimmed = rounded(F64(F32(settings.solo_gain) * F32(10.0.pow(trims[track] / 20.0))))
    rounded(F64(min(trimmed, settings.total_gain)) * 10.0.pow(-depth / 20.0))
  })
}

// Returns the gains at a point, given those that the open microphones have.
pub fn raised(gains: [Int], rests: [Int], total: Int) -> List<Int> {
  wanted = List.filled_by(gains.size, i => max(gains[i], rests[i]))
  if wanted.sum() <= total { return wanted }
  List.filled_by(gains.size, i => {
    gains[i] + (wanted[i] - gains[i]) * (total - gains.sum()) / (wanted.sum() - gains.sum())
  })
}
