// Resting the closed microphones in its plain form, which looks at every track at every point.

import ../src/planning { Settings }

fn rounded(gain: F64) -> Int { gain.round().to_int() else panic("a gain is finite") }

// Returns each track's resting gain at a point, where just the `free` ones may rest.
pub fn rests(free: [Size], settings: Settings, trims: [F64], depth: F64) -> List<Int> {
  List.filled_by(trims.size, track => {
    if not free.has(track) { return 0 }
    trimmed = rounded(F64(F32(settings.solo_gain) * F32(10.0.pow(trims[track] / 20.0))))
    rounded(F64(min(trimmed, settings.total_gain)) * 10.0.pow(-depth / 20.0))
  })
}

// Returns the gains at a point, given those that the open microphones have.
pub fn raised(gains: [Int], rests: [Int], total: Int) -> List<Int> {
  wanted = List.filled_by(gains.size, i => max(gains[i], rests[i]))
  if wanted.sum() <= total { return wanted }
  List.filled_by(gains.size, i => {
    gains[i] + (wanted[i] - gains[i]) * (total - gains.sum()) / (wanted.sum() - gains.sum())
  })
}
