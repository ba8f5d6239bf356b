// Resting the closed microphones in its plain form, which looks at every track at every point.

import ../src/planning { Settings }
import ../src/rooms { Evening }
import ../src/sharing { Control }
import ./plain_filling { Filler, Noise }
import ./plain_levels
import ./plain_listening { Scene, frames_in }

fn rounded(gain: F64) -> Int { gain.round().to_int() else panic("a gain is finite") }

// Says whether a point is in one of a track's `silent` passages, or near a `noisy` one.
pub fn has_failed(scene: Scene, track: Size, point: Size) -> Bool {
  size = scene.timeline.frame_size()
  scene.faults.any(fault => {
    margin = if fault.kind is :noisy { frames_in(scene.timeline, 200) } else { 0 }
    fault.track == track
      and fault.kind is :silent | :noisy
      and fault.from / size - margin <= point <= fault.to.ceil_div(size) + margin
  })
}

// `noises` has the part of the room level that a gain of 1 brings on each track.
pub type Rester {
  rests: List<Int>,
  noises: List<F32>,
  total: Int,
  least_noise: F32,
  most_noise: F32,
}

pub fn rester_for(
  scene: Scene,
  controls: [List<Control>],
  settings: Settings,
  trims: [F64],
  evening: Evening,
  filler: Filler?,
  depth: F64,
) -> Rester {
  (solo, total) = (Int(settings.solo_gain), Int(settings.total_gain))
  factors = trims.map(trim => F32(10.0.pow(trim / 20.0)))
  errors = errors_of(scene, controls, trims, if filler is none { :off } else { evening })
  Rester {
    rests: factors.map(factor => {
      rounded(F64(min(rounded(F64(F32(solo) * factor)), total)) * 10.0.pow(-depth / 20.0))
    }),
    noises: List.filled_by(trims.size, track => {
      excess = if filler is some(evener) { evener.sources[track].excess else 0.0 } else { 0.0 }
      F32(10.0.pow(excess / 10.0)) / (F32(max(min(solo, total), 1)) * factors[track]).powi(2)
    }),
    total,
    least_noise: F32(10.0.pow((-1.5 - (errors.min() else 0.0)) / 10.0)),
    most_noise: F32(10.0.pow((1.5 - (errors.max() else 0.0)) / 10.0)),
  }
}

// Returns how far off the room level the microphones are that count as being at it.
fn errors_of(scene: Scene, controls: [List<Control>], trims: [F64], evening: Evening) -> List<F64> {
  heard = List
    .filled_by(trims.size, track => Size(track))
    .filter(track => controls.any(row => row[track] is not :muted))
  var figures = List<(F64, F64)>()
  for i, figure in plain_levels.figures(scene, heard, controls) {
    if figure is some(found) {
      figures.push((found.decibels + trims[heard[i]], found.doubt))
    }
  }

  levels = figures.map(each => each.0).sorted()
  room = if evening is :to_noisiest { levels.size - 1 } else { (levels.size - 1) / 2 }
  errors = levels.map(level => level - levels[room])
  if evening is not :off { return errors.filter(error => error.abs() <= 0.5) }
  if figures.any(a => figures.any(b => a.0 - b.0 > 1.1 + a.1 + b.1)) { return [] }
  errors.map(error => error.clamp(-1.1, 1.1))
}

pub fn Rester.noise_without_fill(self, gains: [Int], controls: [Control]) -> Noise {
  var noise = Noise {}
  for track, gain in gains {
    brought = F32(gain * gain) * @noises[track]
    if controls[track] is :automatic {
      noise.speakers += brought
    } else {
      noise.overrides += brought
    }
  }

  noise
}

fn Rester.headroom(self, noise: Noise) -> F32 {
  Noise { speakers, overrides, fill } = noise
  max(@most_noise * max(1.0, max(speakers, overrides)) - (speakers + overrides + fill), 0.06)
}

fn Rester.noise_between(self, lower: [Int], higher: [Int]) -> F32 {
  List
    .filled_by(
      lower.size,
      i => F32(higher[i].pow(2)) * @noises[i] - F32(lower[i].pow(2)) * @noises[i],
    )
    .sum()
}

// Returns the goals once fill has given way, and how much of the total is set aside for the rests.
// `noise` is what the goals bring before that.
pub fn Rester.make_room(
  self,
  kept: [Int],
  goals: [Int],
  working: [Size],
  noise: Noise,
) -> (List<Int>, Int) {
  floors = List.filled_by(kept.size, i => max(kept[i], if working.has(i) { @rests[i] } else { 0 }))
  wanted = List.filled_by(kept.size, i => max(goals[i], floors[i]))
  (need, added) = (wanted.sum() - goals.sum(), @noise_between(goals, wanted))
  var lowered = copy goals
  for step in 0..=64 {
    tried = List.filled_by(kept.size, i => goals[i] - (wanted[i] - floors[i]) * step / 64)
    rest = Noise { ..noise, fill: noise.fill - @noise_between(tried, goals) }
    left = @total - tried.sum()
    part = if need <= left { 1.0 } else { F32(left) / F32(need) }
    if step > 0
        and rest.speakers + rest.overrides + rest.fill + part * part * added < @least_noise {
      break
    }

    lowered = tried
    if need <= left and added <= @headroom(rest) { break }
  }

  (lowered, min(need, @total - lowered.sum()))
}

// Returns the gains at a point, given the open microphones' gains and noise. Just the `working`
// tracks may rest.
pub fn Rester.raised(self, gains: [Int], working: [Size], noise: Noise) -> List<Int> {
  wanted =
    List.filled_by(gains.size, i => max(gains[i], if working.has(i) { @rests[i] } else { 0 }))
  afforded = List.filled_by(gains.size, i => {
    if wanted.sum() <= @total { return wanted[i] }
    gains[i] + (wanted[i] - gains[i]) * (@total - gains.sum()) / (wanted.sum() - gains.sum())
  })

  added = List.filled_by(gains.size, i => F32(afforded[i].pow(2) - gains[i].pow(2)) * @noises[i])
  var headroom = @headroom(noise)
  if added.sum() <= headroom { return afforded }

  // The quietest are served first, until there's too little for all the others to have as much.
  var waiting = added.sorted_by(each => -each)
  while waiting.last() is some(least) and least <= headroom / F32(waiting.size) {
    headroom -= least
    _ = waiting.pop()
  }

  List.filled_by(gains.size, i => {
    if not waiting.has(added[i]) { return afforded[i] }
    square = F32(gains[i].pow(2)) + headroom / F32(waiting.size) / @noises[i]
    min(afforded[i], rounded(F64(square.sqrt().floor())))
  })
}
