// Evening the noise in its plain form, which looks at every track at every point.

import ../src/planning { Settings }
import ../src/rooms { Evening }
import ../src/sharing { Control }
import ./plain_levels
import ./plain_listening { Reading, Scene, frames_in }
import ./plain_resting { Rester }

fn rounded(gain: F32) -> Int { gain.round().to_int() else panic("a gain is finite") }

// `noise` is the part of the room level that a gain of 1 brings.
pub type Source {
  pub excess: F64?,
  noise: F32,
  most: Int,
  usual: Int,
  is_fit: List<Bool>,
  gain: Int = 0,
}

fn Source.noise_at(self, gain: Int) -> F32 { F32(gain * gain) * @noise }

fn is_soft_rustle(reading: Reading) -> Bool {
  if reading.phase is :rustle { return reading.loudness <= -40 }
  reading.hides_rustle and not reading.masks_rustle
}

// Says of each frame whether it's near a soft rustle that's in most of these tracks, of those
// that aren't muted.
fn room_sounds(scene: Scene, controls: [List<Control>], tracks: [Size]) -> List<Bool> {
  (count, margin) = (scene.timeline.frame_count(), frames_in(scene.timeline, 280))
  var is_room = List.filled(count, false)
  for i in 0..count {
    heard = tracks.filter(track => controls[i][track] is not :muted)
    if 2 * heard.count(track => is_soft_rustle(scene.readings[track][i])) > heard.size {
      is_room[max(i - margin, 0)..min(i + margin + 1, count)].fill(true)
    }
  }

  is_room
}

// Says of each point whether a track may fill there.
fn fit_points(scene: Scene, controls: [List<Control>], track: Size, is_room: [Bool]) -> List<Bool> {
  (margin, fade) = (frames_in(scene.timeline, 280), frames_in(scene.timeline, 100))
  var is_fit = List.filled(controls.size, true)
  for i, reading in scene.readings[track] {
    is_own = not (is_soft_rustle(reading) and is_room[i])
    if is_own and (reading.phase is :rustle or reading.hides_rustle) {
      is_fit[max(i - margin, 0)..min(i + margin + 1, controls.size)].fill(false)
    }

    if reading.phase is :dead or scene.has_fault(track, i, [:silent, :noisy]) {
      is_fit[max(i - fade, 0)..min(i + 3, controls.size)].fill(false)
    }
  }

  for point, row in controls {
    if row[track] is not :automatic { is_fit[max(point - fade, 0)..=point].fill(false) }
  }

  is_fit
}

// The parts of the room level that the open microphones bring, once any fade is over.
pub data Noise { speakers: F32 = 0.0, overrides: F32 = 0.0, fill: F32 = 0.0 }

pub type Filler {
  pub sources: List<Source>,
  total: Int,
  rise_time: Int,
  fall_time: Int,
  pub noise: Noise = Noise {},
}

// Returns none if evening leaves the mix as it is.
pub fn filler_for(
  scene: Scene,
  controls: [List<Control>],
  settings: Settings,
  trims: [F64],
  evening: Evening,
) -> Filler? {
  heard = List
    .filled_by(trims.size, track => Size(track))
    .filter(track => controls.any(row => row[track] is not :muted))
  figures = plain_levels.figures(scene, heard, controls)
  var levels = List<F64?>.filled(trims.size, none), is_even = true
  for i, track in heard {
    if trims[track] != 0.0 { is_even = false }
    figure = figures[i] else continue
    levels[track] = figure.decibels + trims[track]
    for other in figures.filter_map(each => each) {
      if figure.decibels - other.decibels > 1.1 + figure.doubt + other.doubt { is_even = false }
    }
  }

  if is_even or evening is :off { return none }

  known = levels.filter_map(level => level).sorted()
  room = if evening is :to_median { (known.size - 1) / 2 } else { known.size - 1 }
  is_room = room_sounds(scene, controls, heard.filter(track => levels[track] is not none))
  (solo, total) = (Int(settings.solo_gain), Int(settings.total_gain))
  sources = List.filled_by(trims.size, track => {
    excess = levels[track].map(level => {
      if (level - known[room]).abs() <= 0.5 { 0.0 } else { level - known[room] }
    })

    factor = F32(10.0.pow(trims[track] / 20.0))
    noise =
      F32(10.0.pow((excess else 0.0) / 10.0)) / (F32(max(min(solo, total), 1)) * factor).powi(2)
    most = min(rounded(F32(solo) * factor), total)
    usual = min(rounded((1.0 / noise).sqrt()), most)
    Source { excess, noise, most, usual, is_fit: fit_points(scene, controls, track, is_room) }
  })

  Filler {
    sources,
    total,
    rise_time: frames_in(scene.timeline, 40),
    fall_time: frames_in(scene.timeline, 100),
  }
}

// What a microphone is doing at a point, and the gain that it has there without evening.
pub data Part {
  gain: Int,
  control: Control,
  is_free: Bool,
  is_dead: Bool,
  is_in_line: Bool,
  is_near_line: Bool,
  is_opening: Bool,
  is_carrier: Bool,
}

fn Part.may_change(self) -> Bool { @is_free and not @is_in_line }

// Returns each track's gain at the next point. Just the `working` tracks may rest there.
pub fn Filler.step(
  edit self,
  point: Size,
  parts: [Part],
  rester: Rester?,
  working: [Size],
) -> List<Int> {
  rise_time = if point == 0 { 1 } else { @rise_time }
  var kept = List<Int>(), missing = F32(1)
  for track, part in parts {
    source = @sources[track]
    faded_in = min(part.gain, source.gain + source.most.ceil_div(rise_time))
    kept.push(match part {
      _ if not part.may_change() => part.gain
      _ if not part.is_near_line => 0
      else => if part.is_opening { faded_in } else { part.gain }
    })

    if not part.is_dead { missing -= source.noise_at(kept[track]) }
  }

  var left = @total - kept.sum(), goals = @goals(point, parts, kept, missing)
  if rester is some(resting) {
    (lowered, set_aside) = resting.make_room(kept, goals, working, @noise_of(parts, kept, goals))
    (goals, left) = (lowered, left - set_aside)
  }

  @noise = @noise_of(parts, kept, goals)
  fills = List.filled_by(parts.size, track => {
    if not parts[track].may_change() { return 0 }
    Source { gain, most, usual, .. } = @sources[track]
    lowest = gain - (if gain > usual { most } else { usual }).ceil_div(@fall_time)
    highest = gain + goals[track].ceil_div(rise_time)
    max(goals[track].clamp(lowest, highest) - kept[track], 0)
  })

  gains =
    List.filled_by(parts.size, i => kept[i] + fills[i] * left / max(fills.sum(), max(left, 1)))
  for track, edit source in @sources {
    source.gain = if parts[track].control is :automatic { gains[track] } else { 0 }
  }

  gains
}

fn Filler.noise_of(self, parts: [Part], kept: [Int], goals: [Int]) -> Noise {
  var noise = Noise {}
  for track, source in @sources {
    if parts[track].control is :automatic {
      noise.speakers += source.noise_at(kept[track])
      noise.fill += source.noise_at(goals[track]) - source.noise_at(kept[track])
    } else if not parts[track].is_dead {
      noise.overrides += source.noise_at(kept[track])
    }
  }

  noise
}

// Returns the gains that would bring the noise up to the room level.
fn Filler.goals(self, point: Size, parts: [Part], kept: [Int], all_missing: F32) -> List<Int> {
  var goals = copy kept, missing = all_missing
  if @sources.all(source => not source.is_fit[point]) {
    if parts.find_where(part => part.is_carrier) is some(track) {
      goals[track] = max(kept[track], min(parts[track].gain, @sources[track].usual))
    }

    return goals
  }

  while missing > 0.1 {
    reaches =
      List.filled_by(parts.size, i => min(goals[i] + @total - goals.sum(), @sources[i].most))
    brings = List.filled_by(parts.size, i => {
      @sources[i].noise_at(reaches[i]) - @sources[i].noise_at(goals[i])
    })

    able = List
      .filled_by(parts.size, i => i)
      .filter(i => parts[i].may_change() and @sources[i].is_fit[point] and brings[i] >= 0.01)
      .sorted_by(i => -@sources[i].gain)
    nearest = able
      .filter(i => brings[i] >= missing - 0.1)
      .min_by(i => @sources[i].excess.map(excess => (excess.abs() / 3.0).floor()) else 1e9)
    track = nearest else able.min_by(i => F32(reaches[i] - goals[i]) / brings[i]) else break

    (source, before) = (@sources[track], goals[track])
    enough = rounded(((source.noise_at(before) + missing) / source.noise).sqrt())
    goals[track] = enough.clamp(before + 1, reaches[track])
    missing -= source.noise_at(goals[track]) - source.noise_at(before)
  }

  goals
}
