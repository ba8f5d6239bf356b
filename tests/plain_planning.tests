// Planning in its plain form, which works out every track's gain afresh at every point. The package
// has to agree with it exactly.

import ../src/curves { Point }
import ../src/edits { EditError, Edits }
import ../src/planning { Balance, Settings }
import ../src/resting { Depth }
import ../src/sharing { Control, Gain }
import ../src/timeline { Timeline }
import ./plain_filling { Part }
import ./plain_listening { Scene, frames_in }
import ./plain_resting { has_failed }

// Returns the points that an edit takes in.
fn points_around(timeline: Timeline, track: Size, from: Size, to: Size) -> List<Int> {
  if from > timeline.length { fail EditError.after_the_end(track) }
  size = timeline.frame_size()
  List
    .filled_by(timeline.point_count(), point => point)
    .filter(point => from < (point + 1) * size and (point - 1) * size < to)
}

fn gain_along(points: [Point], sample: Int) -> Gain {
  next = points.count(point => point.at <= sample)
  if next == 0 { return points[0].gain }
  if next == points.size { return points[next - 1].gain }

  (a, b) = (points[next - 1], points[next])
  Gain((i128(a.gain) * (b.at - sample) + i128(b.gain) * (sample - a.at)) / (b.at - a.at))
}

// Returns who controls each track, with a row for each point.
fn controls_of(edits: Edits, timeline: Timeline, track_count: Size) -> List<List<Control>> {
  var rows = List.filled(timeline.point_count(), List.filled(track_count, Control.automatic))
  for override in edits.overrides {
    (track, points) = (override.track, override.points)
    if track >= track_count { fail EditError.no_such_track(track) }
    is_in_order = every i in 1..points.size { points[i - 1].at < points[i].at }
    if points.is_empty() or not is_in_order { fail EditError.not_in_order(track) }
    for point in points_around(timeline, track, points[0].at, points[points.size - 1].at) {
      rows[point][track] = :overridden(gain_along(points, point * timeline.frame_size()))
    }
  }

  for mute in edits.mutes {
    if mute.track >= track_count { fail EditError.no_such_track(mute.track) }
    if mute.to is some(to) and to <= mute.from { fail EditError.not_in_order(mute.track) }
    for point in points_around(timeline, mute.track, mute.from, mute.to else timeline.length) {
      rows[point][mute.track] = :muted
    }
  }

  rows
}

fn reserved_by(control: Control) -> Int {
  if control is :overridden(gain) { gain } else { 0 }
}

// Returns each track's trim in dB.
fn trims_of(balance: Balance, track_count: Size) -> List<F64> {
  if balance.trims.first_where(trim => trim.track >= track_count) is some(trim) {
    fail EditError.no_such_track(trim.track)
  }

  List.filled_by(track_count, track => {
    balance.trims.last_where(trim => trim.track == track)?.decibels else 0.0
  })
}

fn factor_of(trim: F64) -> F32 { F32(10.0.pow(trim / 20.0)) }
fn rounded(gain: F32) -> Int { gain.round().to_int() else panic("a gain is finite") }

type Microphone {
  last_speech: Int = -1000,
  last_rustle: Int = -1000,
  openness: F32 = 0.0,
  speech: List<Size> = [],
  last_speaking: Int = -1000,
  opened: Int = -1000,  // Where it last started to speak, after any lingering was over.
}

type Chooser {
  microphones: List<Microphone>,
  trims: List<F64>,
  frames_judged: Size = 0,
  peak: F32 = -F32.infinity(),
  holder: Size? = none,
  carrier: Size? = none,
  room_noise: Int = -1000,
}

fn Chooser.trimmed(self, track: Size, decibels: i8) -> Int {
  Int(decibels) + rounded(F32(@trims[track].round()))
}

fn Chooser.level_at(self, scene: Scene, track: Size, frame: Size) -> F32 {
  F32(max(@trimmed(track, scene.readings[track][frame].level), -120))
}

fn Chooser.judge(edit self, scene: Scene, controls: [Control], frame: Size) {
  var loudest = -F32.infinity(), runner_up = -F32.infinity()
  for track, readings in scene.readings {
    if controls[track] is not :muted and readings[frame].phase is :onset | :speech | :trailing {
      level = @level_at(scene, track, frame)
      (loudest, runner_up) = (max(loudest, level), max(runner_up, min(loudest, level)))
    }
  }

  frame_seconds = F32(scene.timeline.frame_size()) / F32(scene.timeline.sample_rate)
  @peak = max(loudest, @peak - 40.0 * frame_seconds)
  for track, readings in scene.readings {
    if controls[track] is :muted { continue }
    reading = readings[frame]
    level = @level_at(scene, track, frame)
    edit microphone = @microphones[track]
    has_just_spoken = microphone.last_speech >= frame - frames_in(scene.timeline, 600)
    margin: F32 = if has_just_spoken { 12.0 } else { 6.0 }
    is_own_voice = level >= min(@peak - margin, runner_up + 6.0)
    if reading.phase is :speech and is_own_voice {
      microphone.last_speech = frame
      microphone.speech.push(frame)
    }

    if reading.phase is :rustle { microphone.last_rustle = frame }
  }
}

fn Chooser.noise_at(self, scene: Scene, track: Size, frame: Size) -> Int {
  readings = scene.readings[track]
  @trimmed(
    track,
    readings[min(max(frame, frames_in(scene.timeline, 800)), readings.size - 1)].noise,
  )
}

fn Chooser.choose_holder(edit self, scene: Scene, point: Size, free: [Size]) {
  if @frames_judged == 0 { return }

  frame = @frames_judged - 1
  @holder = free.min_by(track => {
    difference = (@noise_at(scene, track, frame) - @room_noise).abs()
    (@microphones[track].last_rustle >= point, @holder != track, difference)
  })

  if @holder is some(holder) and @microphones[holder].last_rustle < point {
    @room_noise = @noise_at(scene, holder, point)
  }
}

fn Chooser.fade(edit self, scene: Scene, point: Size, free: [Size], overridden_power: F32) {
  timeline = scene.timeline
  since = point - frames_in(timeline, 250)
  var targets = @microphones.map(microphone => F32(Int(microphone.last_speech >= since)))
  speakers = free.filter(track => targets[track] > 0.0)
  if speakers.max_by(track => @microphones[track].last_speech) is some(latest) {
    (@holder, @carrier) = (latest, none)
  } else {
    @choose_holder(scene, point, free)
    @carrier = @holder
    if @holder is some(holder) { targets[holder] = max(1.0 - overridden_power, 0.0).sqrt() }
  }

  (up, down) = (1.0 / F32(frames_in(timeline, 40)), 1.0 / F32(frames_in(timeline, 100)))
  for track, target in targets {
    edit microphone = @microphones[track]
    if microphone.last_speech >= since {
      if microphone.last_speaking < point - 1 - frames_in(timeline, 300) {
        microphone.opened = point
      }

      microphone.last_speaking = point
    }

    microphone.openness = target.clamp(microphone.openness - down, microphone.openness + up)
  }
}

fn free_tracks(scene: Scene, controls: [Control], point: Size) -> List<Size> {
  var free = List<Size>()
  for track, readings in scene.readings {
    around = readings[max(point - 1, 0)..min(point + 1, readings.size)]
    if controls[track] is :automatic and around.all(reading => reading.phase is not :dead) {
      free.push(track)
    }
  }

  free
}

fn Chooser.parts(self, scene: Scene, controls: [Control], point: Size, gains: [Int]) -> List<Part> {
  (timeline, free) = (scene.timeline, free_tracks(scene, controls, point))
  ahead = point + frames_in(timeline, 280) - frames_in(timeline, 100)
  List.filled_by(gains.size, track => {
    microphone = @microphones[track]
    latest = microphone.speech.last_where(frame => frame <= ahead) else -1000
    Part {
      gain: gains[track],
      control: controls[track],
      is_free: free.has(track),
      is_dead: scene.is_dead(track, point),
      is_in_line: latest >= point - frames_in(timeline, 250),
      is_near_line: microphone.last_speaking >= point - frames_in(timeline, 300),
      is_opening: point < microphone.opened + frames_in(timeline, 40),
      is_carrier: @carrier == track,
    }
  })
}

fn Chooser.wishes(
  edit self,
  scene: Scene,
  controls: [Control],
  point: Size,
  solo_gain: Gain,
) -> List<Int> {
  free = free_tracks(scene, controls, point)
  solo = F32(max(solo_gain, 1))
  var overridden_power = F32(0)
  for track, control in controls {
    if scene.is_dead(track, point) { continue }
    overridden_power += (F32(reserved_by(control)) / (solo * factor_of(@trims[track]))).powi(2)
  }

  @fade(scene, point, free, overridden_power)

  var weights = List.filled(controls.size, F32(0))
  for track in free { weights[track] = @microphones[track].openness }
  power = overridden_power + weights.sum(weight => weight * weight)
  scale = if power > 0.0 { F32(solo_gain) / power.sqrt() } else { 0.0 }
  List.filled_by(weights.size, track => {
    rounded(F32(rounded(weights[track] * scale)) * factor_of(@trims[track]))
  })
}

// Returns the gains of all the tracks at each point.
pub fn plan(
  scene: Scene,
  edits: Edits,
  settings: Settings,
  balance: Balance = Balance {},
  depth: Depth? = none,
) -> List<List<Gain>> fails EditError {
  timeline = scene.timeline
  controls = controls_of(edits, timeline, scene.readings.size)
  trims = trims_of(balance, scene.readings.size)
  var chooser = Chooser { microphones: List.filled(scene.readings.size, Microphone {}), trims }
  var filler = plain_filling.filler_for(scene, controls, settings, trims, balance.evening)
  rester = depth.map(decibels => {
    plain_resting.rester_for(scene, controls, settings, trims, balance.evening, filler, decibels)
  })

  var rows = List<List<Gain>>()
  for point, row in controls {
    while chooser.frames_judged
        < min(point + frames_in(timeline, 280) + 1, timeline.frame_count()) {
      chooser.judge(scene, controls[chooser.frames_judged], chooser.frames_judged)
      chooser.frames_judged += 1
    }

    wishes = chooser.wishes(scene, row, point, settings.solo_gain)
    left = Int(settings.total_gain) - row.sum(reserved_by)
    if left < 0 { fail :over_total(point * timeline.frame_size()) }

    demand = max(wishes.sum(), max(left, 1))
    var gains = List.filled_by(row.size, i => wishes[i] * left / demand + reserved_by(row[i]))
    working = free_tracks(scene, row, point).filter(track => not has_failed(scene, track, point))
    if edit filler is some(evener) {
      gains = evener.step(point, chooser.parts(scene, row, point, gains), rester, working)
    }

    if rester is some(resting) {
      live = List.filled_by(row.size, i => if scene.is_dead(i, point) { 0 } else { gains[i] })
      noise = filler?.noise else resting.noise_without_fill(live, row)
      gains = resting.raised(gains, working, noise)
    }

    rows.push(gains.map(gain => Gain(gain)))
  }

  rows
}

pub fn corners(rows: [List<Gain>], track: Size, timeline: Timeline) -> List<Point> {
  var points = List<Point>()
  for i, row in rows {
    is_straight = 0 < i < rows.size - 1
      and Int(rows[i - 1][track]) + Int(rows[i + 1][track]) == 2 * Int(row[track])
    if not is_straight {
      points.push(Point { at: i * timeline.frame_size(), gain: row[track] })
    }
  }

  points
}
