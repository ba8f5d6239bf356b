// A microphone that hums is reported and kept out of the mix, and its actor is still heard.

import automix { Mix, Timeline }
import math { tau }
import random { Rng }
import ../demo/studio { Cue, Studio }
import ./checks { sample_at, stays, stays_open }
import ./generated { between, one_of }
import ./plain_listening
import ./takes { amplitude, rustle, speak }

const stage = Studio { track_count: 3, seconds: 9.0, sample_rate: 8000 }

// It's always track 0 that hums.
fn hum(from: F64, to: F64, decibels: F64) -> Cue {
  Cue { track: 0, action: :hum, from, to, decibels }
}

fn clip(edit track: [F32]) {
  for edit sample in track { sample = sample.clamp(-1.0, 1.0) }
}

// Says whether the only noisy passage is on track 0, and is within a fifth of a second of this one.
fn Mix.reports_hum(self, from: F64, to: F64) -> Bool {
  [fault] = @faults.filter(each => each.kind is :noisy) else return false
  fault.track == 0
    and (fault.from - sample_at(@curves, from)).abs() < sample_at(@curves, 0.2)
    and (fault.to - sample_at(@curves, to)).abs() < sample_at(@curves, 0.2)
}

test "a hum that's loud enough to clip is kept out, and doesn't shut out a line" {
  var tracks = stage.record([hum(1.0, 9.0, 36.0), speak(1, 3.0, 5.0)])
  clip(edit tracks[0])
  mix = automix.mix(tracks, stage.sample_rate)
  expect stays(mix.curves, 0, 1.0, 9.0, 0) and stays(mix.curves, 1, 3.0, 5.0, 1024)
  expect mix.reports_hum(1.0, 9.0) and mix.faults.any(fault => fault.kind is :clipping)
}

test "a damaged sample now and then doesn't hide a hum" {
  var tracks = stage.record([hum(1.0, 9.0, 20.0), speak(1, 3.0, 5.0)])
  for at in 0..tracks[0].size by stage.sample_at(2.0) { tracks[0][at] = F32.nan() }
  mix = automix.mix(tracks, stage.sample_rate)
  expect stays(mix.curves, 0, 1.0, 9.0, 0) and stays(mix.curves, 1, 3.0, 5.0, 1024)
  expect mix.reports_hum(1.0, 9.0) and mix.faults.count(fault => fault.kind is :damaged) == 5
}

// A sound to add to a track. It's a hiss if it has no pitch, and `level` is its RMS.
data Drone { hertz: F64?, level: F64 }

fn any_drone(edit rng: Rng, least_decibels: F64, most_decibels: F64) -> Drone {
  decibels = between(edit rng, least_decibels, most_decibels)
  hertz: F64? = one_of(edit rng, [none, 60.0, 120.0, 450.0, 1000.0, 3000.0])
  Drone { hertz, level: amplitude(decibels) }
}

fn Drone.add_to(self, edit rng: Rng, edit track: [F32], set: Studio, from: F64, to: F64) {
  step = tau * (@hertz else 0.0) / F64(set.sample_rate)
  for i, edit sample in track[set.sample_at(from)..set.sample_at(to)] {
    wave = if @hertz is none { rng.normal() } else { 2.0.sqrt() * (step * F64(i)).sin() }
    sample += F32(@level * wave)
  }
}

fn any_stage(edit rng: Rng, seconds: F64) -> Studio {
  sample_rate = one_of(edit rng, [8000, 11_025, 12_000])
  Studio { track_count: 3, seconds, sample_rate, seed: rng.below(1000) }
}

test "any hum or hiss is reported and kept out, however much it's clipped or damaged" (seed: u32) {
  var rng = random.new(seed)
  set = any_stage(edit rng, 6.0)
  var tracks = set.record([speak(1, 2.0, 4.0, -6.0)])
  any_drone(edit rng, -30.0, 12.0).add_to(edit rng, edit tracks[0], set, 1.0, 5.5)
  clip(edit tracks[0])
  for _ in 0..one_of(edit rng, [0, 1, 10, 1000]) {
    tracks[0][rng.below(tracks[0].size)] = one_of(edit rng, [F32.nan(), F32.infinity(), -1e9])
  }

  mix = automix.mix(tracks, set.sample_rate)
  expect mix.reports_hum(1.0, 5.5)
  expect stays(mix.curves, 0, 1.0, 5.5, 0) and stays(mix.curves, 1, 2.0, 4.0, 1024)
}

test "a short word over a hum is heard, even at the end of the hum's passage" {
  mix = automix.mix(stage.record([hum(0.0, 9.0, -6.0), speak(0, 7.0, 7.25, 8.0)]), 8000)
  expect stays_open(mix.curves, 0, 7.0, 7.25, 512)
}

test "a drawn-out cry over a hum is heard to its end" {
  var tracks = stage.record([hum(0.0, 9.0, -6.0)]), rng = random.new(1)
  Drone { hertz: 450.0, level: 0.3 }.add_to(edit rng, edit tracks[0], stage, 3.5, 4.7)
  expect stays(automix.mix(tracks, 8000).curves, 0, 3.5, 4.7, 1024)
}

test "whatever an actor says well above a hum or hiss is heard, whenever it comes" (seed: u32) {
  var rng = random.new(seed)
  set = any_stage(edit rng, 9.0)
  from = 7.5 * rng.float()
  (to, is_cry) = (from + one_of(edit rng, [0.25, 0.6, 1.2]), rng.below(2) == 0)
  var tracks = set.record(if is_cry { [] } else { [speak(0, from, to, 12.0)] })
  if is_cry {
    Drone { hertz: 450.0, level: 0.4 }.add_to(edit rng, edit tracks[0], set, from, to)
  }

  any_drone(edit rng, -36.0, -32.0).add_to(edit rng, edit tracks[0], set, 0.0, 9.0)

  // The neighbors' microphones may open too, and take a share.
  expect stays_open(automix.mix(tracks, set.sample_rate).curves, 0, from, to, 512)
}

test "a hum is reported and kept out of the pauses, though none of them lasts three seconds" {
  lines = List.filled_by(3, i => speak(0, 1.0 + 3.0 * F64(i), 2.0 + 3.0 * F64(i), 8.0))
  mix = automix.mix(stage.record(lines + [hum(0.0, 9.0, -6.0)]), 8000)
  expect mix.reports_hum(0.0, 9.0)
  expect lines.all(line => stays_open(mix.curves, 0, line.from, line.to, 512))
  expect stays(mix.curves, 0, 2.5, 3.6, 0) and stays(mix.curves, 0, 5.5, 6.6, 0)
}

test "a hum that keeps dropping out is kept out, and doesn't shut out a line" {
  var tracks = stage.record([hum(1.0, 9.0, 20.0), speak(1, 3.0, 5.0)])
  for at in 0..tracks[0].size by stage.sample_at(2.0) { tracks[0][at..at + 300].fill(0.0) }
  mix = automix.mix(tracks, 8000)
  expect stays(mix.curves, 0, 1.0, 9.0, 0) and stays(mix.curves, 1, 3.0, 5.0, 1024)
  expect mix.reports_hum(1.0, 9.0)
}

// A scene in which track 0 has a hum or hiss from 0.5 to 9.5 s, which is interrupted four times.
data Interrupted { set: Studio, cues: List<Cue>, drone: Drone, tracks: List<List<F32>> }

fn any_interrupted(seed: u32) -> Interrupted {
  var rng = random.new(seed)
  set = any_stage(edit rng, 10.0)
  var cues = List<Cue>(), dropouts = List<F64>()
  for i in 0..4 {
    from = 1.4 + 2.0 * F64(i) + 0.2 * rng.float()
    match rng.below(4) {
      0 => cues.push(speak(0, from, from + 0.6, 12.0))
      1 => cues.push(speak(1, from, from + 0.6, 12.0))
      2 => cues.push(rustle(0, from, from + 0.6))
      else => dropouts.push(from)
    }
  }

  var tracks = set.record(cues)
  drone = any_drone(edit rng, -34.0, -20.0)
  drone.add_to(edit rng, edit tracks[0], set, 0.5, 9.5)
  for from in dropouts {
    tracks[0][set.sample_at(from)..set.sample_at(from + 0.03 + 0.3 * rng.float())].fill(0.0)
  }

  Interrupted { set, cues, drone, tracks }
}

// Returns each frame's power above the thump band, smoothed over 15 ms.
fn powers_of(track: [F32], timeline: Timeline) -> List<F64> {
  smoothing = 1.0 - (-F64(timeline.frame_size()) / F64(timeline.sample_rate) / 0.015).exp()
  var power = 0.0
  plain_listening.measure(track, timeline).map(frame => {
    power += smoothing * (F64(frame.voice + frame.scratch) / F64(frame.size) - power)
    power
  })
}

// Says whether a line has a voice at the hum's own pitch. Only that can cancel a hum, and leave its
// track 1 dB softer than the hum alone. A hiss has no pitch.
fn Interrupted.is_canceled(self) -> Bool {
  if @drone.hertz is none { return false }

  timeline = Timeline { sample_rate: @set.sample_rate, length: @tracks[0].size }
  var alone = List.filled(timeline.length, F32(0)), rng = random.new(0)
  @drone.add_to(edit rng, edit alone, @set, 0.5, 9.5)
  (heard, hummed) = (powers_of(@tracks[0], timeline), powers_of(alone, timeline))
  @cues.any(cue => {
    (first, end) = (@set.sample_at(cue.from), @set.sample_at(cue.to + 0.2))  // This has its echo.
    cue.action is :speak and any i in first / timeline.frame_size()..end / timeline.frame_size() {
      10.0 * (heard[i] / hummed[i]).log10() < -1.0
    }
  })
}

// Says whether a scene meets the limit that README.md names: a voice at the hum's own pitch starts
// the count again, and it never gets to 3 s. About one seed in 7,000 does.
fn Interrupted.meets_the_limit(self, mix: Mix) -> Bool {
  mix.faults.all(fault => fault.kind is not :noisy) and @is_canceled()
}

test "any hum or hiss is reported whole and kept out, whatever keeps interrupting it" (seed: u32) {
  scene = any_interrupted(seed)
  mix = automix.mix(scene.tracks, scene.set.sample_rate)
  for cue in scene.cues {
    if cue.track == 1 { expect stays_open(mix.curves, 1, cue.from, cue.to, 717) }
  }

  if scene.meets_the_limit(mix) { return }
  expect mix.reports_hum(0.5, 9.5)
  for i in 0..4 {
    expect stays(mix.curves, 0, 2.7 + 2.0 * F64(i), 3.0 + 2.0 * F64(i), 0)
  }
}

test "README.md's limit on hums excuses a missed one only if a voice cancels it" {
  (seed, is_excused) =
    each<(u32, Bool)>((7231, true), (114_872, true), (830_764, true), (13_542, false), (0, false))
  scene = any_interrupted(seed)
  missed = Mix { ..automix.mix(scene.tracks, scene.set.sample_rate), faults: [] }
  expect scene.meets_the_limit(missed) == is_excused
}

test "a hiss is found, though it happens to be a little softer for a moment" {
  scene = any_interrupted(each<u32>(13_542, 38_573, 174_759, 186_127, 203_432))
  mix = automix.mix(scene.tracks, scene.set.sample_rate)
  expect mix.reports_hum(0.5, 9.5) and stays(mix.curves, 0, 8.7, 9.0, 0)
}

// Chance seldom takes a hiss 2 dB under its level. So that the dips are just those that are drawn,
// every sample of this one has the same size, and only its sign is random.
test "any hiss is found, whenever it wavers, and by as much as chance could make it" (seed: u32) {
  var rng = random.new(seed)
  set = Studio { ..any_stage(edit rng, 4.5), track_count: 1 }
  level = 10.0.pow((-34.0 + 20.0 * rng.float()) / 20.0)
  var track = List.filled_by(set.sample_at(4.5), _ => F32(one_of(edit rng, [level, -level])))
  for _ in 0..3 {
    (from, factor) = (4.4 * rng.float(), F32(10.0.pow(-2.4 * rng.float() / 20.0)))
    for edit sample in track[set.sample_at(from)..set.sample_at(from + 0.05)] {
      sample = F32(level) * factor * sample / sample.abs()
    }
  }

  // With this, neither part lasts three seconds.
  track[set.sample_at(2.2)..set.sample_at(2.3)].fill(0.0)
  expect automix.mix([track], set.sample_rate).reports_hum(0.0, 4.5)
}

test "a song's long notes don't add up to a hum, whether they're joined or not" {
  (breath, step) = each((0.1, 0.0), (0.0, 6.0), (0.1, 6.0))
  var tracks = stage.record([]), rng = random.new(1)
  for i in 0..6 {
    (from, decibels) = (1.0 + 1.2 * F64(i), -20.0 + step * F64(i % 3))
    note = Drone { hertz: 300.0 + 50.0 * F64(i), level: amplitude(decibels) }
    note.add_to(edit rng, edit tracks[0], stage, from, from + 1.2 - breath)
  }

  expect automix.mix(tracks, 8000).faults == []
}

test "the babble of a crowd that never pauses doesn't add up to a hum" {
  (count, decibels) = each((3, 10.0), (6, 0.0), (8, 0.0))
  cues = List.filled_by(count, i => speak(i * 24 / count, 0.0, 20.0, decibels))
  tracks = Studio { track_count: 24, seconds: 20.0, sample_rate: 8000 }.record(cues)
  expect automix.mix(tracks, 8000).faults == []
}
