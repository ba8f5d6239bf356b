// A microphone that drops out is reported and closed, even if it leaves the recorder's hiss.

import automix { Balance, Listener, Mix, Silence, SilenceLevel, Timeline }
import math { tau }
import random { Rng }
import ../demo/studio { Cue, Studio }
import ./checks { is_passage, level_of, sample_at, stays, stays_open }
import ./cutting { bits_of, listen_in_blocks, render_in_blocks }
import ./generated { any_silence, any_track, between, one_of, sample_rates }
import ./takes { Stage, Take, amplitude, speak }

const rate = 16_000

// This brings a voice or a hum up to -24 dB, on a stage with an echo.
const raised = 2.0

fn stage(seconds: F64, seed: Int, room: F64 = -62.0, track_count: Size = 6) -> Stage {
  Stage { seconds, noises: List.filled(track_count, room), seed, has_echo: true, is_exact: false }
}

// White noise that takes the place of a track's samples. `level` is in dB.
data Dropout { from: F64, to: F64, level: F64 = -94.0, offset: F64 = 0.0 }

fn Dropout.put_in(self, edit scene: Take, track: Size) {
  (start, end) = (scene.set.sample_at(@from), scene.set.sample_at(@to))
  var rng = random.new(scene.set.seed + start)
  level = amplitude(@level)
  for edit sample in scene.tracks[track][start..end] {
    sample = F32(@offset + level * rng.normal())
  }
}

fn Mix.only_reports_silence(self, track: Size, from: F64, to: F64) -> Bool {
  [fault] = @faults else return false
  is_passage(@curves, fault, track, :silent, from, to)
}

// Says whether every half second of the mix between two times is within 1 dB of a level. One starts
// every 0.1 s.
fn Mix.keeps_within_1_db(self, from: F64, to: F64, level: F64) -> Bool {
  for start in sample_at(@curves, from)..=sample_at(@curves, to - 0.5) by sample_at(@curves, 0.1) {
    part = @samples[start..start + sample_at(@curves, 0.5)]
    if (level_of(part) - level).abs() >= 1.0 { return false }
  }

  true
}

// The last speaker's microphone drops out while it carries the room.
fn lost_room(seed: Int, dropout: Dropout = Dropout { from: 4.0, to: 8.0 }) -> List<List<F32>> {
  var scene = stage(14.0, seed).record([speak(1, 1.0, 3.0, raised), speak(2, 11.0, 13.0, raised)])
  dropout.put_in(edit scene, 1)
  scene.tracks
}

test "a dropout that leaves hiss is reported, and another microphone carries the room" {
  (level, offset) = each((-94.0, 0.0), (-89.0, 0.0), (-94.0, 0.01))
  mix = automix.mix(lost_room(1, Dropout { from: 4.0, to: 8.0, level, offset }), rate)
  expect mix.only_reports_silence(1, 4.0, 8.0)
  expect stays(mix.curves, 1, 4.3, 8.0, 0) and mix.keeps_within_1_db(4.3, 10.0, -62.0)
}

test "a scene doesn't start on a microphone that has dropped out throughout" {
  var scene = stage(14.0, 1).record([speak(1, 6.0, 8.0, raised)])
  Dropout { from: 0.0, to: 14.0 }.put_in(edit scene, 3)
  mix = automix.mix(scene.tracks, rate)
  expect mix.only_reports_silence(3, 0.0, 14.0)
  expect stays(mix.curves, 3, 0.3, 14.0, 0) and mix.keeps_within_1_db(1.0, 5.0, -62.0)
}

test "a bystander's microphone doesn't open when it comes back" {
  var scene = stage(14.0, each(0..4)).record([speak(1, 1.0, 13.0, raised)])
  Dropout { from: 4.0, to: 8.0 }.put_in(edit scene, 3)
  mix = automix.mix(scene.tracks, rate)
  expect mix.only_reports_silence(3, 4.0, 8.0) and stays(mix.curves, 3, 2.0, 13.0, 0)
}

const hum_dropouts = [3.0, 5.0, 7.0]

// Track 3 hums, and keeps dropping out. With a factor under 1, it's the one that carries the room.
fn broken_hum(room_factor: F32) -> List<List<F32>> {
  var scene = stage(10.0, 1).record([])
  for edit sample in scene.tracks[3] { sample *= room_factor }
  for i in rate..9 * rate {
    scene.tracks[3][i] += F32(0.07 * (tau * 120.0 * F64(i) / F64(rate)).sin())
  }

  for from in hum_dropouts { Dropout { from, to: from + 0.2 }.put_in(edit scene, 3) }
  scene.tracks
}

test "a hum is found and kept out, though its dropouts leave hiss" {
  mix = automix.mix(broken_hum(each(1.0, 0.7)), rate)
  expect mix.faults.size == 4
  hum = mix.faults[0]
  expect hum.track == 3 and hum.kind is :noisy
  expect (hum.from - rate).abs() <= rate / 5 and (hum.to - 9 * rate).abs() <= rate / 5
  for i, from in hum_dropouts {
    expect is_passage(mix.curves, mix.faults[i + 1], 3, :silent, from, from + 0.2)
  }

  expect stays(mix.curves, 3, 1.3, 9.0, 0)
}

test "a short dropout in a line is reported, and the rest of the line is heard" {
  var scene = stage(10.0, each(0..4)).record([speak(1, 1.0, 9.0, raised)])
  Dropout { from: 4.0, to: 4.15 }.put_in(edit scene, 1)
  mix = automix.mix(scene.tracks, rate)
  expect mix.only_reports_silence(1, 4.0, 4.15)

  // Both neighbors may open to cover the gap, and take a share for a while, as they do for zeros.
  expect stays_open(mix.curves, 1, 4.4, 9.0, 512) and stays(mix.curves, 1, 5.0, 9.0, 1024)
  scene.tracks[1][scene.set.sample_at(4.0)..scene.set.sample_at(4.15)].fill(0.0)
  expect mix.curves.rows == automix.mix(scene.tracks, rate).curves.rows
}

test "dropouts give the same faults and the same mix in blocks of any size" {
  tracks = if each(true, false) { lost_room(1) } else { broken_hum(0.7) }
  size = each(1, 127, 4800)
  scene = listen_in_blocks(tracks, rate, size)
  whole = automix.mix(tracks, rate)
  expect scene.faults == whole.faults and scene.faults.any(fault => fault.kind is :silent)
  expect bits_of(render_in_blocks(automix.plan(scene), tracks, size)) == bits_of(whole.samples)
}

test "a quiet set isn't silent, unless the caller raises the level over it" {
  tracks = stage(10.0, 1, room: -78.0).record([speak(1, 5.0, 7.0, raised)]).tracks
  expect automix.mix(tracks, rate).faults == []

  mix = automix.mix(tracks, rate, silence: :under(-70.0))
  for track in 0..6 {
    expect mix.faults.any(fault => is_passage(mix.curves, fault, track, :silent, 0.0, 5.0))
  }

  expect stays(mix.curves, 1, 5.1, 6.9, 1024)
}

test "a set that's under the level has its pauses reported, unless the caller lowers it" {
  tracks = stage(10.0, 1, room: -90.0).record([speak(1, 5.0, 7.0, raised - 26.0)]).tracks
  mix = automix.mix(tracks, rate)
  expect mix.faults.any(fault => is_passage(mix.curves, fault, 1, :silent, 0.0, 5.0))

  silence = each<Silence>(:under(-100.0), :no_level)
  var listener = Listener(tracks.size, rate, silence)
  listener.push(tracks)
  expect listener.finish().faults == [] and automix.mix(tracks, rate, silence: silence).faults == []
}

test "a level has to be from -100 to -60 dB" {
  expect SilenceLevel.of(each(-100.0, -72.5, -60.0)) is not none
  expect SilenceLevel.of(each(-101.0, -100.01, -59.99, -59.0, 85.0, F64.nan())) is none
}

test "with no level, a dropout that leaves hiss is left alone" {
  mix = automix.mix(lost_room(1), rate, silence: :no_level, balance: Balance { evening: :off })
  expect mix.faults == [] and mix.keeps_within_1_db(4.3, 8.0, -94.0)
}

// Either end of a range, or anywhere in it.
fn near_ends(edit rng: Rng, low: F64, high: F64) -> F64 {
  inside = between(edit rng, low, high)
  one_of(edit rng, [low, high, inside])
}

fn any_offset(edit rng: Rng) -> F64 { one_of(edit rng, [0.0, 0.0, 1e-4, 0.01, -0.5]) }

// Noise at a level in dB. It may be white, or dull like a room's, or a mains hum.
fn any_noise(edit rng: Rng, set: Studio, size: Size, level: F64) -> List<F64> {
  (kind, phase) = (rng.below(3), tau * rng.float())
  step = tau / F64(set.sample_rate)
  (pole, rms) = (if kind == 0 { 0.0 } else { (-500.0 * step).exp() }, amplitude(level))
  var last = rng.normal()
  List.filled_by(size, i => {
    last = pole * last + (1.0 - pole * pole).sqrt() * rng.normal()
    rms * if kind == 2 { 2.0.sqrt() * (phase + 50.0 * step * F64(i)).sin() } else { last }
  })
}

// Replaces a passage of a track with any noise at a level, and returns the offset that it's on.
fn fill(edit rng: Rng, edit track: [F32], set: Studio, from: F64, to: F64, level: F64) -> F64 {
  (start, offset) = (set.sample_at(from), any_offset(edit rng))
  for i, x in any_noise(edit rng, set, set.sample_at(to) - start, level) {
    track[start + i] = F32(offset + x)
  }

  offset
}

// Any noise that's 3 dB or more over a level. None of its frames is as flat as dither, since that
// would be silent at any level.
fn working_track(edit rng: Rng, set: Studio, level: F64) -> List<F32> {
  timeline = Timeline { sample_rate: set.sample_rate, length: set.sample_at(set.seconds) }
  var track = List.filled(timeline.length, F32(0))
  while track.chunks(timeline.frame_size())
      .any(frame => frame.max() is some(top) and frame.all(x => top - x < 7e-5)) {
    _ = fill(edit rng, edit track, set, 0.0, set.seconds, level + near_ends(edit rng, 3.0, 30.0))
  }

  track
}

test "any track that's 3 dB under the level for 0.1 s is silent there, and none that's 3 dB over" (
  seed: u32,
) {
  var rng = random.new(seed)
  set = Studio { track_count: 4, seconds: 0.6, sample_rate: one_of(edit rng, sample_rates) }
  level = near_ends(edit rng, -100.0, -60.0)
  var tracks = List.filled_by(set.track_count, _ => working_track(edit rng, set, level))
  (track, length) = (rng.below(set.track_count), near_ends(edit rng, 0.1, set.seconds))
  from = near_ends(edit rng, 0.0, set.seconds - length)
  hiss = level - near_ends(edit rng, 3.0, 30.0)
  _ = fill(edit rng, edit tracks[track], set, from, from + length, hiss)
  mix = automix.mix(tracks, set.sample_rate, silence: :under(level))
  expect mix.only_reports_silence(track, from, from + length)
}

test "a level changes nothing for noise that's 3 dB over it, even if that's as flat as dither" (
  seed: u32,
) {
  var rng = random.new(seed)
  set = Studio { track_count: 1, seconds: 1.0, sample_rate: one_of(edit rng, sample_rates) }
  level = near_ends(edit rng, -100.0, -60.0)
  var track = List.filled(set.sample_at(set.seconds), F32(0))
  _ = fill(edit rng, edit track, set, 0.0, set.seconds, level + near_ends(edit rng, 3.0, 6.0))
  faults = automix.mix([track], set.sample_rate, silence: :under(level)).faults
  expect faults == automix.mix([track], set.sample_rate, silence: :no_level).faults
}

test "a rumble that's 3 dB over the level isn't silent, though it wavers far more than a hiss" {
  var rng = random.new(1), last = 0.0
  (pole, rms) = ((-tau * 100.0 / 12_000.0).exp(), amplitude(-82.0))
  track = List.filled_by(120 * 12_000, _ => {
    last = pole * last + (1.0 - pole * pole).sqrt() * rng.normal()
    F32(rms * last)
  })

  expect automix.mix([track], 12_000).faults == []
}

test "what's silent with no level is silent at any" (seed: u32) {
  var rng = random.new(seed)
  timeline = Timeline { sample_rate: one_of(edit rng, sample_rates), length: rng.below(50_000) }
  track = any_track(edit rng, timeline)
  faults = automix.mix([track], timeline.sample_rate, silence: any_silence(edit rng)).faults
  for before in automix.mix([track], timeline.sample_rate, silence: :no_level).faults {
    if before.kind is not :silent { continue }
    expect faults.any(
      now => now.kind is :silent and now.from <= before.from and before.to <= now.to
    )
  }
}

test "whenever a microphone drops out, it's closed, stays closed and leaves the room as it was" (
  seed: u32,
) {
  var rng = random.new(seed)
  sample_rate = one_of(edit rng, [8000, 11_025, 12_000])
  room = between(edit rng, -78.0, -50.0)
  var scene = Stage { ..stage(4.4, seed, room, track_count: 3), sample_rate }.record([])

  // This one is the quietest, so it carries the room until it drops out.
  for edit sample in scene.tracks[0] { sample *= 0.8 }
  from = near_ends(edit rng, 0.0, 1.5)
  to = from + near_ends(edit rng, 0.1, 1.5)
  _ = fill(edit rng, edit scene.tracks[0], scene.set, from, to, near_ends(edit rng, -110.0, -88.0))

  mix = automix.mix(scene.tracks, sample_rate)
  expect mix.only_reports_silence(0, from, to)

  // A last frame of a few samples can pass for a rustle, and move the room. This stops before that.
  expect stays(mix.curves, 0, from + 0.05, 4.0, 0) and mix.keeps_within_1_db(from + 0.05, 4.0, room)
}

test "a hum's count goes on across any short dropouts, whatever they leave" (seed: u32) {
  var rng = random.new(seed)
  sample_rate = one_of(edit rng, [8000, 11_025, 12_000])
  hum = Cue { track: 0, action: :hum, from: 0.0, to: 7.0, decibels: raised }
  var scene = Stage { ..stage(7.0, seed, track_count: 2), sample_rate }.record([hum])
  offsets = [2.0, 4.0].map(second => {
    from = second + 0.2 * rng.float()
    to = from + near_ends(edit rng, 0.1, 0.4)
    fill(edit rng, edit scene.tracks[0], scene.set, from, to, near_ends(edit rng, -110.0, -88.0))
  })

  mix = automix.mix(scene.tracks, sample_rate)
  expect mix.faults.map(fault => fault.kind) == [:noisy, :silent, :silent]
  expect mix.faults[0].from < sample_at(mix.curves, 0.2)
    and mix.faults[0].to > sample_at(mix.curves, 6.8)

  // The jump to a large offset is a pop, which can open the microphone like any burst over a hum.
  if offsets.all(offset => offset.abs() <= 0.01) { expect stays(mix.curves, 0, 0.3, 7.0, 0) }
}
