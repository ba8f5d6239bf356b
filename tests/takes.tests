// Recordings from microphones that aren't matched, each with its room noise kept apart.

import automix { Balance, Curves, Depth, Edits, Mute, Settings }
import math { pi }
import random
import ../demo/studio { Cue, Studio }
import ./checks { half_second_levels, level_of }
import ./cutting { listen_in_blocks }

// These are the noises of six microphones that aren't matched, in dB.
pub const uneven = [-68.0, -62.0, -52.0, -62.0, -60.0, -64.0]

// No generated edits come to more than this total, and it has room for any rests.
pub const roomy = Settings { total_gain: 8 * automix.unity }

// For a line or a rustle, `decibels` is how much louder than usual it is.
pub fn speak(track: Size, from: F64, to: F64, decibels: F64 = 0.0) -> Cue {
  Cue { track, action: :speak, from, to, decibels }
}

pub fn rustle(track: Size, from: F64, to: F64, decibels: F64 = 0.0) -> Cue {
  Cue { track, action: :rustle, from, to, decibels }
}

pub fn amplitude(decibels: F64) -> F64 { 10.0.pow(decibels / 20.0) }

// A studio's own room noise has this level, in dB.
pub const studio_noise = -63.1

// `noises` has each track's room noise in dB. Voices are at about -24 dB, and reach the other
// microphones 15 dB down and 2 to 8 ms late. With an echo, they're at about -26 dB, and spread as
// in the demo's studio.
pub data Stage {
  seconds: F64,
  noises: List<F64> = List.filled(6, -62.0),
  sample_rate: Int = 16_000,
  seed: Int = 1,
  is_white: Bool = false,
  has_echo: Bool = false,
  is_exact: Bool = true,  // Otherwise each noise is off its level by as much as chance makes it.
}

// `room` is just the noise that's in `tracks`.
pub data Take { set: Studio, tracks: List<List<F32>>, room: List<List<F32>> }

pub fn Stage.record(self, cues: [Cue]) -> Take {
  set = Studio {
    track_count: @noises.size,
    seconds: @seconds,
    sample_rate: @sample_rate,
    seed: @seed,
  }

  var rng = random.new(@seed + 1), tracks = set.record(if @has_echo { cues } else { [] })
  var room = set.record([])
  for track, edit noise in room {
    for i, edit sample in noise {
      tracks[track][i] -= sample
      if @is_white { sample = F32(rng.normal()) }
    }

    usual = if @is_white { 0.0 } else { studio_noise }
    factor = F32(amplitude(@noises[track] - if @is_exact { level_of(noise) } else { usual }))
    for i, edit sample in noise {
      sample *= factor
      tracks[track][i] += sample
    }
  }

  if not @has_echo {
    for cue in cues {
      sound = set.sound(edit rng, cue)
      add_dry(edit rng, edit tracks, set, cue, sound)
    }
  }

  Take { set, tracks, room }
}

fn add_dry(edit rng: random.Rng, edit tracks: [List<F32>], set: Studio, cue: Cue, sound: [F64]) {
  level = amplitude(cue.decibels + 2.0)
  for track in 0..tracks.size {
    if track == cue.track {
      studio.add(edit tracks[track], sound, set.sample_at(cue.from), level)
    } else if cue.action is :speak {
      start = set.sample_at(cue.from + 0.002 + 0.006 * rng.float())
      studio.add(edit tracks[track], sound, start, level * amplitude(-15.0))
    }
  }
}

// Makes a track hot or low, with its noise and its bleed.
pub fn Take.scale(edit self, track: Size, decibels: F64) {
  factor = F32(amplitude(decibels))
  for edit sample in @tracks[track] { sample *= factor }
  for edit sample in @room[track] { sample *= factor }
}

pub fn Take.curves(
  self,
  balance: Balance = Balance {},
  edits: Edits = Edits {},
  settings: Settings = Settings {},
  depth: Depth? = none,
) -> Curves {
  automix.mix(@tracks, @set.sample_rate, edits, settings, balance: balance, depth: depth).curves
}

// Returns the level of the noise that the curves let through, in each half second between two
// times.
pub fn Take.noise(self, curves: Curves, from: F64, to: F64) -> List<F64> {
  half_second_levels(curves, @room, from, to)
}

// Says whether each half second of that noise is within 2 dB of a level.
pub fn Take.holds_noise(self, curves: Curves, from: F64, to: F64, level: F64) -> Bool {
  are_within_2_db(@noise(curves, from, to), level)
}

// The same for the whole mix, with any voices and rustle.
pub fn Take.mix_holds(self, curves: Curves, from: F64, to: F64, level: F64) -> Bool {
  are_within_2_db(half_second_levels(curves, @tracks, from, to), level)
}

fn are_within_2_db(levels: [F64], level: F64) -> Bool {
  levels.all(each => (each - level).abs() <= 2.0)
}

// Five actors say the same line in turn. Track 1 is 6 dB hot, and track 2 is 6 dB low.
pub fn five_actors() -> Take {
  var scene = Stage { seconds: 21.0 }.record([])
  for actor in 0..5 {
    var rng = random.new(1)
    from = 1.0 + 4.0 * F64(actor)
    sound = scene.set.sound(edit rng, speak(0, 0.0, 3.0))
    add_dry(edit rng, edit scene.tracks, scene.set, speak(actor, from, from + 3.0), sound)
  }

  scene.scale(1, 6.0)
  scene.scale(2, -6.0)
  scene
}

// While the quietest microphone's actor speaks, one of the others rustles, one drops out and one is
// muted.
pub fn three_troubles(seed: Int) -> (Take, Edits) {
  var scene =
    Stage { seconds: 12.0, noises: uneven, seed }.record([speak(0, 1.0, 9.0), rustle(1, 3.0, 4.0)])

  scene.tracks[3][80_000..96_000].fill(0.0)
  scene.room[3][80_000..96_000].fill(0.0)
  (scene, Edits { mutes: [Mute { track: 4, from: 112_000, to: 128_000 }] })
}

// Two actors speak in turn, and the second one's track is 12 dB hot.
pub fn hot_track() -> Take {
  var scene = Stage { seconds: 10.0 }.record([speak(1, 1.0, 4.0), speak(4, 6.0, 9.0)])
  scene.scale(4, 12.0)
  scene
}

// Says whether blocks of this size give just the scene that one call does. Its plans are then the
// same too, and rendering is proved to leave no seams.
pub fn Take.sounds_the_same_in_blocks(self, size: Size) -> Bool {
  listen_in_blocks(@tracks, @set.sample_rate, size) == automix.listen(@tracks, @set.sample_rate)
}

// Adds the rustle of a walk to one track: white noise that swells this many times a second.
pub fn Take.walk(edit self, track: Size, from: F64, to: F64, scrapes: F64, decibels: F64 = -31.0) {
  var rng = random.new(@set.seed + 2)
  start = @set.sample_at(from)
  sound = List.filled_by(@set.sample_at(to) - start, i => {
    rng.normal() * (0.15 + (pi * scrapes * F64(start + i) / F64(@set.sample_rate)).sin().abs())
  })

  power = sound.sum(x => x * x) / F64(sound.size)
  studio.add(edit @tracks[track], sound, start, amplitude(decibels) / power.sqrt())
}
