// Made-up input for comparing the package with its plain form. It favors what a studio's recordings
// lack: ties, levels at the thresholds, damage, and edits that overlap.

import random { Rng }
import ../src/curves { Point }
import ../src/edits { Edits, Mute, Override }
import ../src/planning { Balance }
import ../src/readings { FaultKind, Phase }
import ../src/resting { Depth }
import ../src/rooms { Evening }
import ../src/sharing { Gain }
import ../src/silence { Silence }
import ../src/timeline { Timeline }
import ../src/trims { Trim }
import ./plain_listening { Reading }

pub fn one_of<T: Copy>(edit rng: Rng, choices: [T]) -> T { choices[rng.below(choices.size)] }

pub fn between(edit rng: Rng, low: F64, high: F64) -> F64 { low + (high - low) * rng.float() }

// A sample from a bad stretch of a float file.
fn random_bits(edit rng: Rng) -> F32 { F32.from_bits(u32(rng.below(1 << 32))) }

// What a microphone can leave when it fails. The hiss is a recorder's, at -94 dB.
pub type Remains = zeros | hiss | random_bits

pub fn replace_with(edit rng: Rng, edit samples: [F32], remains: Remains) {
  for edit sample in samples {
    sample = match remains {
      :zeros => 0.0
      :hiss => F32(2e-5 * rng.normal())
      :random_bits => random_bits(edit rng)
    }
  }
}

// Puts the random bits that a seed gives in place of some samples.
pub fn corrupt(edit samples: [F32], seed: Int) {
  var rng = random.new(seed)
  replace_with(edit rng, edit samples, :random_bits)
}

// These have the fewest and the most frames in a second, and each size of frame.
pub const sample_rates = [8000, 11_999, 12_000, 39_999, 40_000, 48_000, 96_000, 192_000]

const odd_samples = [F32.nan(), F32.infinity(), F32.min_value(), 1000.0, -1000.1, 0.99, -0.0, 1e-40]

// A track made of stretches of noise, tones, stuck values, flat tops, and thin or thick damage.
pub fn any_track(edit rng: Rng, timeline: Timeline) -> List<F32> {
  var track = List<F32>()
  while track.size < timeline.length {
    (kind, level) = (rng.below(9), one_of(edit rng, [0.0, 3.5e-5, 0.001, 0.05, 0.99, 3.0, 900.0]))
    step = one_of(edit rng, [280.0, 2500.0, 25_000.0]) / F64(timeline.sample_rate)
    for i in 0..1 + rng.below(timeline.frame_size() * one_of(edit rng, [1, 4, 30])) {
      wave = (F64(i) * step).sin()
      track.push(match kind {
        0 => F32(level)
        1 => F32((3.0 * wave).clamp(-1.0, 1.0))
        2 => F32(level * rng.normal())
        3 if rng.below(100) == 0 => one_of(edit rng, odd_samples)
        6 if rng.below(1 + i / 8 % 16) == 0 => random_bits(edit rng)
        4 | 5 => F32(level * wave)
        else => F32(0.001 * rng.normal())
      })
    }
  }

  track.truncate(timeline.length)
  track
}

// At -88 and -60 dB, some of the noise that `any_track` makes is just on the edge of being silent.
pub fn any_silence(edit rng: Rng) -> Silence {
  one_of<Silence>(edit rng, [
    :no_level,
    :under(-100.0),
    :under(-88.0),
    :under(-85.0),
    :under(-60.0),
  ])
}

// A track's readings, made without any audio, so that long scenes are cheap.
pub fn any_readings(edit rng: Rng, frame_count: Size) -> List<Reading> {
  var readings = List<Reading>(), noise = -64 + rng.below(3)
  floor = one_of(edit rng, [-7000, -6400, -6200, -6200, -6200, -6130, -6000, -5000])
  while readings.size < frame_count {
    phase = if rng.below(2) == 0 { Phase.quiet } else { one_of(edit rng, Phase.all) }
    symptom: FaultKind? = one_of(edit rng, [none, none, none, :clipping, :damaged, :silent])
    is_steady = rng.below(3) == 0
    is_climbing = rng.below(if phase is :rustle { 2 } else { 8 }) == 0
    loudness = one_of(edit rng, [-33, -31, -30, -30, -30, -29, -20])
    is_soft = phase is :rustle and not is_steady and rng.below(2) == 0
    level = one_of(edit rng, [-120, -42, -36, -30, -24, 60])
    for _ in 0..=rng.below(one_of(edit rng, [2, 2, 30, 30, 130, 700])) {
      if is_climbing {
        noise = min(noise + rng.below(2), -38)
      } else if noise > -60 {
        noise -= rng.below(3)
      } else if rng.below(16) == 0 {
        noise = (noise + one_of(edit rng, [-2, -1, 1, 1, 1])).clamp(-70, -60)
      }

      readings.push(Reading {
        phase,
        loudness: i8((if is_soft { loudness - 10 } else { loudness }) + rng.below(2)),
        level: i8(level + rng.below(2)),
        noise: i8(noise),
        symptom,
        is_steady,
        spell_level: i16(floor + rng.below(40)),
      })
    }
  }

  readings.truncate(frame_count)
  readings
}

// A position in a scene, which is often at or beside the start of a frame.
fn any_position(edit rng: Rng, timeline: Timeline) -> Size {
  at = rng.below(timeline.length + 1)
  near = at - at % timeline.frame_size() + rng.below(3) - 1
  one_of(edit rng, [at, at, near.clamp(0, timeline.length), 0, timeline.length])
}

fn any_length(edit rng: Rng, timeline: Timeline) -> Size {
  1 + rng.below(timeline.frame_size() * one_of(edit rng, [1, 8, 100]))
}

// Edits that are valid, though their overrides may come to more than the total.
pub fn any_edits(edit rng: Rng, timeline: Timeline, track_count: Size) -> Edits {
  if track_count == 0 { return Edits {} }

  mutes = List.filled_by(rng.below(5), _ => {
    from = any_position(edit rng, timeline)
    to = if rng.below(8) == 0 { none } else { from + any_length(edit rng, timeline) }
    Mute { track: rng.below(track_count), from, to }
  })

  overrides = List.filled_by(rng.below(6), _ => {
    var points = List<Point>(), at = any_position(edit rng, timeline)
    for _ in 0..=rng.below(4) {
      points.push(Point { at, gain: Gain(one_of(edit rng, [0, 300, 300, rng.below(1200)])) })
      at += any_length(edit rng, timeline)
    }

    Override { track: rng.below(track_count), points }
  })

  Edits { mutes, overrides }
}

// A balance that's valid. It often has no trims, or two for one track.
pub fn any_balance(edit rng: Rng, track_count: Size) -> Balance {
  trims = List.filled_by(rng.below(2) * rng.below(track_count + 1), _ => {
    decibels = one_of(edit rng, [-18.0, -6.0, 0.0, 0.5, 6.0, 18.0, 36.0 * rng.float() - 18.0])
    Trim { track: rng.below(track_count), decibels }
  })

  Balance { trims, evening: one_of(edit rng, Evening.all) }
}

pub fn any_depth(edit rng: Rng) -> Depth {
  Depth(one_of(edit rng, [12.0, 12.0, 20.0, 48.0, 12.0 + 36.0 * rng.float()]))
}
