// Decides from each frame's measures what a microphone is hearing. Each lane has a drifting
// estimate of its own background noise, and a small state machine that tells speech from rustle.

import ./filters { Measures, Row, lanes }
import ./timeline { SampleRate, Timeline, frame_size_at }

pub type Phase =
  | dead  // There's no signal, not even noise.
  | quiet
  | onset  // This may be the start of speech, but hasn't lasted long enough to be trusted.
  | speech
  | trailing  // Speech has just stopped, so a hiss is taken for a consonant.
  | rustle

// A way in which a microphone can fail.
pub type FaultKind =
  | damaged  // Some samples aren't numbers, or are absurdly large.
  | silent   // There's no signal, as when a transmitter drops out.
  | clipping
  | noisy  // There's a loud, steady hum or hiss.

// A frame of one track. The levels of its voice band and of its noise are in dB from full scale.
pub data Reading { phase: Phase = :quiet, level: i8 = 0, noise: i8 = 0, symptom: FaultKind? = none }

// What one frame sounds like, taken alone.
type Sound = nothing | background | vowel | friction

// `vowel_ms` is how long the current vowel has lasted, and the others are times since a sound.
data Timers { vowel_ms: F32, since_vowel_ms: F32, since_friction_ms: F32 }

inline fn next_phase(phase: Phase, sound: Sound, timers: Timers) -> Phase {
  match (phase, sound) {
    (_, :nothing) => :dead
    (:speech | :trailing, :vowel) => :speech
    (:speech | :trailing, _) if timers.since_vowel_ms < 120.0 => :trailing

    // Cloth can sound like a vowel for a moment, so it takes more to be believed in a rustle.
    (:rustle, :vowel) => if timers.vowel_ms >= 50.0 { :speech } else { :rustle }
    (:rustle, :background) if timers.since_friction_ms < 100.0 => :rustle
    (_, :vowel) => if timers.vowel_ms >= 30.0 { :speech } else { :onset }
    (_, :friction) => :rustle
    (_, :background) => :quiet
  }
}

// A frame whose samples span less than this is dead. It allows for a 16-bit recorder's dither.
const dead_span: F32 = 7e-5

// A band stands out when its power is this many times its noise (9 dB).
const above_noise: F32 = 8.0

// A vowel has at least this many times more power in the voice band than above it.
const voice_over_scratch: F32 = 3.0

// A steady sound over this power (-40 dB) is too loud to be the room.
const noisy_power: F32 = 1e-4

// This is added to each power, to keep it clear of subnormal numbers and of log 0 (-120 dB).
const least_power: F32 = 1e-12

// The noise estimate starts high (-50 dB), since it falls much faster than it rises.
const first_noise: F32 = 1e-5

// How far each estimate moves in one frame.
data Rates { frame_ms: F32, smoothing: F32, averaging: F32, noise_fall: F32, noise_rise: F32 }

fn Rates.new(sample_rate: SampleRate) -> Rates {
  frame_ms = 1000.0 * F32(frame_size_at(sample_rate)) / F32(sample_rate)
  Rates {
    frame_ms,
    smoothing: 1.0 - (-frame_ms / 15.0).exp(),
    averaging: 1.0 - (-frame_ms / 100.0).exp(),
    noise_fall: 1.0 - (-frame_ms / 60.0).exp(),
    noise_rise: F32(10).pow(0.8 * frame_ms / 1000.0),  // 8 dB a second
  }
}

// One band's smoothed power, and the noise beneath it.
type Band { power: Row = [least_power; lanes], noise: Row = [first_noise; lanes] }

// The noise estimate drops into each gap between syllables and only creeps up during them, so it
// follows the room and not the actor.
inline fn Band.update(edit self, energy: Row, size: F32, is_dead: [Bool; lanes], rates: Rates) {
  for lane in 0..lanes {
    power = @power[lane] + rates.smoothing * (energy[lane] / size + least_power - @power[lane])
    noise = @noise[lane]
    drifted = if power < noise {
      noise + rates.noise_fall * (power - noise)
    } else {
      min(noise * rates.noise_rise, power)
    }

    // If a dropout pulled the estimate down, the room would be taken for speech after it.
    @noise[lane] = if is_dead[lane] { noise } else { drifted }
    @power[lane] = power
  }
}

inline fn Band.stands_out(self, lane: Int) -> Bool { @power[lane] > above_noise * @noise[lane] }

pub type Detector {
  rates: Rates,
  thump: Band = Band {},
  voice: Band = Band {},
  scratch: Band = Band {},
  average: Row = [least_power; lanes],  // This follows `power`, more slowly.
  phases: [Phase; lanes] = [:quiet; lanes],
  vowel_ms: Row = [0.0; lanes],
  since_vowel_ms: Row = [0.0; lanes],
  since_friction_ms: Row = [0.0; lanes],
}

pub fn Detector.new(sample_rate: SampleRate) -> Detector { Detector { rates: Rates(sample_rate) } }

// Takes the next frame, and returns a reading for each lane.
pub simd fn Detector.read(edit self, measures: Measures) -> [Reading; lanes] {
  require measures.size > 0

  // A scene's last frame may be only a few samples, which can be alike by chance.
  is_too_short = measures.size < 32
  var is_dead = [false; lanes]
  for lane in 0..lanes {
    is_flat = measures.highest[lane] - measures.lowest[lane] < dead_span
    is_dead[lane] = is_flat and (not is_too_short or @phases[lane] is :dead)
  }

  size = F32(measures.size)
  @thump.update(measures.thump, size, is_dead, @rates)
  @voice.update(measures.voice, size, is_dead, @rates)
  @scratch.update(measures.scratch, size, is_dead, @rates)

  var readings = [Reading {}; lanes]
  for lane in 0..lanes {
    @advance(lane, if is_dead[lane] { :nothing } else { @sound(lane) })
    @average[lane] += @rates.averaging * (@power(lane) - @average[lane])
    readings[lane] = Reading {
      phase: @phases[lane],
      level: decibels(@voice.power[lane]),
      noise: decibels(@voice.noise[lane] + @scratch.noise[lane]),
      symptom: @symptom(lane, measures),
    }
  }

  readings
}

inline fn Detector.power(self, lane: Int) -> F32 { @voice.power[lane] + @scratch.power[lane] }

inline fn Detector.symptom(self, lane: Int, measures: Measures) -> FaultKind? {
  if measures.damaged[lane] > 0.0 { return :damaged }
  if @phases[lane] is :dead { return :silent }
  if measures.clipped[lane] >= 3.0 { return :clipping }

  is_steady = 0.5 * @average[lane] < @power(lane) < 2.0 * @average[lane]
  if is_steady and @power(lane) > noisy_power { :noisy } else { none }
}

inline fn Detector.sound(self, lane: Int) -> Sound {
  voice = @voice.power[lane]
  is_scratch = @scratch.stands_out(lane) and voice_over_scratch * @scratch.power[lane] > voice
  is_thump = @thump.stands_out(lane) and @thump.power[lane] > voice
  if is_scratch or is_thump {
    :friction
  } else if @voice.stands_out(lane) {
    :vowel
  } else {
    :background
  }
}

inline fn Detector.advance(edit self, lane: Int, sound: Sound) {
  step = @rates.frame_ms
  timers = Timers {
    vowel_ms: if sound is :vowel { @vowel_ms[lane] + step } else { 0.0 },
    since_vowel_ms: if sound is :vowel { 0.0 } else { @since_vowel_ms[lane] + step },
    since_friction_ms: if sound is :friction { 0.0 } else { @since_friction_ms[lane] + step },
  }

  @phases[lane] = next_phase(@phases[lane], sound, timers)
  @vowel_ms[lane] = timers.vowel_ms
  @since_vowel_ms[lane] = timers.since_vowel_ms
  @since_friction_ms[lane] = timers.since_friction_ms
}

// Returns a power in whole decibels, to within one. A float's bits are nearly its logarithm.
inline fn decibels(power: F32) -> i8 {
  octaves = F32(power.bits()) / F32(1 << 23) - 127.0
  i8((3.0103 * octaves).round().to_int_clamped(-128, 127))
}

// A line's first consonant sounds like a rustle until the vowel comes, so this goes back over a
// finished track and marks it as the onset. Otherwise the actor's own microphone would seem to be
// rustling just as the others began to hear speech, and they'd be opened in its place.
pub fn mark_consonants(edit readings: [Reading], timeline: Timeline) {
  longest = timeline.frames_in(180ms)
  var frames_left = 0
  for i in reverse 0..readings.size {
    phase = readings[i].phase
    if phase is :rustle and frames_left > 0 { readings[i].phase = :onset }
    frames_left = if phase is :speech { longest } else { max(frames_left - 1, 0) }
  }
}
