// Decides from each frame's measures what a microphone is hearing. Each lane has a drifting
// estimate of its own background noise, and a small state machine that tells speech from rustle.

import ./filters { Measures }
import ./transposing { Row, lanes }
import ./readings { Reading, no_symptom, phase_code, reading_of, symptom_code }
import ./timeline { SampleRate, frame_size_at }

const dead = phase_code(:dead)
const quiet = phase_code(:quiet)
const onset = phase_code(:onset)
const speech = phase_code(:speech)
const trailing = phase_code(:trailing)
const rustle = phase_code(:rustle)

// The state machine, for a frame that isn't dead. `vowel_ms` is how long the current vowel has
// lasted, and the others are the times since a vowel and since a scratch or a thump.
// It has no branches, so that all the lanes take a step at once.
inline fn next_phase(
  phase: i32,
  vowel_ms: F32,
  since_vowel_ms: F32,
  since_friction_ms: F32,
) -> i32 {
  was_speaking = (phase == speech) | (phase == trailing)
  was_rustling = phase == rustle

  // Cloth can sound like a vowel for a moment, so it takes longer to be believed in a rustle.
  is_believed = was_speaking | (vowel_ms >= 50.0) | ((phase != rustle) & (vowel_ms >= 30.0))
  in_doubt = if was_rustling { rustle } else { onset }
  with_vowel = if is_believed { speech } else { in_doubt }

  is_rustling = (since_friction_ms == 0.0) | (was_rustling & (since_friction_ms < 100.0))
  between_lines = if is_rustling { rustle } else { quiet }
  without_vowel = if was_speaking & (since_vowel_ms < 120.0) { trailing } else { between_lines }

  if vowel_ms > 0.0 { with_vowel } else { without_vowel }
}

// A frame whose samples span less than this is dead. It allows for a 16-bit recorder's dither.
const dead_span: F32 = 7e-5

// A band stands out when its power is this many times its noise (9 dB).
const above_noise: F32 = 8.0

// In a crowd the noise is the other actors' voices, which a syllable's peak may pass by only this
// much (6 dB). That's enough for a vowel if there has been another within `line_gap_ms`.
const above_babble: F32 = 4.0
const line_gap_ms: F32 = 2000.0

// A vowel has at least this many times more power in the voice band than above it.
const voice_over_scratch: F32 = 3.0

// It also has this many times what the scratch band has over its noise.
const voice_over_swell: F32 = 2.0

// A steady sound over this power (-40 dB) is too loud to be the room.
const noisy_power: F32 = 1e-4

// This is added to each power, to keep it clear of subnormal numbers and of log 0 (-120 dB).
const least_power: F32 = 1e-12

// The noise estimate starts high (-50 dB), since it falls much faster than it rises.
const first_noise: F32 = 1e-5
pub const first_noise_level = decibels(first_noise)

// By this time it has fallen to the quietest room that isn't dead.
pub const warm_up = 800ms

// How far each estimate moves in one frame.
data Rates { frame_ms: F32, smoothing: F32, averaging: F32, noise_fall: F32, noise_rise: F32 }

fn Rates.new(sample_rate: SampleRate) -> Rates {
  frame_ms = 1000.0 * F32(frame_size_at(sample_rate)) / F32(sample_rate)
  Rates {
    frame_ms,
    smoothing: 1.0 - (-frame_ms / 15.0).exp(),
    averaging: 1.0 - (-frame_ms / 100.0).exp(),
    noise_fall: 1.0 - (-frame_ms / 60.0).exp(),
    noise_rise: F32(10).pow(0.8 * frame_ms / 1000.0),  // 8 dB a second
  }
}

// One band's smoothed power, and the noise beneath it.
type Band { power: Row = [least_power; lanes], noise: Row = [first_noise; lanes] }

// The noise estimate drops into each gap between syllables and only creeps up during them, so it
// follows the room and not the actor.
inline fn Band.update(
  edit self,
  energy: Row,
  size: Size,
  is_near_thick: [Bool; lanes],
  spans: Row,
  rates: Rates,
) {
  for lane in 0..lanes {
    heard = if is_near_thick[lane] { 0.0 } else { energy[lane] / F32(size) }
    power = @power[lane] + rates.smoothing * (heard + least_power - @power[lane])
    noise = @noise[lane]
    drifted = if power < noise {
      noise + rates.noise_fall * (power - noise)
    } else {
      min(noise * rates.noise_rise, power)
    }

    // If a dropout pulled the estimate down, the room would be taken for speech after it.
    @noise[lane] = if spans[lane] < dead_span { noise } else { drifted }
    @power[lane] = power
  }
}

inline fn Band.stands_out(self, lane: Int) -> Bool { @power[lane] > above_noise * @noise[lane] }

pub type Detector {
  rates: Rates,
  thump: Band = Band {},
  voice: Band = Band {},
  scratch: Band = Band {},
  average: Row = [least_power; lanes],  // This follows `power`, more slowly.
  phases: [i32; lanes] = [quiet; lanes],
  is_silent: [Bool; lanes] = [false; lanes],  // A dead lane may have thick damage instead.
  vowel_ms: Row = [0.0; lanes],
  since_vowel_ms: Row = [line_gap_ms; lanes],
  since_friction_ms: Row = [0.0; lanes],
}

pub fn Detector.new(sample_rate: SampleRate) -> Detector { Detector { rates: Rates(sample_rate) } }

// Takes the next frame, and returns a reading for each lane. The lanes that are under the silence
// level or near thick damage are dead, as if they had no span at all.
pub inline fn Detector.read(
  edit self,
  measures: Measures,
  is_silent: [Bool; lanes],
  is_near_thick: [Bool; lanes],
) -> [Reading; lanes] {
  require measures.size > 0

  // A scene's last frame may be only a few samples, which can be alike by chance. So a live
  // microphone can't die in one.
  least_span: F32 = if measures.size < 32 { dead_span } else { 0.0 }
  var spans = [F32(0); lanes]
  for lane in 0..lanes {
    margin = if @is_silent[lane] { 0.0 } else { least_span }
    span = measures.highest[lane] - measures.lowest[lane] + margin
    @is_silent[lane] = is_silent[lane] | (span < dead_span)
    spans[lane] = if is_silent[lane] | is_near_thick[lane] { 0.0 } else { span }
  }

  @thump.update(measures.thump, measures.size, is_near_thick, spans, @rates)
  @voice.update(measures.voice, measures.size, is_near_thick, spans, @rates)
  @scratch.update(measures.scratch, measures.size, is_near_thick, spans, @rates)

  @advance(spans)

  var readings = [Reading(0); lanes]
  for lane in 0..lanes {
    (loudness, level) = (decibels(@power(lane)), decibels(@voice.power[lane]))
    noise = decibels(@voice.noise[lane] + @scratch.noise[lane])
    symptom = @symptom(lane, measures)
    readings[lane] = reading_of(@phases[lane], symptom, @is_steady(lane), loudness, level, noise)
  }

  readings
}

inline fn Detector.power(self, lane: Int) -> F32 { @voice.power[lane] + @scratch.power[lane] }

// Says whether a lane has a loud, steady sound, such as a hum.
inline fn Detector.is_steady(self, lane: Int) -> Bool {
  (power, average) = (@power(lane), @average[lane])
  (0.5 * average < power) & (power < 2.0 * average) & (power > noisy_power)
}

// Returns the code of a lane's worst symptom.
inline fn Detector.symptom(self, lane: Int, measures: Measures) -> i32 {
  var code = no_symptom
  if measures.clipped[lane] >= 3.0 { code = symptom_code(:clipping) }
  if @is_silent[lane] { code = symptom_code(:silent) }
  if measures.damaged[lane] > 0.0 { code = symptom_code(:damaged) }
  code
}

// The sound has to be swelling, so that an echo doesn't draw a line out.
inline fn Detector.is_next_syllable(self, lane: Int) -> Bool {
  (@since_vowel_ms[lane] < line_gap_ms)
    & (@power(lane) > @average[lane])
    & (@voice.power[lane] > above_babble * @voice.noise[lane])
}

// A long rustle draws the noise estimates up, until only its voice band may stand out as it swells.
// But then the scratch band has risen too, which a vowel hardly makes it do.
inline fn Detector.is_swell(self, lane: Int) -> Bool {
  voice_over_swell * (@scratch.power[lane] - @scratch.noise[lane]) > @voice.power[lane]
}

// Moves each lane's state machine on by a frame.
inline fn Detector.advance(edit self, spans: Row) {
  (step, averaging) = (@rates.frame_ms, @rates.averaging)
  for lane in 0..lanes {
    voice = @voice.power[lane]
    is_alive = spans[lane] >= dead_span
    is_scratch = @scratch.stands_out(lane) & (voice_over_scratch * @scratch.power[lane] > voice)
    is_thump = @thump.stands_out(lane) & (@thump.power[lane] > voice)
    is_friction = is_scratch | is_thump
    is_loud = @voice.stands_out(lane) | @is_next_syllable(lane)
    is_vowel = is_alive & is_loud & (not is_friction) & (not @is_swell(lane))

    vowel_ms = if is_vowel { @vowel_ms[lane] + step } else { 0.0 }
    since_vowel_ms = if is_vowel { 0.0 } else { @since_vowel_ms[lane] + step }
    since_friction_ms = if is_friction { 0.0 } else { @since_friction_ms[lane] + step }
    next = next_phase(@phases[lane], vowel_ms, since_vowel_ms, since_friction_ms)

    @phases[lane] = if is_alive { next } else { dead }
    @vowel_ms[lane] = vowel_ms
    @since_vowel_ms[lane] = since_vowel_ms
    @since_friction_ms[lane] = since_friction_ms
    @average[lane] += averaging * (@power(lane) - @average[lane])
  }
}

// Returns a power in whole decibels, to within one. A float's bits are nearly its logarithm.
inline fn decibels(power: F32) -> i32 {
  octaves = F32(i32.wrap(power.bits())) / F32(1 << 23) - 127.0
  i32((3.0103 * octaves).round().to_int_clamped(-128, 127))
}
