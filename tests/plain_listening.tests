// The first pass in its plain form, a track and a sample at a time. The package has to agree with
// it to the last bit. It shares only types with the package, so that one slip can't change both.

import math { pi }
import ../src/faults { Fault }
import ../src/readings { FaultKind, Phase }
import ../src/silence { Silence }
import ../src/timeline { Timeline }

pub data Reading {
  phase: Phase,
  loudness: i8,
  level: i8,
  noise: i8,
  symptom: FaultKind?,
  is_steady: Bool,
  is_raised: Bool = false,  // Its noise estimate is as high as a long rustle's.
  hides_rustle: Bool = false,
  masks_rustle: Bool = false,  // It hides a short one, under speech.
  spell_level: i16 = 0,        // This only counts in the last frame of each eight.
}

pub data Scene { timeline: Timeline, readings: List<List<Reading>>, faults: List<Fault> }

// Says whether a frame of a track is in a passage of one of these kinds.
pub fn Scene.has_fault(self, track: Size, frame: Size, kinds: [FaultKind]) -> Bool {
  @faults.any(fault => {
    fault.track == track
      and kinds.has(fault.kind)
      and fault.from <= frame * @timeline.frame_size() < fault.to
  })
}

pub fn Scene.is_dead(self, track: Size, frame: Size) -> Bool {
  @readings[track].get(frame) is some(reading) and reading.phase is :dead
}

pub fn frames_in(timeline: Timeline, ms: Int) -> Int {
  (ms * timeline.sample_rate).ceil_div(1000 * timeline.frame_size())
}

type Crossover { a1: F32, a2: F32, a3: F32, band_state: F32 = 0.0, low_state: F32 = 0.0 }

const damping: F32 = 1.4142135

fn Crossover.new(hertz: F64, sample_rate: Int) -> Crossover {
  g = (pi * hertz / F64(sample_rate)).tan()
  a1 = 1.0 / (1.0 + g * (g + F64(damping)))
  Crossover { a1: F32(a1), a2: F32(g * a1), a3: F32(g * g * a1) }
}

fn Crossover.split(edit self, sample: F32) -> (F32, F32, F32) {
  drive = sample - @low_state
  band = @a2.mul_add(drive, @a1 * @band_state)
  low = @a3.mul_add(drive, @a2.mul_add(@band_state, @low_state))
  @band_state = band.mul_add(2.0, -@band_state)
  @low_state = low.mul_add(2.0, -@low_state)
  (low, damping * band, sample - damping * band - low)
}

fn Crossover.flush(edit self) {
  if @band_state.abs() < 1e-12 { @band_state = 0.0 }
  if @low_state.abs() < 1e-12 { @low_state = 0.0 }
}

pub data Measures {
  thump: F32 = 0.0,
  voice: F32 = 0.0,
  scratch: F32 = 0.0,
  lowest: F32 = F32.infinity(),
  highest: F32 = -F32.infinity(),
  first: F32 = 0.0,
  sum: F32 = 0.0,
  squares: F32 = 0.0,
  clipped: Int = 0,
  damaged: Int = 0,
  is_thick: Bool = false,  // A damaged sample here is at least the tenth of the last 64.
  size: Int = 0,
}

// Returns the measures of each frame of a track.
pub fn measure(track: [F32], timeline: Timeline) -> List<Measures> {
  var lower = Crossover(70.0, timeline.sample_rate), upper = Crossover(2000.0, timeline.sample_rate)
  var previous = F32(0), frames = List<Measures>()
  for frame in track.chunks(timeline.frame_size()) {
    var sums = Measures { size: frame.size }
    for i, raw in frame {
      is_sound = raw.abs() <= 1000.0
      sample: F32 = if is_sound { raw } else { 0.0 }
      (_, thump, rest) = lower.split(sample)
      (voice, _, scratch) = upper.split(rest)
      sums.thump = thump.mul_add(thump, sums.thump)
      sums.voice = voice.mul_add(voice, sums.voice)
      sums.scratch = scratch.mul_add(scratch, sums.scratch)
      (sums.lowest, sums.highest) = (min(sums.lowest, sample), max(sums.highest, sample))
      if i == 0 { sums.first = sample }
      sums.sum += sample - sums.first
      sums.squares = (sample - sums.first).mul_add(sample - sums.first, sums.squares)
      if sample == previous and sample.abs() >= 0.99 { sums.clipped += 1 }
      previous = sample
      if is_sound { continue }

      at = frames.size * timeline.frame_size() + i
      sums.damaged += 1
      if track[max(at - 63, 0)..=at].count(x => not (x.abs() <= 1000.0)) >= 10 {
        sums.is_thick = true
      }
    }

    lower.flush()
    upper.flush()
    frames.push(sums)
    if frames.last_items(2).any(each => each.is_thick) {
      lower = Crossover(70.0, timeline.sample_rate)
      upper = Crossover(2000.0, timeline.sample_rate)
    }
  }

  frames
}

// Says whether both halves of these frames are under a level in dB, and 1 dB under it on average,
// leaving out their mean.
fn stays_under(frames: [Measures], level: F64) -> Bool {
  origin = frames[0].first
  total = frames.sum(frame => frame.sum + F32(frame.size) * (frame.first - origin))
  mean = total / F32(frames.sum(frame => frame.size))
  powers = [frames[..frames.size / 2], frames[frames.size / 2..]].map(half => {
    energy = half.sum(frame => {
      shift = frame.first - origin - mean
      frame.squares + shift * (2.0 * frame.sum + F32(frame.size) * shift)
    })

    energy / F32(half.sum(frame => frame.size))
  })

  least = F32(10.0.pow(level / 10.0))
  powers.all(power => power < least) and powers.sum() / 2.0 < 0.8 * least
}

// Says of each frame whether it's in 0.1 s that stays under the level, less a frame at each end.
fn find_silence(frames: [Measures], timeline: Timeline, silence: Silence) -> List<Bool> {
  var is_silent = List.filled(frames.size, false)
  :under(level) = silence else return is_silent
  count = timeline.sample_rate / (10 * timeline.frame_size()) - 1
  for end in count..=frames.size {
    if stays_under(frames[end - count..end], level) { is_silent[end - count..end].fill(true) }
  }

  is_silent
}

type Band { power: F32 = 1e-12, noise: F32 = 1e-5 }

fn Band.update(edit self, power: F32, is_alive: Bool, frame_ms: F32) {
  @power += (1.0 - (-frame_ms / 15.0).exp()) * (power + 1e-12 - @power)
  if not is_alive { return }
  @noise = if @power < @noise {
    @noise + (1.0 - (-frame_ms / 60.0).exp()) * (@power - @noise)
  } else {
    min(@noise * F32(10).pow(0.8 * frame_ms / 1000.0), @power)
  }
}

fn Band.stands_out(self) -> Bool { @power > 8.0 * @noise }

pub fn decibels(power: F32) -> i8 {
  octaves = F32(power.bits()) / F32(1 << 23) - 127.0
  i8((3.0103 * octaves).round().to_int_clamped(-128, 127))
}

// Returns the RMS level of these frames in hundredths of a dB, leaving out their mean.
fn fine_level(frames: [Measures]) -> i16 {
  (origin, size) = (frames[0].first, F32(frames.sum(frame => frame.size)))
  total = frames.sum(frame => frame.sum + F32(frame.size) * (frame.first - origin))
  energy = frames.sum(frame => {
    shift = frame.first - origin
    frame.squares + shift * (2.0 * frame.sum + F32(frame.size) * shift)
  })

  power = max(energy / size - (total / size).powi(2), 1e-12)
  i16((1000.0 * power.log10()).round().to_int() else panic("a level is finite"))
}

fn read(frames: [Measures], timeline: Timeline, silence: Silence) -> List<Reading> {
  is_silent = find_silence(frames, timeline, silence)
  step = 1000.0 * F32(timeline.frame_size()) / F32(timeline.sample_rate)
  var thump = Band {}, voice = Band {}, scratch = Band {}, average: F32 = 1e-12
  var phase = Phase.quiet, vowel_ms = F32(0), since_vowel_ms = F32(2000), since_friction_ms = F32(0)
  var has_signal = true
  List.filled_by(frames.size, i => {
    frame = frames[i]
    margin: F32 = if frame.size < 32 and has_signal { 7e-5 } else { 0.0 }
    has_signal = frame.highest - frame.lowest + margin >= 7e-5 and not is_silent[i]
    is_corrupt = frames[max(i - 1, 0)..min(i + 2, frames.size)].any(each => each.is_thick)
    (is_alive, heard) =
      (has_signal and not is_corrupt, if is_corrupt { Measures {} } else { frame })
    thump.update(heard.thump / F32(frame.size), is_alive, step)
    voice.update(heard.voice / F32(frame.size), is_alive, step)
    scratch.update(heard.scratch / F32(frame.size), is_alive, step)

    is_friction = (scratch.stands_out() and 3.0 * scratch.power > voice.power)
      or (thump.stands_out() and thump.power > voice.power)
    is_mid_line = since_vowel_ms < 2000.0 and voice.power + scratch.power > average
    is_loud = voice.power > (if is_mid_line { 4.0 } else { 8.0 }) * voice.noise
    is_swell = 2.0 * (scratch.power - scratch.noise) > voice.power
    is_vowel = is_alive and is_loud and not is_friction and not is_swell
    vowel_ms = if is_vowel { vowel_ms + step } else { 0.0 }
    since_vowel_ms = if is_vowel { 0.0 } else { since_vowel_ms + step }
    since_friction_ms = if is_friction { 0.0 } else { since_friction_ms + step }
    phase = match phase {
      _ if not is_alive => :dead
      :speech | :trailing if is_vowel => :speech
      :speech | :trailing if since_vowel_ms < 120.0 => :trailing
      :rustle if is_vowel => if vowel_ms >= 50.0 { :speech } else { :rustle }
      :rustle if since_friction_ms < 100.0 => :rustle
      _ if is_vowel => if vowel_ms >= 30.0 { :speech } else { :onset }
      else => if is_friction { :rustle } else { :quiet }
    }

    power = voice.power + scratch.power
    average += (1.0 - (-step / 100.0).exp()) * (power - average)
    symptom: FaultKind? = match phase {
      _ if frame.damaged > 0 => :damaged
      _ if not has_signal => :silent
      _ if frame.clipped >= 3 => :clipping
      else => none
    }

    (level, noise) = (decibels(voice.power), decibels(voice.noise + scratch.noise))
    is_steady = 0.5 * average < power < 2.0 * average and power > 1e-4
    spell_level: i16 = if i % 8 == 7 { fine_level(frames[i - 7..=i]) } else { 0 }
    Reading { phase, loudness: decibels(power), level, noise, symptom, is_steady, spell_level }
  })
}

fn Reading.is_hiss(self) -> Bool { Int(@loudness) - @level >= 2 }

// Says whether none of the 800 ms that end with this frame has speech.
fn is_speechless(readings: [Reading], i: Size, timeline: Timeline) -> Bool {
  first = i + 1 - frames_in(timeline, 800)
  first >= 0 and readings[first..=i].all(reading => reading.phase is not :speech)
}

// A rustle goes on while it keeps the noise estimate 12 dB over the lowest that it has been since
// it was the room's, or over -40 dB if it was heard as a rustle. It starts with a hiss or a rustle
// that's clear of speech.
fn find_hidden_rustle(edit readings: [Reading], timeline: Timeline) {
  var limit = 128, last_rustle = -1, was_hiding = false
  for i in 0..readings.size {
    reading = copy readings[i]
    (noise, is_rustle) = (Int(reading.noise), reading.phase is :rustle)
    is_clear = is_speechless(readings, i, timeline)
    if is_rustle or was_hiding { last_rustle = i }
    if is_clear and i - last_rustle >= frames_in(timeline, 800) and noise <= limit { limit = 128 }
    limit = min(limit, if is_rustle { min(noise + 12, -40) } else { noise + 12 })

    starts = is_clear and (is_rustle or (reading.is_hiss() and reading.loudness >= noise))
    was_hiding = noise > limit and (was_hiding or starts)
    (readings[i].is_raised, readings[i].hides_rustle) = (noise > limit, was_hiding)
  }
}

// What passed for quiet under a raised estimate may be a long rustle, or else a vowel of a line.
fn mark_hidden_sounds(edit readings: [Reading], timeline: Timeline) {
  for i in 0..readings.size {
    reading = copy readings[i]
    if not reading.is_raised or reading.phase is not :quiet { continue }
    if is_speechless(readings, i, timeline) {
      if reading.hides_rustle { readings[i].phase = :rustle }
    } else if not reading.is_hiss() and reading.loudness >= reading.noise {
      readings[i].phase = :onset
    }
  }
}

// What trails speech is a rustle if it's 3 dB over every vowel, less 1 dB for each 12 frames since.
fn find_masked_rustle(edit readings: [Reading]) {
  var vowels = List<(Size, Int)>()
  for i, edit reading in readings {
    loudness = Int(reading.loudness)
    if reading.phase is :speech { vowels.push((i, loudness)) }
    if reading.phase is not :trailing { continue }
    if vowels.all(((at, level)) => 12 * (loudness - level - 3) + (i - at) > 0) {
      (reading.hides_rustle, reading.masks_rustle) = (true, true)
    }
  }
}

fn mark_consonants(edit readings: [Reading], timeline: Timeline) {
  var frames_left = 0
  for i in reverse 0..readings.size {
    phase = readings[i].phase
    if phase is :rustle and frames_left > 0 { readings[i].phase = :onset }
    frames_left = if phase is :speech { frames_in(timeline, 180) } else { max(frames_left - 1, 0) }
  }
}

// In a track's first 3 s alive, a voice has to be over 8 dB louder than its softest moment, if
// that's over -50 dB and no more than -35.
fn discount_first_noise(edit readings: [Reading], timeline: Timeline) {
  margin = frames_in(timeline, 50)
  var alive = List<Size>(), end = readings.size
  for i in margin..readings.size {
    near = readings[i - margin..min(i + margin + 1, readings.size)]
    if near.all(reading => reading.phase is not :dead) { alive.push(i) }
  }

  if alive.size >= frames_in(timeline, 3000) { end = alive[frames_in(timeline, 3000) - 1] + 1 }
  floor = alive.filter(i => i < end).map(i => Int(readings[i].level)).min() else return
  if floor <= -50 or floor > -35 { return }
  for edit reading in readings[..end] {
    if reading.phase is :onset | :speech | :trailing and reading.level <= floor + 8 {
      reading.phase = :quiet
    }
  }
}

fn find_faults(readings: [Reading], track: Size, timeline: Timeline) -> List<Fault> {
  size = timeline.frame_size()
  var found = List<Fault>(), end: Size = 0
  for run in readings.chunks_by(reading => reading.symptom) {
    first = end
    end += run.size
    kind = run[0].symptom else continue

    (from, to) = (first * size, min(end * size, timeline.length))
    longest_gap = frames_in(timeline, 500) * size
    if found.find_last_where(fault => fault.kind == kind) is some(last)
        and from - found[last].to <= longest_gap {
      found[last].to = to
    } else {
      found.push(Fault { track, kind, from, to })
    }
  }

  found
}

// A run of steady frames. `sound` is the position of the first stretch of the same sound.
data Stretch { first: Size, end: Size, loudness: F64, is_hiss: Bool, sound: Size }

fn find_stretches(
  readings: [Reading],
  timeline: Timeline,
  rise: F64,
  sag: F64,
  hiss_sag: F64,
) -> List<Stretch> {
  // Each frame's loudness, unless it's near the start of a dropout.
  var levels = readings.map(reading => F64(reading.loudness))
  for i, reading in readings {
    if reading.phase is :dead and (i == 0 or readings[i - 1].phase is not :dead) {
      levels[max(i - 1, 0)..min(i - 1 + frames_in(timeline, 500), levels.size)].fill(1000.0)
    }
  }

  var stretches = List<Stretch>(), end: Size = 0
  for run in readings.chunks_by(reading => reading.is_steady) {
    first = end
    end += run.size
    if not run[0].is_steady or run.size < frames_in(timeline, 400) { continue }

    loudness = run.sum(reading => F64(reading.loudness)) / F64(run.size)
    is_hiss = run.sum(reading => Int(reading.loudness) - Int(reading.level)) >= 2 * run.size
    var sound = stretches.size
    for i, earlier in reverse stretches {
      allowed = if earlier.is_hiss { hiss_sag } else { sag }
      is_going = earlier.sound == i
        and stretches[i..].all(later => later.sound >= i)
        and levels[earlier.first..first].all(level => earlier.loudness <= level + allowed)
      if is_going and loudness <= earlier.loudness + rise { sound = i }
    }

    stretches.push(Stretch { first, end, loudness, is_hiss, sound })
  }

  stretches
}

// Marks a track's hums as rustle, and returns their passages.
fn discount_hums(edit readings: [Reading], track: Size, timeline: Timeline) -> List<Fault> {
  (settling, edge) = (frames_in(timeline, 200), frames_in(timeline, 400))
  strictly = find_stretches(readings, timeline, 1.0, 2.0, 3.0)
  stretches = find_stretches(readings, timeline, 2.0, 9.0, 9.0)
  var hum_sounds = Set<Size>()
  for i, stretch in strictly {
    same = strictly.filter(other => other.sound == stretch.sound)
    if same.sum(other => other.end - other.first) >= frames_in(timeline, 3000) {
      hum_sounds.add(stretches[i].sound)
    }
  }

  hums = stretches.filter(stretch => hum_sounds.has(stretch.sound))
  var passages = List<(Size, Size)>()
  for i, hum in hums {
    (first, end) = (hum.first, hum.end)
    next = hums[i + 1..].first_where(other => other.sound == hum.sound)?.first
    before = lowest_level(readings[first..first + edge]) + 6
    after = lowest_level(readings[end - edge..end]) + 6
    mark_as_rustle(edit readings[max(first - settling, 0)..first], before)
    mark_as_rustle(edit readings[first..end], 127)
    mark_as_rustle(edit readings[end..next else min(end + settling, readings.size)], after)

    if passages.is_empty() or first - passages[passages.size - 1].1 > frames_in(timeline, 5000) {
      passages.push((first, end))
    }

    passages[passages.size - 1].1 = max(passages[passages.size - 1].1, next else end)
  }

  for stretch in stretches {
    if passages.any(passage => passage.0 <= stretch.first < passage.1)
        and hums.last_where(hum => hum.end <= stretch.first) is some(hum) {
      ceiling = lowest_level(readings[hum.end - edge..hum.end]) + 6
      mark_as_rustle(edit readings[stretch.first..stretch.end], ceiling)
    }
  }

  size = timeline.frame_size()
  passages.map(((first, end)) => {
    Fault { track, kind: :noisy, from: first * size, to: min(end * size, timeline.length) }
  })
}

fn lowest_level(readings: [Reading]) -> Int {
  readings.map(reading => Int(reading.level)).min() else panic("there are readings")
}

fn mark_as_rustle(edit readings: [Reading], ceiling: Int) {
  for edit reading in readings {
    if reading.phase is not :dead and reading.level <= ceiling { reading.phase = :rustle }
  }
}

// Goes back over each track's readings, once they've all been made.
pub fn finish(take readings: List<List<Reading>>, timeline: Timeline) -> Scene {
  var faults = List<Fault>()
  for track in 0..readings.size {
    find_hidden_rustle(edit readings[track], timeline)
    find_masked_rustle(edit readings[track])
    mark_consonants(edit readings[track], timeline)
    mark_hidden_sounds(edit readings[track], timeline)
    discount_first_noise(edit readings[track], timeline)
    faults.append(find_faults(readings[track], track, timeline))
    faults.append(discount_hums(edit readings[track], track, timeline))
  }

  Scene { timeline, readings, faults: faults.sorted_by(fault => fault.from) }
}

pub fn listen(tracks: [List<F32>], timeline: Timeline, silence: Silence = :under(-85.0)) -> Scene {
  finish(tracks.map(track => read(measure(track, timeline), timeline, silence)), timeline)
}
