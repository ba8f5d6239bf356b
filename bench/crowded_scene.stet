// Times an evening's work on an hour of 40 microphones at 48 kHz. The scene is heard in blocks of
// 4,800 samples, planned six times as the edits grow, and rendered. The checksum covers all that
// comes out, so that two builds can be compared.
//
// The hour is made of two takes, which are too large for any cache. They need about 545 MB. The
// first argument sets the number of minutes. The second sets another size of block, which has to
// divide six seconds evenly, and leaves the checksum as it is. The third sets the microphones up
// to that many dB too hot or too low, so that their noise has to be evened. The fourth is a
// depth.

import automix { Curves, Depth, Edits, Listener, Mute, Override, Point }
import random
import ../demo/studio { Cue, Studio }

const track_count = 40
const sample_rate = 48_000
const usual_block_size = 4800

type Block = List<List<F32>>

// One to four actors speak at a time, with pauses between, and someone rustles twice a second.
fn script(edit rng: random.Rng, seconds: F64) -> List<Cue> {
  var cues = List<Cue>(), start = 0.3
  while start < seconds - 2.0 {
    end = min(start + 1.0 + 2.0 * rng.float(), seconds - 0.5)
    for _ in 0..=rng.below(4) {
      (from, decibels) = (start + 0.5 * rng.float(), 6.0 * rng.float() - 3.0)
      cues.push(Cue { track: rng.below(track_count), action: :speak, from, to: end, decibels })
    }

    start = end + 0.3 + 1.2 * rng.float()
  }

  for _ in 0..(2.0 * seconds).to_int_clamped() {
    from = (seconds - 1.0) * rng.float()
    to = from + 0.2 + 0.7 * rng.float()
    cues.push(Cue { track: rng.below(track_count), action: :rustle, from, to })
  }

  cues
}

// Records six seconds. A troubled take also has a hum, a clipped shout and a dropout.
fn record(seed: Int, is_troubled: Bool, block_size: Size, mismatch: F64) -> List<Block> {
  stage = Studio { track_count, seconds: 6.0, sample_rate, seed }
  var rng = random.new(seed), cues = script(edit rng, stage.seconds)
  if is_troubled {
    cues.push(Cue { track: 7, action: :hum, from: 0.2, to: 4.5, decibels: 6.0 })
    cues.push(Cue { track: 21, action: :speak, from: 4.8, to: 5.6, decibels: 26.0 })
  }

  var tracks = stage.record(cues)
  for track, edit samples in tracks {
    factor = F32(10.0.pow(mismatch * F64(track * 3 % 7 - 3) / 60.0))
    for edit sample in samples { sample *= factor }
  }

  if is_troubled {
    for edit sample in tracks[21] { sample = sample.clamp(-1.0, 1.0) }
    tracks[33][stage.sample_at(1.0)..stage.sample_at(2.5)].fill(0.0)
  }

  List.filled_by(tracks[0].size / block_size, i => {
    tracks.map(track => copy track[i * block_size..(i + 1) * block_size])
  })
}

type Takes { minute: List<Block>, trouble: List<Block> }

// The same minute plays over and over, except that every sixth one starts with the troubled take.
fn Takes.block(self, i: Size) -> [List<F32>] {
  offset = i % (6 * @minute.size)
  if offset < @trouble.size { @trouble[offset] } else { @minute[i % @minute.size] }
}

// Adds 20 mutes and 40 overrides, of which half are drawn fades. The overrides never overlap.
fn add_edits(edit edits: Edits, edit rng: random.Rng, length: Size) {
  for _ in 0..20 {
    from = rng.below(length)
    to = from + sample_rate * (1 + rng.below(30))
    edits.mutes.push(Mute { track: rng.below(track_count), from, to })
  }

  for i in 0..40 {
    (track, gain) = (rng.below(track_count), automix.Gain(256 + rng.below(768)))
    from = length / 200 * (edits.overrides.size * 77 % 200)
    step = min(sample_rate / 4 + rng.below(2 * sample_rate), length / 800)
    points = [
      Point { at: from, gain: if i % 2 == 0 { gain } else { 0 } },
      Point { at: from + step, gain },
      Point { at: from + 2 * step, gain },
      Point { at: from + 3 * step, gain: if i % 2 == 0 { gain } else { 0 } },
    ]

    edits.overrides.push(Override { track, points })
  }
}

// The mix is summed in runs of the usual block size. The current run has `run_size` samples so far.
type Checksum { value: u64 = 0, run_sum: u32 = 0, run_size: Size = 0 }

fn Checksum.add(edit self, n: Int) { @value = (@value +% u64.wrap(n)) *% 0x100_0000_01b3 }

simd fn sum_of_bits(samples: [F32]) -> u32 {
  var sum: u32 = 0
  for sample in samples { sum = sum +% sample.bits() }
  sum
}

fn Checksum.add_samples(edit self, samples: [F32]) {
  var at: Size = 0
  while at < samples.size {
    end = min(at + usual_block_size - @run_size, samples.size)
    @run_sum = @run_sum +% sum_of_bits(samples[at..end])
    @run_size += end - at
    if @run_size == usual_block_size {
      @add(@run_sum)
      (@run_sum, @run_size) = (0, 0)
    }

    at = end
  }
}

fn Checksum.add_curves(edit self, curves: Curves) {
  for track in 0..track_count {
    for point in curves.points(track) { @add(point.at * 16_384 + point.gain) }
  }
}

fn main() {
  minutes = Env.args().first()?.to_int() else 60
  block_size = Env.args().get(1)?.to_int() else usual_block_size
  mismatch = Env.args().get(2)?.to_float() else 0.0
  depth = Env.args().get(3).map(text => Depth(text.to_float() else panic("a depth is a number")))
  if block_size <= 0 or 6 * sample_rate % block_size != 0 {
    panic("the block size has to divide six seconds evenly")
  }

  var takes = Takes { minute: [], trouble: record(10, true, block_size, mismatch) }
  for seed in 0..10 {
    takes.minute.append(record(seed, false, block_size, mismatch))
  }

  if minutes <= 0 { return }

  block_count = minutes * takes.minute.size
  var checksum = Checksum {}

  started = Clock.monotonic()
  var listener = Listener(track_count, sample_rate)
  for i in 0..block_count { listener.push(takes.block(i)) }
  scene = listener.finish()

  listened = Clock.monotonic()
  var edits = Edits {}, rng = random.new(1), curves = automix.plan(scene, depth: depth)
  for _ in 0..5 {
    checksum.add(curves.gains_at(rng.below(scene.timeline.length)).find_max_by(gain => gain) else 0)
    add_edits(edit edits, edit rng, scene.timeline.length)
    curves = automix.plan(scene, edits, depth: depth)
  }

  planned = Clock.monotonic()
  for i in 0..block_count {
    checksum.add_samples(automix.render(curves, takes.block(i), i * block_size))
  }

  rendered = Clock.monotonic()
  checksum.add_curves(curves)
  for fault in scene.faults {
    for n in [fault.track, Int(fault.kind), fault.from, fault.to] { checksum.add(n) }
  }

  read = Clock.monotonic()
  Console.print("{scene.faults.size} faults, checksum {checksum.value}")
  Log.line("listen {(listened - started).ms()} ms, six plans {(planned - listened).ms()} ms")
  Log.line("render {(rendered - planned).ms()} ms, read out {(read - rendered).ms()} ms")
  Log.line("total {(read - started).ms()} ms")
}
