// Measures sixteen tracks at once. A recursive filter can't be vectorized along time, since each
// output needs the one before, so each track gets a SIMD lane instead. Lanes never affect each
// other.

import math { pi }
import ./blocks
import ./timeline { SampleRate }

pub const lanes = 16

// One number for each lane.
pub type Row = [F32; lanes]

const thump_hertz = 70.0
const scratch_hertz = 2000.0

// A sample this close to full scale that repeats the one before has been cut off.
const clip_level: F32 = 0.99

// What each lane has carried since the last frame ended. The three bands are sums of squares.
pub data Measures {
  thump: Row = [0.0; lanes],    // Around 70 Hz, where a knock on the microphone is.
  voice: Row = [0.0; lanes],    // From there to 2 kHz, where most of a vowel is.
  scratch: Row = [0.0; lanes],  // Above that, where most of a rustle is.
  lowest: Row = [F32.infinity(); lanes],
  highest: Row = [-F32.infinity(); lanes],
  clipped: Row = [0.0; lanes],  // This and `damaged` count samples.
  damaged: Row = [0.0; lanes],
  size: Size = 0,
}

// A two-pole Butterworth state-variable filter, integrated by the trapezoidal rule. It gives a low,
// a middle and a high band at once, and unlike a biquad it stays accurate in F32 at a low cutoff.
type Crossover {
  a1: F32,
  a2: F32,
  a3: F32,
  band_state: Row = [0.0; lanes],
  low_state: Row = [0.0; lanes],
}

const damping: F32 = 1.4142135

fn Crossover.new(hertz: F64, sample_rate: SampleRate) -> Crossover {
  g = (pi * hertz / F64(sample_rate)).tan()
  a1 = 1.0 / (1.0 + g * (g + F64(damping)))
  Crossover { a1: F32(a1), a2: F32(g * a1), a3: F32(g * g * a1) }
}

// Takes one lane's next sample, and returns its low, middle and high bands.
inline fn Crossover.split(edit self, lane: Int, sample: F32) -> (F32, F32, F32) {
  require 0 <= lane < lanes

  (band_state, low_state) = (@band_state[lane], @low_state[lane])
  drive = sample - low_state
  band = @a2.mul_add(drive, @a1 * band_state)
  low = @a3.mul_add(drive, @a2.mul_add(band_state, low_state))
  @band_state[lane] = band.mul_add(2.0, -band_state)
  @low_state[lane] = low.mul_add(2.0, -low_state)
  middle = damping * band
  (low, middle, sample - middle - low)
}

// On a dead track the state would decay into subnormal numbers, which are many times slower.
fn Crossover.flush(edit self) {
  for lane in 0..lanes {
    if @band_state[lane].abs() < 1e-12 { @band_state[lane] = 0.0 }
    if @low_state[lane].abs() < 1e-12 { @low_state[lane] = 0.0 }
  }
}

pub type Bank {
  lower: Crossover,
  upper: Crossover,
  previous: Row = [0.0; lanes],
  measures: Measures = Measures {},
}

pub fn Bank.new(sample_rate: SampleRate) -> Bank {
  Bank { lower: Crossover(thump_hertz, sample_rate), upper: Crossover(scratch_hertz, sample_rate) }
}

// Samples are moved into lanes this many at a time, which keeps them in the nearest cache.
const tile_size = 64

// Runs samples `from..to` of each track through its lane. Spare lanes hear silence.
pub simd fn Bank.feed(edit self, tracks: [List<F32>], from: Size, to: Size) {
  require tracks.size <= lanes, from <= to

  var tile = [[F32(0); lanes]; tile_size]
  for start in from..to by tile_size {
    size = min(tile_size, to - start)
    for lane, track in tracks {
      for i, sample in track[start..start + size] { tile[i][lane] = sample }
    }

    @run(tile[..size])
  }
}

inline fn Bank.run(edit self, rows: [Row]) {
  var lower = copy @lower, upper = copy @upper, previous = copy @previous, sums = copy @measures
  for row in rows {
    for lane in 0..lanes {
      sample = blocks.cleaned(row[lane])
      (_, thump, rest) = lower.split(lane, sample)
      (voice, _, scratch) = upper.split(lane, rest)
      sums.thump[lane] = thump.mul_add(thump, sums.thump[lane])
      sums.voice[lane] = voice.mul_add(voice, sums.voice[lane])
      sums.scratch[lane] = scratch.mul_add(scratch, sums.scratch[lane])

      sums.lowest[lane] = if sample < sums.lowest[lane] { sample } else { sums.lowest[lane] }
      sums.highest[lane] = if sample > sums.highest[lane] { sample } else { sums.highest[lane] }
      is_clipped = (sample == previous[lane]) & (sample.abs() >= clip_level)
      sums.clipped[lane] += if is_clipped { 1.0 } else { 0.0 }
      sums.damaged[lane] += if blocks.is_sound(row[lane]) { 0.0 } else { 1.0 }
      previous[lane] = sample
    }
  }

  sums.size += rows.size
  (@lower, @upper, @previous, @measures) = (lower, upper, previous, sums)
}

// Returns what's been measured since the last call, and starts again.
pub fn Bank.end_frame(edit self) -> Measures {
  @lower.flush()
  @upper.flush()
  replace(edit @measures, Measures {})
}
