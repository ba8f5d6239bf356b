// Measures sixteen tracks at once. A recursive filter can't be vectorized along time, since each
// output needs the one before, so each track gets a SIMD lane instead. Lanes never affect each
// other.

import masks
import math { pi }
import ./blocks
import ./damage { DamageFinder }
import ./timeline { SampleRate }
import ./transposing { Quad, Row, across_quarters, lanes, within_quarters }

const thump_hertz = 70.0
const scratch_hertz = 2000.0

// A sample this close to full scale that repeats the one before has been cut off.
const clip_level: F32 = 0.99

// What each lane has carried since the last frame ended. The three bands are sums of squares.
//
// `sum` and `squares` are of each sample's distance from the `first`. An F32 that summed the
// samples themselves would lose a faint hiss in a constant offset.
pub data Measures {
  thump: Row = [0.0; lanes],    // Around 70 Hz, where a knock on the microphone is.
  voice: Row = [0.0; lanes],    // From there to 2 kHz, where most of a vowel is.
  scratch: Row = [0.0; lanes],  // Above that, where most of a rustle is.
  lowest: Row = [F32.infinity(); lanes],
  highest: Row = [-F32.infinity(); lanes],
  first: Row = [0.0; lanes],
  sum: Row = [0.0; lanes],
  squares: Row = [0.0; lanes],
  clipped: Row = [0.0; lanes],  // This and `damaged` count samples.
  damaged: Row = [0.0; lanes],
  size: Size = 0,
}

// A two-pole Butterworth state-variable filter, integrated by the trapezoidal rule. It gives a low,
// a middle and a high band at once, and unlike a biquad it stays accurate in F32 at a low cutoff.
type Crossover {
  a1: F32,
  a2: F32,
  a3: F32,
  band_state: Row = [0.0; lanes],
  low_state: Row = [0.0; lanes],
}

const damping: F32 = 1.4142135

fn Crossover.new(hertz: F64, sample_rate: SampleRate) -> Crossover {
  g = (pi * hertz / F64(sample_rate)).tan()
  a1 = 1.0 / (1.0 + g * (g + F64(damping)))
  Crossover { a1: F32(a1), a2: F32(g * a1), a3: F32(g * g * a1) }
}

// Takes one lane's next sample, and returns its low, middle and high bands.
inline fn Crossover.split(edit self, lane: Int, sample: F32) -> (F32, F32, F32) {
  require 0 <= lane < lanes

  (band_state, low_state) = (@band_state[lane], @low_state[lane])
  drive = sample - low_state
  band = @a2.mul_add(drive, @a1 * band_state)
  low = @a3.mul_add(drive, @a2.mul_add(band_state, low_state))
  @band_state[lane] = band.mul_add(2.0, -band_state)
  @low_state[lane] = low.mul_add(2.0, -low_state)
  middle = damping * band
  (low, middle, sample - middle - low)
}

// On a dead track the state would decay into subnormal numbers, which are many times slower. After
// thick damage, it would ring on far over full scale.
inline fn Crossover.flush(edit self, is_near_thick: [Bool; lanes]) {
  for lane in 0..lanes {
    least: F32 = if is_near_thick[lane] { F32.infinity() } else { 1e-12 }
    @band_state[lane] = if @band_state[lane].abs() < least { 0.0 } else { @band_state[lane] }
    @low_state[lane] = if @low_state[lane].abs() < least { 0.0 } else { @low_state[lane] }
  }
}

pub type Bank {
  lower: Crossover,
  upper: Crossover,
  previous: Row = [0.0; lanes],  // The last sample, if it's loud enough to be clipped.
  pub readonly damage: DamageFinder = DamageFinder(),
  measures: Measures = Measures {},
}

pub fn Bank.new(sample_rate: SampleRate) -> Bank {
  Bank { lower: Crossover(thump_hertz, sample_rate), upper: Crossover(scratch_hertz, sample_rate) }
}

// Runs samples `from..to` of each track through its lane. Spare lanes repeat the last track.
pub inline fn Bank.feed(edit self, tracks: [List<F32>], from: Size, to: Size) {
  require 0 < tracks.size <= lanes, from <= to

  if from == to { return }
  if from == 0 { prefetch_start(tracks) }

  // Damage and clipping are rare, so the filters don't look for them, but show where to look.
  if @try_to_run(tracks, from, to) {
    for lane in 0..lanes { @damage.skip(lane, to - from) }
  } else {
    for lane, track in tracks {
      @measures.damaged[lane] += F32(@damage.read(lane, track[from..to]))
    }

    cleaned = tracks.map(track => track[from..to].map(blocks.cleaned))
    if not @try_to_run(cleaned, 0, to - from) { panic("cleaned samples are sound") }
  }

  previous = replace(edit @previous, [0.0; lanes])
  loud = masks.bitmask_x16(lane => @measures.reaches(lane, clip_level))
  if loud == 0 { return }

  for lane, track in tracks {
    if (loud >> lane) & 1 == 1 {
      @measures.clipped[lane] += F32(count_clipped(previous[lane], track[from..to]))
      @previous[lane] = track[to - 1]
    }
  }
}

inline fn Measures.reaches(self, lane: Int, level: F32) -> Bool {
  (@lowest[lane] <= -level) | (@highest[lane] >= level)
}

inline fn count_clipped(previous: F32, samples: [F32]) -> Int {
  var count = Int(is_clipped(previous, samples[0]))
  for i in 1..samples.size { count += Int(is_clipped(samples[i - 1], samples[i])) }
  count
}

inline fn is_clipped(previous: F32, sample: F32) -> Bool {
  (sample == previous) & (sample.abs() >= clip_level) & blocks.is_sound(sample)
}

// Filters and measures the samples. If any is damaged, it changes nothing and returns false.
//
// Each sample has to wait about twelve cycles for the filter state of the one before, and that sets
// the speed. So all the other work is fitted into the wait. Each step takes four samples through
// the lower crossover, takes the four before them through the upper one, and loads a quarter of the
// next square.
simd fn Bank.try_to_run(edit self, tracks: [List<F32>], from: Size, to: Size) -> Bool {
  require 0 < tracks.size <= lanes, from < to

  var lower = copy @lower, upper = copy @upper, sums = copy @measures
  if sums.size == 0 { sums.first = row_at(tracks, from) }
  squares = (to - from) / lanes
  if squares > 0 {
    last_square = from + (squares - 1) * lanes
    var loaded = [[[F32(0); lanes]; 4]; 8], rests = [[F32(0); lanes]; 4]
    for step in 0..4 { load(edit loaded, step, tracks, from) }
    load(edit loaded, 4, tracks, min(from + lanes, last_square))
    first = within_quarters(loaded[0])
    for i in 0..4 { rests[i] = sums.add_lower(edit lower, first[i]) }

    for step in 1..4 * squares {
      load(edit loaded, step + 4, tracks, min(from + ((step >> 2) + 1) * lanes, last_square))
      prefetch(tracks, from / 4 + step)
      rows = within_quarters(loaded[step & 7])
      for i in 0..4 {
        rest = sums.add_lower(edit lower, rows[i])
        sums.add_upper(edit upper, rests[i])
        rests[i] = rest
      }
    }

    for i in 0..4 { sums.add_upper(edit upper, rests[i]) }
  }

  for at in from + squares * lanes..to {
    rest = sums.add_lower(edit lower, row_at(tracks, at))
    sums.add_upper(edit upper, rest)
  }

  if masks.bitmask_x16(lane => sums.shows_damage(lane)) != 0 { return false }
  sums.size += to - from
  (@lower, @upper, @measures) = (lower, upper, sums)
  true
}

inline fn row_at(tracks: [List<F32>], at: Size) -> Row {
  var row = [F32(0); lanes]
  for lane in 0..lanes { row[lane] = tracks[min(lane, tracks.size - 1)][at] }
  row
}

// A NaN is neither the lowest nor the highest sample, but it spoils the sums.
inline fn Measures.shows_damage(self, lane: Int) -> Bool {
  is_in_range = blocks.is_sound(@lowest[lane]) & blocks.is_sound(@highest[lane])
  (not is_in_range) | @thump[lane].is_nan()
}

// Loads sixteen samples of four tracks. `loaded` has two halves that take turns, and after four
// steps each Quad in one half has four samples of all the lanes.
inline fn load(edit loaded: [Quad; 8], step: Size, tracks: [List<F32>], at: Size) {
  var rows = [[F32(0); lanes]; 4]
  for i in 0..4 {
    samples = tracks[min(4 * i + (step & 3), tracks.size - 1)][at..at + lanes]
    for k in 0..lanes { rows[i][k] = samples[k] }
  }

  quarters = across_quarters(rows)
  for i in 0..4 { loaded[(step & 4) + i][step & 3] = quarters[i] }
}

// Sixteen streams are more than the processor follows well by itself, so samples are asked for this
// far ahead of their use.
const lookahead = 128

// The tracks take turns, since a run of each is quicker to fetch than a little of them all.
inline fn prefetch(tracks: [List<F32>], step: Size) {
  track = tracks[min(step & 15, tracks.size - 1)]
  start = min((step >> 4) * 64 + lookahead, track.size - 64)
  for i in 0..4 { track.prefetch(start + lanes * i) }
}

inline fn prefetch_start(tracks: [List<F32>]) {
  for at in 0..min(lookahead, tracks[0].size) by lanes {
    for track in tracks { track.prefetch(at) }
  }
}

// Measures one sample of each lane, and returns what's above the thump band.
inline fn Measures.add_lower(edit self, edit lower: Crossover, row: Row) -> Row {
  var rests = [F32(0); lanes]
  for lane in 0..lanes {
    sample = row[lane]
    (_, thump, rest) = lower.split(lane, sample)
    rests[lane] = rest
    @thump[lane] = thump.mul_add(thump, @thump[lane])
    @lowest[lane] = if sample < @lowest[lane] { sample } else { @lowest[lane] }
    @highest[lane] = if sample > @highest[lane] { sample } else { @highest[lane] }
    distance = sample - @first[lane]
    @sum[lane] += distance
    @squares[lane] = distance.mul_add(distance, @squares[lane])
  }

  rests
}

inline fn Measures.add_upper(edit self, edit upper: Crossover, rests: Row) {
  for lane in 0..lanes {
    (voice, _, scratch) = upper.split(lane, rests[lane])
    @voice[lane] = voice.mul_add(voice, @voice[lane])
    @scratch[lane] = scratch.mul_add(scratch, @scratch[lane])
  }
}

// Returns what's been measured since the last call, and starts again.
pub inline fn Bank.end_frame(edit self) -> Measures {
  @damage.end_frame()
  is_near_thick = @damage.near_thick(0)
  @lower.flush(is_near_thick)
  @upper.flush(is_near_thick)
  replace(edit @measures, Measures {})
}
