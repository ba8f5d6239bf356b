// Applies gain curves to the tracks, and adds them up.

import masks
import ./blocks { BlockError }
import ./curves { Curves, factor_of }
import ./sharing { Gain }
import ./timeline { FrameSize }

// Returns the mix of a block that starts at sample `start` of the scene. It keeps no state, so
// blocks can have any size and come in any order.
pub fn render(curves: Curves, block: [List<F32>], start: Size = 0) -> List<F32> fails BlockError {
  claim if succeeds {
    every track in block { result.size == track.size }
  }

  claim succeeds
    == (block.size == curves.track_count
      and start <= curves.timeline.length
      and block.all(
        track => track.size == block[0].size and start + track.size <= curves.timeline.length
      ))

  length = blocks.length_of(block, curves.track_count)
  if start + length > curves.timeline.length { fail :past_the_end }

  var mix = List.filled(length, F32(0))
  if length <= part_size {
    add_tracks(edit mix, curves, block, 0, start)
  } else {
    mix.parallel_chunks(
      part_size,
      (at, edit part) => add_tracks(edit part, curves, block, at, start),
    )
  }

  mix
}

// A shorter part takes less time to mix than to hand to another core.
const part_size = 8192

// The time goes in waiting for memory, so samples are asked for this far ahead of their use.
const lookahead = 512

// The number of samples in a line of the cache.
const line = 16

// Adds the tracks' samples from `at` on, in a block that starts at sample `start` of the scene.
simd fn add_tracks(edit mix: [F32], curves: Curves, block: [List<F32>], at: Size, start: Size) {
  size = curves.timeline.frame_size()
  (first_row, offset) = ((start + at) / size, (start + at) % size)
  rows = curves.rows[first_row..=first_row + (offset + mix.size).ceil_div(size)]

  // Most microphones are closed most of the time, and their samples aren't even read.
  open = open_tracks(rows, block.size)
  for track in open {
    for i in 0..min(mix.size, lookahead) by line { block[track].prefetch(at + i) }
    for i in lookahead..mix.size by 1024 { block[track].prefetch(at + i) }
  }

  // The next block usually follows this one.
  for next in first_row + rows.size..min(first_row + 2 * rows.size, curves.rows.size) {
    curves.rows[next].prefetch(0)
    curves.rows[next].prefetch(block.size - 1)
    curves.rows.prefetch(next + rows.size)
  }

  for frame in 0..rows.size - 1 {
    frame_start = frame * size - offset
    (first, end) = (max(frame_start, 0), min(frame_start + size, mix.size))
    for track in open {
      (from, to) = (rows[frame][track], rows[frame + 1][track])
      if from != 0 or to != 0 {
        samples = block[track][at + first..at + mix.size]
        add_faded(edit mix[first..end], samples, from, to, first - frame_start, size)
      }
    }
  }
}

// Lists the tracks that have a gain in any of these rows.
inline fn open_tracks(rows: [List<Gain>], track_count: Size) -> List<Size> {
  var open = List<Size>()
  for first in 0..track_count by 64 {
    var gains = [u16(0); 64]
    for row in rows {
      for i, gain in row[first..min(first + 64, track_count)] { gains[i] |= gain }
    }

    var rest = masks.bitmask_x64(i => gains[i] != 0)
    while rest != 0 {
      open.push(first + masks.first_set_bit(rest))
      rest = masks.clear_first_set_bit(rest)
    }
  }

  open
}

// Adds samples that start `offset` into a frame, across which the gain moves from `from` to `to`.
// Any samples beyond the mix's size are only fetched.
inline fn add_faded(
  edit mix: [F32],
  samples: [F32],
  from: Gain,
  to: Gain,
  offset: Size,
  size: FrameSize,
) {
  require samples.size >= mix.size, offset + mix.size <= size

  // Each gain is exact, so it's the same wherever in the frame a block begins.
  (first, slope) = (i32(from) * i32(size), i32(to) - i32(from))
  whole = mix.size / line * line
  for at in 0..whole by line {
    samples.prefetch(min(at + lookahead, samples.size - 1))
    edit sums = mix[at..at + line]
    for i, sample in samples[at..at + line] {
      sums[i] += blocks.cleaned(sample)
        * factor_of(first + slope * (i32(offset + at) + i32(i)), size)
    }
  }

  for i in whole..mix.size {
    mix[i] += blocks.cleaned(samples[i]) * factor_of(first + slope * i32(offset + i), size)
  }
}
