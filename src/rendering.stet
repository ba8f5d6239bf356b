// Applies gain curves to the tracks, and adds them up.

part proofs/rendering

import masks
import ./blocks { BlockError }
import ./curves { Curves, factor_of }
import ./sharing { Gain, is_rising }
import ./timeline { FrameSize }

// Adds up item `i` of a block's first `count` tracks, each times its gain at `sample` of the scene.
pub spec fn mixed(curves: Curves, block: [List<F32>], i: Int, sample: Int, count: Int) -> F32 {
  opaque

  claim result.bits() != 0x8000_0000  // It's never -0, so adding 0 leaves it as it is.

  if not (0 < count <= block.size and 0 <= i < block[count - 1].size) { return 0.0 }
  track = count - 1
  mixed(curves, block, i, sample, track) + heard(block[track][i]) * curves.factor(track, sample)
}

// A damaged sample is heard as silence.
pub spec fn heard(sample: F32) -> F32 {
  if sample.abs() <= 1000.0 { sample } else { 0.0 }
}

// Says whether these samples are the mix of a block that starts at sample `start` of the scene.
pub spec fn is_mix_of(samples: [F32], curves: Curves, block: [List<F32>], start: Int) -> Bool {
  (if block.size == 0 { samples.size == 0 })
    and (every track in block { samples.size == track.size })
    and every i, sample in samples {
      identical(sample, mixed(curves, block, i, start + i, block.size))
    }
}

// Says whether a block has all of the scene's tracks, at one length, and ends by the scene's end.
pub spec fn fits(curves: Curves, block: [List<F32>], start: Int) -> Bool {
  block.size == curves.track_count
    and start <= curves.timeline.length
    and block.all(
      track => track.size == block[0].size and start + track.size <= curves.timeline.length
    )
}

// Returns the mix of a block that starts at sample `start` of the scene. It keeps no state, so
// blocks can have any size and come in any order.
pub fn render(curves: Curves, block: [List<F32>], start: Size = 0) -> List<F32> fails BlockError {
  claim if succeeds { is_mix_of(result, curves, block, start) }
  claim succeeds == fits(curves, block, start)

  length = blocks.length_of(block, curves.track_count)
  if start + length > curves.timeline.length { fail :past_the_end }

  var mix = List.filled(length, F32(0))
  if length <= part_size {
    add_tracks(edit mix, curves, block, 0, start)
  } else {
    mix.parallel_chunks(
      part_size,
      (at, edit part) => add_tracks(edit part, curves, block, at, start),
    )
  }

  mix
}

// A shorter part takes less time to mix than to hand to another core.
const part_size = 8192

// The time goes in waiting for memory, so samples are asked for this far ahead of their use.
const lookahead = 512

// The number of samples in a line of the cache.
const line = 16

// Adds the tracks' samples from `at` on, in a block that starts at sample `start` of the scene.
simd fn add_tracks(edit mix: [F32], curves: Curves, block: [List<F32>], at: Size, start: Size) {
  proved require lies_in(curves, block, at + mix.size, start)
  proved require is_mixed_up_to(mix, 0, curves, block, at, start)

  claim is_mixed_up_to(mix, mix.size, curves, block, at, start)

  size = curves.timeline.frame_size()
  (first_row, offset) = ((start + at) / size, (start + at) % size)
  rows = curves.rows[first_row..=first_row + (offset + mix.size).ceil_div(size)]

  // Most microphones are closed most of the time, and their samples aren't even read.
  open = open_tracks(rows, block.size)
  for track in open {
    for i in 0..min(mix.size, lookahead) by line { block[track].prefetch(at + i) }
    for i in lookahead..mix.size by 1024 { block[track].prefetch(at + i) }
  }

  // The next block usually follows this one.
  for next in first_row + rows.size..min(first_row + 2 * rows.size, curves.rows.size) {
    curves.rows[next].prefetch(0)
    curves.rows[next].prefetch(block.size - 1)
    curves.rows.prefetch(next + rows.size)
  }

  for frame in 0..rows.size - 1 {
    invariant is_mixed_up_to(mix, frame * size - offset, curves, block, at, start)

    frame_start = frame * size - offset
    (first, end) = (max(frame_start, 0), min(frame_start + size, mix.size))
    add_frame(
      edit mix[first..end],
      curves,
      block,
      open,
      at + first,
      at + mix.size,
      first_row + frame,
      first - frame_start,
      start,
    )
  }
}

// Adds the open tracks' samples from `at` on, which start `offset` into a frame.
inline fn add_frame(
  edit mix: [F32],
  curves: Curves,
  block: [List<F32>],
  open: [Size],
  at: Size,
  fetch_to: Size,
  frame: Size,
  offset: Size,
  start: Size,
) {
  proved require lies_in(curves, block, at + mix.size, start), frame + 1 < curves.rows.size
  proved require start + at == frame * curves.timeline.frame_size() + offset,
    offset + mix.size <= curves.timeline.frame_size()
  proved require lists_open(open, curves.rows[frame], block.size),
    lists_open(open, curves.rows[frame + 1], block.size)
  proved require is_mixed_up_to(mix, 0, curves, block, at, start)

  claim is_mixed_up_to(mix, mix.size, curves, block, at, start)

  size = curves.timeline.frame_size()
  spec var count = 0
  for k, track in open {
    // The mix has the first `count` tracks, and those that were passed over since are closed.
    invariant has_tracks(mix, count, curves, block, at, start)
    invariant (k == open.size or count <= open[k])
      and every j in 0..k { open[j] < count or is_closed(curves, frame, open[j]) }

    (from, to) = (curves.rows[frame][track], curves.rows[frame + 1][track])
    if from != 0 or to != 0 {
      proof closed_tracks_are_skipped(mix, count, track, curves, block, at, start, frame, offset)
      spec before = mix
      add_faded(edit mix, block[track][at..fetch_to], from, to, offset, size)
      proof faded_track_is_added(before, mix, track, curves, block, at, start, frame, offset)
      spec count = track + 1
    }
  }

  proof closed_tracks_are_skipped(mix, count, block.size, curves, block, at, start, frame, offset)
}

// Lists the tracks that have a gain in any of these rows.
inline fn open_tracks(rows: [List<Gain>], track_count: Size) -> List<Size> {
  proved require every row in rows { row.size == track_count }

  claim every row in rows { lists_open(result, row, track_count) }

  var open = List<Size>()
  for batch in 0..track_count.ceil_div(64) {
    invariant every row in rows { lists_open(open, row, min(64 * batch, track_count)) }

    first = 64 * batch
    list_bits(edit open, first, open_among(rows, first, min(first + 64, track_count)))
  }

  open
}

// Returns a mask of the tracks `first..end` that have a gain in any of these rows.
inline fn open_among(rows: [List<Gain>], first: Size, end: Size) -> u64 {
  proved require first <= end <= first + 64, every row in rows { end <= row.size }

  claim every i in end - first..64 { not has_bit(result, i) }
  claim every row in rows {
    every track in first..end { row[track] == 0 or has_bit(result, track - first) }
  }

  var gains = [u16(0); 64]
  for done, row in rows {
    invariant every i in end - first..64 { gains[i] == 0 }
    invariant every earlier in 0..done {
      every track in first..end { rows[earlier][track] == 0 or gains[track - first] != 0 }
    }

    for i, gain in row[first..end] { gains[i] |= gain }
  }

  masks.bitmask_x64(i => gains[i] != 0)
}

// Adds `first` plus the position of each of a mask's bits to a list, in order.
inline fn list_bits(edit tracks: List<Size>, first: Size, mask: u64) {
  proved require is_rising(tracks), every track in tracks { track < first }

  claim is_rising(tracks)
  claim every track: Size {
    tracks.has(track) == ((old tracks).has(track) or has_bit(mask, track - first))
  }

  var rest = mask
  while rest != 0 {
    invariant every track in tracks {
      every i in 0..64 {
        if has_bit(rest, i) { track < first + i }
      }
    }

    invariant every track: Size {
      (tracks.has(track) or has_bit(rest, track - first))
        == ((old tracks).has(track) or has_bit(mask, track - first))
    }

    tracks.push(first + masks.first_set_bit(rest))
    rest = masks.clear_first_set_bit(rest)
  }
}

// Adds samples that start `offset` into a frame, across which the gain moves from `from` to `to`.
// Any samples beyond the mix's size are only fetched.
inline fn add_faded(
  edit mix: [F32],
  samples: [F32],
  from: Gain,
  to: Gain,
  offset: Size,
  size: FrameSize,
) {
  require samples.size >= mix.size, offset + mix.size <= size

  claim is_added_up_to(mix, old mix, mix.size, samples, from, to, offset, size)

  // Each gain is exact, so it's the same wherever in the frame a block begins.
  (first, slope) = (i32(from) * i32(size), i32(to) - i32(from))
  lines = mix.size / line
  for n in 0..lines {
    // Without this function's invariants, its proof is a long search that doesn't always succeed.
    invariant is_added_up_to(mix, old mix, n * line, samples, from, to, offset, size)

    at = n * line
    samples.prefetch(min(at + lookahead, samples.size - 1))
    for i, sample in samples[at..at + line] {
      // The line is done up to `i`.
      invariant is_added_up_to(mix, old mix, at + i, samples, from, to, offset, size)

      mix[at + i] += blocks.cleaned(sample)
        * factor_of(first + slope * (i32(offset + at) + i32(i)), size)
    }
  }

  for i in lines * line..mix.size {
    // The samples after the last whole line follow in the same way.
    invariant is_added_up_to(mix, old mix, i, samples, from, to, offset, size)

    mix[i] += blocks.cleaned(samples[i]) * factor_of(first + slope * i32(offset + i), size)
  }
}
