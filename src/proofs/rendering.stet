// Terms and lemmas for the proof that a mix is the tracks times their gains.

part of rendering

// Says whether the first `length` samples of a block are all there, and all in the scene.
spec fn lies_in(curves: Curves, block: [List<F32>], length: Int, start: Size) -> Bool {
  block.size == curves.track_count
    and start + length <= curves.timeline.length
    and every track in block { length <= track.size }
}

// Says whether a part of the mix, which starts `at` into the block, is finished before `end` and
// still silent from there on.
spec fn is_mixed_up_to(
  mix: [F32],
  end: Int,
  curves: Curves,
  block: [List<F32>],
  at: Size,
  start: Size,
) -> Bool {
  every i in 0..mix.size {
    identical(
      mix[i],
      if i < end { mixed(curves, block, at + i, start + at + i, block.size) } else { 0.0 },
    )
  }
}

// Says whether a part of the mix has the first `count` tracks.
spec fn has_tracks(
  mix: [F32],
  count: Int,
  curves: Curves,
  block: [List<F32>],
  at: Size,
  start: Size,
) -> Bool {
  every i in 0..mix.size {
    identical(mix[i], mixed(curves, block, at + i, start + at + i, count))
  }
}

// Says whether a list has, in order, each of the first `count` tracks that has a gain in a row.
spec fn lists_open(open: [Size], row: [Gain], count: Int) -> Bool {
  is_rising(open)
    and (every track in open { track < count })
    and every track in 0..min(count, row.size) { row[track] == 0 or open.has(track) }
}

spec fn is_closed(curves: Curves, frame: Size, track: Int) -> Bool {
  frame + 1 < curves.rows.size
    and 0 <= track < curves.track_count
    and curves.rows[frame][track] == 0
    and curves.rows[frame + 1][track] == 0
}

spec fn faded(sample: F32, from: Gain, to: Gain, offset: Int, size: FrameSize) -> F32 {
  if not 0 <= offset <= size { return 0.0 }
  heard(sample) * factor_of(i32(from * (size - offset) + to * offset), size)
}

// Says whether `mix` is `before` with faded samples added up to `end`.
spec fn is_added_up_to(
  mix: [F32],
  before: [F32],
  end: Int,
  samples: [F32],
  from: Gain,
  to: Gain,
  offset: Size,
  size: FrameSize,
) -> Bool {
  mix.size == before.size <= samples.size and every i in 0..mix.size {
    identical(
      mix[i],
      if i < end { before[i] + faded(samples[i], from, to, offset + i, size) } else { before[i] },
    )
  }
}

proof fn gain_in_a_frame(curves: Curves, track: Size, frame: Size, offset: Int, sample: Int) {
  spec size = curves.timeline.frame_size()

  require track < curves.track_count, frame + 1 < curves.rows.size, 0 <= offset < size
  require sample == frame * size + offset, sample < curves.timeline.length

  claim curves.exact_gain(track, sample)
    == curves.rows[frame][track] * (size - offset) + curves.rows[frame + 1][track] * offset
}

// A track with no gain at a sample adds nothing there, whatever it holds.
proof fn closed_tracks_add_nothing(
  curves: Curves,
  block: [List<F32>],
  i: Int,
  sample: Int,
  from: Int,
  to: Int,
) {
  require 0 <= from <= to <= block.size, every track in block { 0 <= i < track.size }
  require every track in from..to { curves.exact_gain(track, sample) == 0 }
  decreases to

  claim identical(mixed(curves, block, i, sample, to), mixed(curves, block, i, sample, from))

  if from < to {
    closed_tracks_add_nothing(curves, block, i, sample, from, to - 1)
    adding_silence(
      mixed(curves, block, i, sample, to - 1),
      block[to - 1][i],
      curves.timeline.frame_size(),
    )
  }
}

proof fn adding_silence(sum: F32, sample: F32, size: FrameSize) {
  require sum.bits() != 0x8000_0000

  claim identical(sum + heard(sample) * factor_of(0, size), sum)
}

proof fn closed_tracks_are_skipped(
  mix: [F32],
  from: Int,
  to: Int,
  curves: Curves,
  block: [List<F32>],
  at: Size,
  start: Size,
  frame: Size,
  offset: Size,
) {
  require lies_in(curves, block, at + mix.size, start), 0 <= from <= to <= block.size
  require start + at == frame * curves.timeline.frame_size() + offset,
    offset + mix.size <= curves.timeline.frame_size()
  require every track in from..to { is_closed(curves, frame, track) }
  require has_tracks(mix, from, curves, block, at, start)

  claim has_tracks(mix, to, curves, block, at, start)

  prove every i in 0..mix.size {
    identical(mix[i], mixed(curves, block, at + i, start + at + i, to))
  } by {
    closed_tracks_add_nothing(curves, block, at + i, start + at + i, from, to)
  }
}

proof fn faded_track_is_added(
  before: [F32],
  mix: [F32],
  track: Size,
  curves: Curves,
  block: [List<F32>],
  at: Size,
  start: Size,
  frame: Size,
  offset: Size,
) {
  spec size = curves.timeline.frame_size()

  require lies_in(curves, block, at + mix.size, start),
    track < block.size,
    frame + 1 < curves.rows.size
  require start + at == frame * size + offset, offset + mix.size <= size
  require has_tracks(before, track, curves, block, at, start), before.size == mix.size
  require every i in 0..mix.size {
    identical(
      mix[i],
      before[i] + faded(
        block[track][at + i],
        curves.rows[frame][track],
        curves.rows[frame + 1][track],
        offset + i,
        size,
      ),
    )
  }

  claim has_tracks(mix, track + 1, curves, block, at, start)

  prove every i in 0..mix.size {
    identical(mix[i], mixed(curves, block, at + i, start + at + i, track + 1))
  } by {
    gain_in_a_frame(curves, track, frame, offset + i, start + at + i)
  }
}

// Two blocks mix alike at a sample if they agree in every track that has a gain there.
pub proof fn only_open_tracks_count(
  curves: Curves,
  a: [List<F32>],
  i: Int,
  b: [List<F32>],
  j: Int,
  sample: Int,
  count: Int,
) {
  require 0 <= count <= a.size, a.size == b.size
  require every track in 0..a.size {
    0 <= i < a[track].size
      and 0 <= j < b[track].size
      and (curves.exact_gain(track, sample) == 0 or identical(a[track][i], b[track][j]))
  }

  decreases count

  claim identical(mixed(curves, a, i, sample, count), mixed(curves, b, j, sample, count))

  if count > 0 {
    only_open_tracks_count(curves, a, i, b, j, sample, count - 1)
    if curves.exact_gain(count - 1, sample) == 0 {
      closed_tracks_add_nothing(curves, a, i, sample, count - 1, count)
      closed_tracks_add_nothing(curves, b, j, sample, count - 1, count)
    }
  }
}
