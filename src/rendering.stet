// Applies gain curves to the tracks, and adds them up.

import ./blocks { BlockError }
import ./curves { Curves }
import ./sharing { Gain, unity }
import ./timeline { FrameSize }

// Returns the mix of a block that starts at sample `start` of the scene. It keeps no state, so
// blocks can have any size and come in any order.
pub fn render(curves: Curves, block: [List<F32>], start: Size = 0) -> List<F32> fails BlockError {
  claim if succeeds {
    every track in block { result.size == track.size }
  }

  claim succeeds
    == (block.size == curves.track_count
      and start <= curves.timeline.length
      and block.all(
        track => track.size == block[0].size and start + track.size <= curves.timeline.length
      ))

  length = blocks.length_of(block, curves.track_count)
  if start + length > curves.timeline.length { fail :past_the_end }

  size = curves.timeline.frame_size()
  var mix = List.filled(length, F32(0)), done: Size = 0
  while done < length {
    decreases length - done

    (frame, offset) = ((start + done) / size, (start + done) % size)
    end = min(done + size - offset, length)
    for track, samples in block {
      (from, to) = (curves.rows[frame][track], curves.rows[frame + 1][track])

      // Most microphones are closed most of the time, and their samples aren't even read.
      if from != 0 or to != 0 {
        add_faded(edit mix[done..end], samples[done..end], from, to, offset, size)
      }
    }

    done = end
  }

  mix
}

// Adds samples that start `offset` into a frame, across which the gain moves from `from` to `to`.
simd fn add_faded(
  edit mix: [F32],
  samples: [F32],
  from: Gain,
  to: Gain,
  offset: Size,
  size: FrameSize,
) {
  require samples.size == mix.size, offset + mix.size <= size

  // Each gain is exact, so it's the same wherever in the frame a block begins.
  first = F32(from) / F32(unity)
  slope = (F32(to) - F32(from)) / F32(unity * size)
  for i in 0..mix.size {
    mix[i] += blocks.cleaned(samples[i]) * (first + slope * F32(i32(offset + i)))
  }
}
