// Takes a scene through the package in blocks, as a caller does with one that's too long to hold.

import automix { Curves, Listener, Scene }

pub fn block_of(tracks: [List<F32>], from: Size, to: Size) -> List<List<F32>> {
  tracks.map(track => copy track[from..min(to, track.size)])
}

pub fn listen_in_blocks(tracks: [List<F32>], sample_rate: Int, size: Size) -> Scene {
  var listener = Listener(tracks.size, sample_rate)
  for start in 0..tracks[0].size by size { listener.push(block_of(tracks, start, start + size)) }
  listener.finish()
}

pub fn render_in_blocks(curves: Curves, tracks: [List<F32>], size: Size) -> List<F32> {
  var samples = List<F32>()
  for start in 0..tracks[0].size by size {
    samples.append(automix.render(curves, block_of(tracks, start, start + size), start))
  }

  samples
}

// Unlike the samples themselves, these tell 0 from -0.
pub fn bits_of(samples: [F32]) -> List<u32> { samples.map(sample => sample.bits()) }
