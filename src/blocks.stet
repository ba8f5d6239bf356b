// Audio comes in blocks. A block has one list of samples for each track, all of the same length,
// and full scale is 1.0.

pub type BlockError =
  | wrong_track_count(Size)  // This holds the number of tracks that was expected.
  | uneven_track(Size)       // This track's length differs from the first one's.
  | past_the_end

BlockError is Shown {
  fn text(self) -> Text {
    match self {
      :wrong_track_count(count) => "the block should have {count.with_noun("track", "tracks")}"
      :uneven_track(track) => "track {track} isn't the same length as track 0"
      :past_the_end => "the block runs past the end of the scene"
    }
  }
}

// Checks a block's shape, and returns the number of samples in each of its tracks.
pub fn length_of(block: [List<F32>], track_count: Size) -> Size fails BlockError {
  claim succeeds == (block.size == track_count and block.all(track => track.size == block[0].size))
  claim if succeeds {
    every track in block { track.size == result }
  }

  if block.size != track_count { fail :wrong_track_count(track_count) }
  length = block.first()?.size else 0
  if block.find_where(track => track.size != length) is some(i) { fail :uneven_track(i) }
  length
}

// A float recorder can go well over full scale, but a sample 60 dB over it is damaged data, as is a
// NaN. One of those would stay in a recursive filter for good.
pub inline fn is_sound(sample: F32) -> Bool { sample.abs() <= 1000.0 }

// Damaged samples are heard as silence. The listener reports them as a fault.
pub inline fn cleaned(sample: F32) -> F32 {
  if is_sound(sample) { sample } else { 0.0 }
}
