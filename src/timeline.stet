// A scene is cut into frames of about 10 ms, counted from its first sample, and gains are set at
// the points between them. Nothing is counted from the start of a block, which is why the size of
// the blocks can't matter.

import ./pages { page_size }

// In hertz. Below this range there's no room for the band that shows rustle, and above it frames
// get too long for a fade's gains to be exact.
pub type SampleRate = Int where 8_000 <= it <= 192_000

// The number of samples in a frame. It's a power of two, so that dividing by it is exact.
pub type FrameSize = Int where 64 <= it <= 2048

pub table frame_size_at(sample_rate: SampleRate) -> FrameSize {
  8_000..=11_999   => 64
  12_000..=23_999  => 128
  24_000..=39_999  => 256
  40_000..=79_999  => 512
  80_000..=159_999 => 1024
  else             => 2048
}

// `length` is the number of samples in each track.
pub data Timeline { sample_rate: SampleRate, length: Size }

pub fn Timeline.frame_size(self) -> FrameSize { frame_size_at(@sample_rate) }

// The last frame may be short.
pub fn Timeline.frame_count(self) -> Size { @length.ceil_div(@frame_size()) }

// Frame n runs from point n to point n + 1, so the last point is at or just past the scene's end.
pub fn Timeline.point_count(self) -> Size { @frame_count() + 1 }

internal fn Timeline.frame_page_count(self) -> Size { @frame_count().ceil_div(page_size) }
internal fn Timeline.point_page_count(self) -> Size { @point_count().ceil_div(page_size) }

// Returns the fewest whole frames that last this long.
internal fn Timeline.frames_in(self, time: Duration) -> Int {
  (time.ms() * @sample_rate).ceil_div(1000 * @frame_size())
}
