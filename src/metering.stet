// Measures each lane's whole sound, leaving out any constant offset. The detector's bands would
// miss a rumble, and one frame is too short to show it, so this takes a spell of frames at a time.

import ./filters { Measures }
import ./transposing { Row, lanes }

pub const frames_in_a_spell = 8

// An RMS level, in hundredths of a dB from full scale.
pub type FineLevel = i16

// Like a frame's, the sums are of each sample's distance from the first.
pub type Meter {
  frames: Size = 0,
  size: F32 = 0.0,
  origins: Row = [0.0; lanes],
  sums: Row = [0.0; lanes],
  squares: Row = [0.0; lanes],
}

pub fn Meter.new() -> Meter { Meter {} }

pub inline fn Meter.push(edit self, frame: Measures) {
  if @frames == 0 { @origins = frame.first }
  size = F32(frame.size)
  for lane in 0..lanes {
    shift = frame.first[lane] - @origins[lane]
    @sums[lane] += frame.sum[lane] + size * shift
    @squares[lane] += frame.squares[lane] + shift * (2.0 * frame.sum[lane] + size * shift)
  }

  @frames += 1
  @size += size
}

pub inline fn Meter.is_full(self) -> Bool { @frames == frames_in_a_spell }

// Digital silence reads as -120 dB.
pub inline fn Meter.level(self, lane: Size) -> FineLevel {
  power = @squares[lane] / @size - (@sums[lane] / @size).powi(2)
  i16((1000.0 * max(power, 1e-12).log10()).round().to_int() else panic("a level is finite"))
}
