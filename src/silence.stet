// Finds the frames where a track has only a recorder's faint hiss.
//
// One frame is too short to show that, since a low sound hardly moves in it. So frames are judged
// a window at a time, and each is held back until all its windows have been. Otherwise the start of
// a dropout would pull the detector's noise estimate down before it was known to be one.

import ./filters { Measures }
import ./timeline { SampleRate, frame_size_at }
import ./transposing { Row, lanes }

// In dB RMS from full scale, leaving out any constant offset.
pub type SilenceLevel = F64 where -100.0 <= it <= -60.0

// A track is silent where it stays under a level for 0.1 s. With `no_level`, only zeros, dither or
// a stuck value count. This isn't an optional, since `SilenceLevel.of` returns none for a level
// that's out of range, and that mustn't pass for turning the rule off.
pub type Silence = under(SilenceLevel) | no_level

pub const usual_silence = Silence.under(-85.0)

// The rule allows 3 dB either way. A room's noise wavers more than a recorder's hiss does, so a
// whole window has to be under this part of the level's power (-1 dB).
const allowance: F32 = 0.8

// A window has the whole frames that any 0.1 s holds, wherever it starts.
type WindowSize = Int where 6 <= it <= longest_window
const longest_window = 17

// The `held` frames start at `oldest`, and wrap around.
pub type SilenceFinder {
  least_power: F32,
  window: WindowSize,
  frames: [Measures; longest_window] = [Measures {}; longest_window],
  oldest: Size = 0,
  pub readonly held: Size = 0,
  silent_frames: [i32; lanes] = [0; lanes],  // How many of them are known to be silent.
}

pub fn SilenceFinder.new(sample_rate: SampleRate, silence: Silence) -> SilenceFinder {
  least_power = match silence {
    :under(level) => F32(10.0.pow(level / 10.0))
    :no_level => -F32.infinity()
  }

  SilenceFinder { least_power, window: sample_rate / 10 / frame_size_at(sample_rate) - 1 }
}

pub inline fn SilenceFinder.is_full(self) -> Bool { @held == @window }
pub inline fn SilenceFinder.is_empty(self) -> Bool { @held == 0 }

inline fn SilenceFinder.frame(self, i: Size) -> edit Measures {
  @frames[(@oldest + i) % longest_window]
}

// Takes the next frame.
pub inline fn SilenceFinder.push(edit self, measures: Measures) {
  require not @is_full()

  @frame(@held) = measures
  @held += 1
  if not @is_full() { return }

  // Each half has to be under the level, or a silence would spread far into faint noise beside it.
  (offsets, middle) = (@offsets(), @window / 2)
  (early, late) = (@powers(0, middle, offsets), @powers(middle, @window, offsets))
  for lane in 0..lanes {
    is_silent = (early[lane] < @least_power)
      & (late[lane] < @least_power)
      & ((early[lane] + late[lane]) / 2.0 < allowance * @least_power)
    @silent_frames[lane] = if is_silent { i32(@window) } else { @silent_frames[lane] }
  }
}

// Gives up the oldest frame, and says in which lanes it's silent. That's only settled once the
// window is full, or the scene has ended.
pub inline fn SilenceFinder.pop(edit self) -> (Measures, [Bool; lanes]) {
  require not @is_empty()

  var is_silent = [false; lanes]
  for lane in 0..lanes {
    is_silent[lane] = @silent_frames[lane] > 0
    @silent_frames[lane] = max(@silent_frames[lane], 1) - 1
  }

  measures = @frame(0)
  (@oldest, @held) = ((@oldest + 1) % longest_window, @held - 1)
  (measures, is_silent)
}

// Returns each lane's mean over the window, counted from the window's first sample.
inline fn SilenceFinder.offsets(self) -> Row {
  var sums = [F32(0); lanes], size = F32(0)
  origins = @frame(0).first
  for i in 0..@window {
    frame = @frame(i)
    size += F32(frame.size)
    for lane in 0..lanes {
      sums[lane] += frame.sum[lane] + F32(frame.size) * (frame.first[lane] - origins[lane])
    }
  }

  for lane in 0..lanes { sums[lane] /= size }
  sums
}

// Returns each lane's power in these frames of the window, leaving out its offset.
inline fn SilenceFinder.powers(self, from: Size, to: Size, offsets: Row) -> Row {
  var sums = [F32(0); lanes], size = F32(0)
  origins = @frame(0).first
  for i in from..to {
    frame = @frame(i)
    size += F32(frame.size)
    for lane in 0..lanes {
      shift = frame.first[lane] - origins[lane] - offsets[lane]
      sums[lane] += frame.squares[lane] + shift * (2.0 * frame.sum[lane] + F32(frame.size) * shift)
    }
  }

  for lane in 0..lanes { sums[lane] /= size }
  sums
}
