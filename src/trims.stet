// Makes up for microphones that are set too hot or too low.

import ./edits { EditError }
import ./sharing { Gain, Wish }

// In dB. A microphone that's set too hot needs a negative one.
pub type TrimLevel = F64 where -18.0 <= it <= 18.0

pub data Trim { track: Size, decibels: TrimLevel }

pub spec fn all_name_tracks(trims: [Trim], track_count: Size) -> Bool {
  every trim in trims { trim.track < track_count }
}

// Returns each track's trim. Of two for one track, the later wins.
pub fn levels_of(trims: [Trim], track_count: Size) -> List<TrimLevel> fails EditError {
  claim succeeds == all_name_tracks(trims, track_count)
  claim never fails :over_total(_)

  var levels = List.filled(track_count, TrimLevel(0.0))
  for trim in trims {
    if trim.track >= track_count { fail :no_such_track(trim.track) }
    levels[trim.track] = trim.decibels
  }

  levels
}

// A trim as it's applied. Readings are in whole dB, so they're moved by `steps`.
pub data Scale { factor: F32, steps: i8 }

pub fn Scale.new(level: TrimLevel) -> Scale {
  steps = level.round().to_int() else panic("a trim is finite")
  Scale { factor: F32(10.0.pow(level / 20.0)), steps: i8(steps) }
}

pub inline fn Scale.times(self, gain: Gain) -> Wish {
  if @factor == 1.0 { return gain }
  Wish((F32(gain) * @factor).round().to_int() else panic("a gain is finite"))
}
