// The microphones' gains at one point, as they're passed from one stage of a plan to the next. The
// later stages only change them through these methods, which can't pass the total or undo an edit.

import ./layouts { Strip, is_in_order, strip_of }
import ./pages { Slot }
import ./sharing { Control, Gain, is_rising, obeys }

// `tracks` lists those that may have a gain, in order, and the other lists have an item for each.
//
// An override's noise is always reckoned from `heard_overrides`. That has its gain, or 0 while its
// microphone is dead, since it then brings no noise.
pub data Choice {
  tracks: List<Size> = [],
  controls: List<Control> = [],
  heard_overrides: List<Gain> = [],
  gains: List<Gain> = [],
  carrier: Size? = none,  // In a pause, the track that would carry the room without evening.
}

// Says whether its tracks are in order, and leave out no override.
pub spec fn Choice.lists_overrides(self, strips: [Strip]) -> Bool {
  is_rising(@tracks) and every strip in strips { strip.overridden == 0 or @tracks.has(strip.track) }
}

// Says whether it also has the engineer's controls at a point.
pub spec fn Choice.has_controls(self, strips: [Strip], slot: Slot) -> Bool {
  @lists_overrides(strips)
    and @controls.size == @tracks.size
    and every i, track in @tracks { @controls[i] == strip_of(strips, track).control(slot) }
}

// Says whether its gains obey its controls, and keep within a total.
pub spec fn Choice.fits(self, total: Gain) -> Bool {
  @gains.size == @controls.size
    and @gains.sum() <= total
    and every i in 0..@gains.size { obeys(@gains[i], @controls[i]) }
}

// Lists a track with no gain, unless it's listed already.
pub fn Choice.include(edit self, track: Size, strips: [Strip], slot: Slot) {
  proved require is_in_order(strips), @has_controls(strips, slot), @gains.size == @tracks.size

  claim @has_controls(strips, slot)
  claim every total: Gain {
    if (old self).fits(total) { @fits(total) }
  }

  if @tracks.has(track) { return }
  at = @tracks.partition_point(each => each < track)
  strip = strips.first_where(each => each.track == track)
  @tracks.insert(at, track)
  @controls.insert(at, if strip is some(edited) { edited.control(slot) } else { :automatic })
  @heard_overrides.insert(at, 0)
  @gains.insert(at, 0)
}

// Holds the `i`th gain to a limit, if it's automatic.
pub inline fn Choice.limit(edit self, i: Size, most: Gain) {
  if @controls[i] is :automatic { @gains[i] = min(@gains[i], most) }
}

// Raises each automatic gain by its lift, and leaves `held_back` of the total free. If there's too
// little for that, each goes the same part of the way.
pub inline fn Choice.raise_by(edit self, lifts: [Size], total: Gain, held_back: Size = 0) {
  require lifts.size == @gains.size
  proved require @fits(total)

  claim @tracks == old @tracks and @controls == old @controls and @fits(total)
  claim every i, gain in @gains { (old @gains)[i] <= gain <= (old @gains)[i] + lifts[i] }

  left = max(Int(total) - @gains.sum(gain => Int(gain)) - held_back, 0)
  demand = max(lifts.sum(), max(left, 1))
  for i, lift in lifts {
    invariant (@gains.sum() - (old @gains).sum()) * demand <= lifts[..i].sum() * left

    if lift > 0 and @controls[i] is :automatic {
      @gains[i] = Gain(@gains[i] + lift * left / demand)
    }
  }
}
