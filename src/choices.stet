// What's chosen for the microphones at one point.

import ./layouts { Strip, strip_of }
import ./pages { Slot }
import ./sharing { Control, Gain, Wish, is_rising }

// `tracks` lists those that may have a gain, in order, and the other lists have an item for each.
// `wishes` has the gain that it should have if it's automatic and the total allows.
//
// An override's noise is always reckoned from `heard_overrides`. That has its gain, or 0 while its
// microphone is dead, since it then brings no noise.
pub data Choice {
  tracks: List<Size> = [],
  wishes: List<Wish> = [],
  controls: List<Control> = [],
  heard_overrides: List<Gain> = [],
}

// Says whether a choice has the engineer's controls at a point, and leaves out no override.
pub spec fn Choice.has_controls(self, strips: [Strip], slot: Slot) -> Bool {
  is_rising(@tracks)
    and @controls.size == @tracks.size
    and (every i, track in @tracks { @controls[i] == strip_of(strips, track).control(slot) })
    and every strip in strips { strip.overridden == 0 or @tracks.has(strip.track) }
}
