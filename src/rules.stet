// What the package promises about a scene's curves, in terms of its samples. The claims on `plan`
// and `mix` are made of these.

import ./curves { Curves }
import ./edits { Edits, decider_is_drawn_last, decides, is_on_curve, touches }
import ./sharing { Gain }

// At every sample, the gains add up to no more than the total.
pub spec fn keep_within(curves: Curves, total: Gain) -> Bool {
  every sample in 0..curves.timeline.length {
    range_list(0, curves.track_count).sum(track => curves.exact_gain(track, sample))
      <= total * curves.timeline.frame_size()
  }
}

// A track has no gain at any of its muted samples.
pub spec fn silence_mutes(curves: Curves, edits: Edits) -> Bool {
  every mute in edits.mutes {
    every sample in mute.from..(mute.to else curves.timeline.length) {
      curves.exact_gain(mute.track, sample) == 0
    }
  }
}

// An override sets the gain at each point that it takes in, unless a mute or a later override does.
pub spec fn follow_overrides(curves: Curves, edits: Edits) -> Bool {
  every i, override in edits.overrides {
    override.track < curves.track_count and every point, row in curves.rows {
      if decides(edits.overrides, edits.mutes, i, curves.timeline, point) {
        is_on_curve(row[override.track], override.points, point * curves.timeline.frame_size())
      }
    }
  }
}

// Wherever the engineer has set a gain, the automatic choice has no say.
pub spec fn have_set_gains(curves: Curves, edits: Edits) -> Bool {
  every point, row in curves.rows {
    every track, gain in row {
      if edits.gain_at(curves.timeline, point, track) is some(set) { gain == set }
    }
  }
}

// Curves that have the engineer's gains obey each mute and override.
pub proof fn set_gains_obey_the_edits(curves: Curves, edits: Edits) {
  require have_set_gains(curves, edits), edits.make_sense(curves.timeline, curves.track_count)

  claim silence_mutes(curves, edits) and follow_overrides(curves, edits)

  prove every i, override in edits.overrides {
    every point, row in curves.rows {
      if decides(edits.overrides, edits.mutes, i, curves.timeline, point) {
        is_on_curve(row[override.track], override.points, point * curves.timeline.frame_size())
      }
    }
  } by {
    decider_is_drawn_last(edits.overrides, edits.mutes, i, curves.timeline, point)
  }
}

pub proof fn curves_keep_within_their_total(curves: Curves) {
  claim keep_within(curves, curves.total)

  size = curves.timeline.frame_size()
  prove every sample in 0..curves.timeline.length {
    range_list(0, curves.track_count).sum(track => curves.exact_gain(track, sample))
      <= curves.total * size
  } by {
    gains_add_up_in_a_line(curves, sample, curves.track_count)
  }
}

proof fn gains_add_up_in_a_line(curves: Curves, sample: Int, count: Int) {
  require 0 <= sample < curves.timeline.length, 0 <= count <= curves.track_count
  decreases count

  spec size = curves.timeline.frame_size()
  claim range_list(0, count).sum(track => curves.exact_gain(track, sample))
    == curves.rows[sample / size][..count].sum() * (size - sample % size)
      + curves.rows[sample / size + 1][..count].sum() * (sample % size)

  if count > 0 { gains_add_up_in_a_line(curves, sample, count - 1) }
}

// An edit takes in the points at both ends of each frame that has one of its samples.
pub proof fn frame_is_touched(curves: Curves, sample: Int, from: Int, to: Int) {
  require 0 <= from <= sample < to

  spec frame = sample / curves.timeline.frame_size()
  claim touches(curves.timeline, frame, from, to) and touches(curves.timeline, frame + 1, from, to)
}
