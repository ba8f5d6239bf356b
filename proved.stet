// Harm that must never happen, stated through the calls that a user makes. The claims here are
// about samples and not points, so they'd show a mistake that the code and its own claims share.

import ./automix {
  Balance, Curves, Depth, Edits, Gain, Mute, Override, Scene, Settings, Timeline, plan, render,
}
import ./src/edits { last_drawn }
import ./src/rendering
import ./src/rules

spec fn is_muted(edits: Edits, track: Int, sample: Int) -> Bool {
  any mute in edits.mutes {
    mute.track == track and mute.from <= sample and if mute.to is some(to) { sample < to }
  }
}

// Nothing gets through a mute. Put anything at all in place of the muted samples, even a NaN, and
// the same curves give the same mix to the last bit.
pub proof fn muted_samples_are_never_heard(
  scene: Scene,
  edits: Edits,
  settings: Settings,
  balance: Balance,
  depth: Depth?,
  block: [List<F32>],
  other: [List<F32>],
  start: Size,
) {
  require other.size == block.size,
    every track in 0..block.size {
      other[track].size == block[track].size and every i in 0..block[track].size {
        is_muted(edits, track, start + i) or identical(other[track][i], block[track][i])
      }
    }

  claim if plan(scene, edits, settings, balance, depth) returns curves
      and render(curves, block, start) returns samples
      and render(curves, other, start) returns others {
    identical(samples, others)
  }

  if plan(scene, edits, settings, balance, depth) returns curves
      and render(curves, block, start) returns samples
      and render(curves, other, start) returns others {
    prove every i in 0..samples.size { identical(samples[i], others[i]) } by {
      rendering.only_open_tracks_count(curves, block, i, other, i, start + i, block.size)
    }
  }
}

// Cutting the audio into other blocks changes no sample of the mix, and moves none in time.
pub proof fn blocks_leave_no_seams(
  curves: Curves,
  block: [List<F32>],
  start: Size,
  other: [List<F32>],
  other_start: Size,
  sample: Size,
) {
  spec (i, j) = (sample - start, sample - other_start)

  require other.size == block.size > 0,
    every track in 0..block.size {
      0 <= i < block[track].size
        and 0 <= j < other[track].size
        and identical(block[track][i], other[track][j])
    }

  claim if render(curves, block, start) returns samples
      and render(curves, other, other_start) returns others {
    identical(samples[i], others[j])
  }

  rendering.only_open_tracks_count(curves, block, i, other, j, sample, block.size)
}

// The mixer never takes back a gain that the engineer has drawn. At an overridden sample, it's the
// same whatever was heard, and whatever the settings, the balance and the depth are.
pub proof fn overridden_gains_ignore_the_audio(
  scene: Scene,
  settings: Settings,
  balance: Balance,
  depth: Depth?,
  other_scene: Scene,
  other_settings: Settings,
  other_balance: Balance,
  other_depth: Depth?,
  edits: Edits,
  n: Size,
  sample: Size,
) {
  require other_scene.timeline == scene.timeline, sample < scene.timeline.length
  require n < edits.overrides.size

  spec override = edits.overrides[n]

  require override.points.first() is some(first)
    and override.points.last() is some(last)
    and first.at <= sample < last.at

  claim if plan(scene, edits, settings, balance, depth) returns curves
      and plan(other_scene, edits, other_settings, other_balance, other_depth) returns others {
    identical(curves.gains_at(sample)[override.track], others.gains_at(sample)[override.track])
  }

  if plan(scene, edits, settings, balance, depth) returns curves {
    frame = sample / scene.timeline.frame_size()
    rules.frame_is_touched(
      curves,
      sample,
      override.points[0].at,
      override.points[override.points.size - 1].at,
    )
    reached_point_is_drawn(edits.overrides, n, scene.timeline, frame)
    reached_point_is_drawn(edits.overrides, n, scene.timeline, frame + 1)
  }
}

proof fn reached_point_is_drawn(overrides: [Override], n: Size, timeline: Timeline, point: Int) {
  require n < overrides.size, overrides[n].reaches(timeline, point)

  claim last_drawn(overrides, timeline, point, overrides[n].track) is not none

  if n < overrides.size - 1 {
    reached_point_is_drawn(overrides[..overrides.size - 1], n, timeline, point)
  }
}

// Holding one track at a gain within the total is sound, so `plan` accepts it, and it gives just
// that gain.
pub proof fn a_steady_override_is_exact(
  scene: Scene,
  settings: Settings,
  balance: Balance,
  depth: Depth?,
  edits: Edits,
  track: Size,
  from: Size,
  to: Size,
  gain: Gain,
) {
  require track < scene.track_count(),
    from < to,
    from <= scene.timeline.length,
    gain <= settings.total_gain
  require edits.mutes.size == 0,
    edits.overrides.size == 1,
    edits.overrides[0] == Override.steady(track, from, to, gain)

  claim edits.are_sound(scene.timeline, scene.track_count(), settings.total_gain)
  claim if plan(scene, edits, settings, balance, depth) returns curves {
    every sample in from..min(to, scene.timeline.length) {
      curves.exact_gain(track, sample) == gain * scene.timeline.frame_size()
    }
  }

  if plan(scene, edits, settings, balance, depth) returns curves {
    // Without these steps, the proof takes a long search.
    prove every point, row in curves.rows {
      if edits.overrides[0].reaches(scene.timeline, point) { row[track] == gain }
    } by {
      prove edits.gain_at(scene.timeline, point, track) == Int(gain)
    }

    prove every sample in from..min(to, scene.timeline.length) {
      curves.exact_gain(track, sample) == gain * scene.timeline.frame_size()
    } by {
      rules.frame_is_touched(curves, sample, from, to)
    }
  }
}

// Mutes are sound however many there are, so `plan` accepts them even if the total is 0.
pub proof fn mutes_are_always_accepted(scene: Scene, settings: Settings, edits: Edits) {
  require edits.overrides.size == 0,
    every mute in edits.mutes {
      mute.track < scene.track_count()
        and mute.from <= scene.timeline.length
        and if mute.to is some(to) { mute.from < to }
    }

  claim edits.are_sound(scene.timeline, scene.track_count(), settings.total_gain)
}
