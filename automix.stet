// Mixes a scene's body microphones, opening the ones whose actors are speaking and holding the
// background noise steady.
//
// For a scene that's in memory, call `mix`. For a long one, go over the audio twice, in blocks of
// any size: `push` each block to a `Listener`, `plan` the gain curves from the `Scene` that it
// finishes with, and `render` each block with them.

pub module

import ./src/blocks
import ./src/curves
import ./src/edits
import ./src/faults
import ./src/listening
import ./src/planning
import ./src/readings
import ./src/rendering
import ./src/resting
import ./src/rooms
import ./src/rules
import ./src/sharing
import ./src/silence { usual_silence }
import ./src/timeline
import ./src/trims { all_name_tracks }

pub type SampleRate = timeline.SampleRate
pub type FrameSize = timeline.FrameSize
pub type Timeline = timeline.Timeline
pub type BlockError = blocks.BlockError

pub type Listener = listening.Listener
pub type Silence = silence.Silence
pub type SilenceLevel = silence.SilenceLevel
pub type Scene = listening.Scene
pub type Fault = faults.Fault
pub type FaultKind = readings.FaultKind

pub type Gain = sharing.Gain
pub type Settings = planning.Settings
pub type Depth = resting.Depth
pub type Curves = curves.Curves
pub type Point = curves.Point

pub type Balance = planning.Balance
pub type Evening = rooms.Evening
pub type Trim = trims.Trim
pub type TrimLevel = trims.TrimLevel

pub type Edits = edits.Edits
pub type Mute = edits.Mute
pub type Override = edits.Override
pub type EditError = edits.EditError

// The gain that leaves a signal as it is. Gains are whole numbers, so half of this is -6 dB.
pub const unity = sharing.unity

pub data Mix { samples: List<F32>, curves: Curves, faults: List<Fault> }

// Mixes a whole scene. It takes one track for each actor, all of the same length, with 1.0 as full
// scale. A track that stays under -85 dB is taken to have dropped out, unless `silence` says
// otherwise. `balance` has any trims, and says how the noise is evened. With a `depth`, closed
// microphones are turned down by that many dB, and not off.
pub fn mix(
  tracks: [List<F32>],
  sample_rate: SampleRate,
  edits: Edits = Edits {},
  settings: Settings = Settings {},
  silence: Silence = usual_silence,
  balance: Balance = Balance {},
  depth: Depth? = none,
) -> Mix fails BlockError | EditError {
  spec timeline = Timeline { sample_rate, length: tracks.first()?.size else 0 }

  claim succeeds
    == (tracks.all(track => track.size == timeline.length)
      and edits.are_sound(timeline, tracks.size, settings.total_gain)
      and all_name_tracks(balance.trims, tracks.size))
  claim if succeeds {
    every track in tracks { result.samples.size == track.size }
  }

  claim if succeeds {
    result.curves.timeline == timeline and result.curves.track_count == tracks.size
  }

  claim if succeeds { result.curves.total == settings.total_gain }
  claim if succeeds { rules.keep_within(result.curves, settings.total_gain) }
  claim if succeeds { rules.silence_mutes(result.curves, edits) }
  claim if succeeds { rules.follow_overrides(result.curves, edits) }
  claim if succeeds {
    rendering.is_mix_of(result.samples, result.curves, tracks, 0)
  }

  scene = listening.listen(tracks, sample_rate, silence)
  curves = plan(scene, edits, settings, balance, depth)
  Mix { samples: render(curves, tracks, 0), curves, faults: scene.faults }
}

// Listens to a whole scene that's in memory, as a `Listener` does to its blocks. The scene has the
// faults and the suggested trims, and can be planned any number of times.
pub fn listen(
  tracks: [List<F32>],
  sample_rate: SampleRate,
  silence: Silence = usual_silence,
) -> Scene fails BlockError {
  claim succeeds == tracks.all(track => track.size == tracks[0].size)
  claim if succeeds {
    result.track_count() == tracks.size
      and result.timeline == Timeline { sample_rate, length: tracks.first()?.size else 0 }
  }

  listening.listen(tracks, sample_rate, silence)
}

// Returns a scene's gain curves. It needs no audio, so it's quick to run again after an edit,
// or with another balance or depth.
pub fn plan(
  scene: Scene,
  edits: Edits = Edits {},
  settings: Settings = Settings {},
  balance: Balance = Balance {},
  depth: Depth? = none,
) -> Curves fails EditError {
  claim succeeds
    == (edits.are_sound(scene.timeline, scene.track_count(), settings.total_gain)
      and all_name_tracks(balance.trims, scene.track_count()))
  claim if fails :over_total(sample) {
    edits.first_overrun_at(scene.timeline, scene.track_count(), settings.total_gain, sample)
  }

  claim if succeeds {
    result.timeline == scene.timeline and result.track_count == scene.track_count()
  }

  claim if succeeds { result.total == settings.total_gain }
  claim if succeeds { rules.keep_within(result, settings.total_gain) }
  claim if succeeds { rules.silence_mutes(result, edits) }
  claim if succeeds { rules.follow_overrides(result, edits) }
  claim if succeeds { rules.have_set_gains(result, edits) }

  curves = planning.plan(scene, edits, settings, balance, depth)
  proof rules.curves_keep_within_their_total(curves)
  proof rules.set_gains_obey_the_edits(curves, edits)
  curves
}

// Returns the mix of a block that starts at sample `start` of the scene. Blocks can have any size,
// and come in any order.
pub fn render(curves: Curves, block: [List<F32>], start: Size) -> List<F32> fails BlockError {
  claim succeeds == rendering.fits(curves, block, start)
  claim if succeeds { rendering.is_mix_of(result, curves, block, start) }

  rendering.render(curves, block, start)
}
