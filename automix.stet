// Mixes a scene's body microphones, opening the ones whose actors are speaking and holding the
// background noise steady.
//
// For a scene that's in memory, call `mix`. For a long one, go over the audio twice, in blocks of
// any size: `push` each block to a `Listener`, `plan` the gain curves from the `Scene` that it
// finishes with, and `render` each block with them.

pub module

import ./src/blocks
import ./src/curves
import ./src/edits
import ./src/faults
import ./src/listening
import ./src/planning
import ./src/readings
import ./src/rendering
import ./src/sharing
import ./src/timeline

pub type SampleRate = timeline.SampleRate
pub type FrameSize = timeline.FrameSize
pub type Timeline = timeline.Timeline
pub type BlockError = blocks.BlockError

pub type Listener = listening.Listener
pub type Scene = listening.Scene
pub type Fault = faults.Fault
pub type FaultKind = readings.FaultKind

pub type Gain = sharing.Gain
pub type Settings = planning.Settings
pub type Curves = curves.Curves
pub type Point = curves.Point

pub type Edits = edits.Edits
pub type Mute = edits.Mute
pub type Override = edits.Override
pub type EditError = edits.EditError

// The gain that leaves a signal as it is. Gains are whole numbers, so half of this is -6 dB.
pub const unity = sharing.unity

pub data Mix { samples: List<F32>, curves: Curves, faults: List<Fault> }

// Mixes a whole scene. It takes one track for each actor, all of the same length, with 1.0 as full
// scale.
pub fn mix(
  tracks: [List<F32>],
  sample_rate: SampleRate,
  edits: Edits = Edits {},
  settings: Settings = Settings {},
) -> Mix fails BlockError | EditError {
  claim if succeeds {
    every track in tracks { result.samples.size == track.size }
  }

  claim if succeeds { result.curves.total == settings.total_gain }

  scene = listening.listen(tracks, sample_rate)
  curves = plan(scene, edits, settings)
  Mix { samples: render(curves, tracks, 0), curves, faults: scene.faults }
}

// Returns a scene's gain curves. It needs no audio, so it's quick to run again after an edit.
pub fn plan(scene: Scene, edits: Edits = Edits {}, settings: Settings = Settings {}) -> Curves
    fails EditError {
  planning.plan(scene, edits, settings)
}

// Returns the mix of a block that starts at sample `start` of the scene. Blocks can have any size,
// and come in any order.
pub fn render(curves: Curves, block: [List<F32>], start: Size) -> List<F32> fails BlockError {
  rendering.render(curves, block, start)
}
