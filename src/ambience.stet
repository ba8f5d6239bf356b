// Sets what's heard behind the actors. It takes the gains that were chosen for them, evens out the
// noise with fill if that's needed, and then raises the closed microphones to any rest.

import ./choices { Choice }
import ./choosing { Chooser }
import ./figures { figures_of }
import ./filling { Filler, Part }
import ./layouts { Layout, Strip, is_in_order }
import ./listening { Scene }
import ./pages { Slot }
import ./resting { Depth, Rester }
import ./rooms { Evening, Room }
import ./setups { Setup }
import ./sharing { Gain }

pub type Ambience {
  pub readonly total: Gain,
  track_count: Size,
  filler: Filler?,  // This is none if the noise needs no evening.
  rester: Rester?,  // This is none if there's no depth.
}

pub fn Ambience.new(
  scene: Scene,
  layout: Layout,
  setup: Setup,
  evening: Evening,
  depth: Depth?,
) -> Ambience {
  claim result.total == setup.total

  (total, track_count) = (setup.total, setup.track_count())
  if evening is :off and depth is none {
    return Ambience { total, track_count, filler: none, rester: none }
  }

  room = room_of(scene, layout, setup, evening)
  Ambience {
    total,
    track_count,
    filler: if room.is_evened { some(Filler(scene, layout, setup, room)) } else { none },
    rester: depth.map(decibels => Rester(setup, room, decibels)),
  }
}

// What a track has while it's muted has no say in the room level.
fn room_of(scene: Scene, layout: Layout, setup: Setup, evening: Evening) -> Room {
  (timeline, track_count) = (scene.timeline, setup.track_count())
  heard = List
    .filled_by(track_count, track => Size(track))
    .filter(track => not layout.mutes_throughout(track, timeline))
  has_mutes = layout.pages.any(strips => strips.any(strip => strip.muted != 0))
  figures = if has_mutes {
    figures_of(scene, layout.muted_frames(timeline, track_count))
  } else {
    scene.figures
  }

  Room(figures, heard, setup.trims, evening)
}

// Says whether each choice has to list every track, as it does if they all rest.
pub fn Ambience.needs_every_track(self) -> Bool { @rester is not none }

// Moves on to the page that the chooser has been turned to. Call it for each page in turn.
pub inline fn Ambience.turn_to(
  edit self,
  chooser: Chooser,
  scene: Scene,
  layout: Layout,
  page: Size,
) {
  claim @total == old @total

  if edit @filler is some(filler) {
    parts = List.filled_by(@track_count, track => Part {
      speaking: chooser.speaking_points(track),
      fixed: chooser.line_points(track) | ~chooser.free_points(track),
    })

    filler.turn_to(layout, page, parts)
  }

  if edit @rester is some(rester) {
    rester.turn_to(scene, page, List.filled_by(@track_count, track => chooser.free_points(track)))
  }
}

// Adds the fill and the rests to the choice for a point. Returns the points of the page where
// they may change, even if the choice doesn't.
pub inline fn Ambience.add_to(edit self, edit choice: Choice, strips: [Strip], slot: Slot) -> u64 {
  proved require is_in_order(strips), choice.has_controls(strips, slot), choice.fits(@total)

  claim @total == old @total and choice.has_controls(strips, slot) and choice.fits(@total)

  var changes: u64 = 0
  if edit @filler is some(filler) {
    is_settled = filler.step(edit choice, strips, slot, @total, @rester)
    changes = if is_settled { filler.changes } else { u64.max_value() }
  }

  if @rester is some(rester) {
    noise = if @filler is some(filler) { filler.noise() } else { rester.noise(choice) }
    rester.raise(edit choice, slot, @total, noise)
    changes |= rester.changes
  }

  changes
}
