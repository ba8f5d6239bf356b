// Holds the mix's noise at the room level. It starts from the gains that the microphones would have
// without evening. Actors keep theirs, and the rest of the total goes to whichever microphones can
// best fill in the noise that's missing. In a pause, that's all of it.

import ./backgrounds { room_sounds }
import ./choices { Choice }
import ./fades { fade_in, fade_out }
import ./layouts { Layout, Strip, is_in_order }
import ./listening { Scene }
import ./pages { Slot, edges, has_slot, with_frames_after, with_frames_before }
import ./resting { Need, Rester }
import ./rooms { Noise, Room }
import ./sets { Points }
import ./setups { Setup }
import ./sharing { Gain }

// An actor keeps their gain this much longer than their microphone is held open, in case the line
// ends too softly to be recognized.
const lingering = 300ms

// Noise is counted in parts of the room level's power. This much (0.5 dB) may go unfilled.
const slack: F32 = 0.1

// It isn't worth opening a microphone for less.
const least_fill: F32 = 0.01

// Fill comes from a microphone near the room level if it can, since that sounds most like the room
// and follows it best. Their noise is compared in bands of this many dB, so that fill seldom moves.
const band = 3.0

// Fill gives way to the resting microphones in this many steps.
const steps_down = 64

// A microphone's part in a page of points, without evening. It's opened for its actor where it's
// `speaking`. Where it's `fixed`, it has to have just that gain: in a line, or if it isn't free.
pub data Part { speaking: u64 = 0, fixed: u64 = 0 }

// The masks are of the current page's points.
type Source {
  noise: F32,     // What it brings, for each unit of its gain's square.
  distance: F32,  // From the room level, in bands.
  most: Int,      // What its actor gets alone.
  usual: Int,     // What it takes to carry the room by itself, up to `most`.
  part: Part = Part {},
  near_line: u64 = 0,  // It's speaking, or lingering.
  opening: u64 = 0,    // It has only just started to speak.
  fit: u64 = 0,        // It may fill.
  kept: Int = 0,       // The gain that its actor keeps at this point.
  goal: Int = 0,       // That and its fill, once any fade is over.
  gain: Int = 0,
}

fn Source.new(setup: Setup, room: Room, track: Size) -> Source {
  (noise, most) = (room.unit_noise(setup, track), Int(setup.alone(track)))

  // One that couldn't be measured is the last choice, since it may not really be at the room level.
  distance = room.excesses[track].map(each => F32((each.abs() / band).floor())) else F32.infinity()
  Source { noise, distance, most, usual: min(whole((1.0 / noise).sqrt()), most) }
}

inline fn whole(x: F32) -> Int { x.round().to_int() else panic("a gain is finite") }

inline fn Source.noise_at(self, gain: Int) -> F32 { F32(gain * gain) * @noise }

pub type Filler {
  rise_time: Slot = 1,  // The scene's first point has no fade.
  fade_in_time: Slot,
  fall_time: Slot,
  linger: Slot,
  sources: List<Source>,
  unfit: List<Points>,  // Where each track can't fill.
  any_fit: u64 = 0,
  lifts: List<Size> = [],  // Scratch space for a fade.
  overridden_noise: F32 = 0.0,
  pub readonly changes: u64 = 0,  // The points of the page where any mask changes.
  open: List<Size> = [],          // The tracks that have a gain, or are about to.
}

pub fn Filler.new(scene: Scene, layout: Layout, setup: Setup, room: Room) -> Filler {
  timeline = scene.timeline
  tracks = List.filled_by(setup.track_count(), track => Size(track))
  measured = tracks.filter(track => room.excesses[track] is not none)
  muted = layout.muted_frames(timeline, tracks.size)
  sounds = room_sounds(scene.backgrounds, measured, muted, timeline)
  Filler {
    fade_in_time: timeline.frames_in(fade_in),
    fall_time: timeline.frames_in(fade_out),
    linger: timeline.frames_in(lingering),
    sources: tracks.map(track => Source(setup, room, track)),
    unfit: scene.backgrounds.map(background => background.unfit_points(sounds, timeline)),
  }
}

// Returns the noise that there will be once any fade is over.
pub fn Filler.noise(self) -> Noise {
  var noise = Noise { overrides: @overridden_noise }
  for source in @sources {
    noise.speakers += source.noise_at(source.kept)
    noise.fill += source.noise_at(source.goal) - source.noise_at(source.kept)
  }

  noise
}

// Moves on to a page, given each track's part in it. Call it for each page in turn.
pub simd fn Filler.turn_to(edit self, layout: Layout, page: Size, parts: [Part]) {
  for track, edit source in @sources {
    part = parts[track]
    near_line = with_frames_after(part.speaking, source.part.speaking, @linger)
    source.opening = if near_line == 0 {
      0
    } else {
      near_line & with_frames_after(~near_line, ~source.near_line, @fade_in_time)
    }

    source.near_line = near_line
    (source.part, source.fit) = (part, ~@unfit[track].page(page))
  }

  // Fill has to be gone by the time that an edit starts.
  for strip in layout.pages[page] {
    @sources[strip.track].fit &= ~with_frames_before(strip.muted | strip.overridden, 0, @fall_time)
  }

  if page + 1 < layout.pages.size {
    for strip in layout.pages[page + 1] {
      @sources[strip.track].fit &= ~with_frames_before(
        0,
        strip.muted | strip.overridden,
        @fall_time,
      )
    }
  }

  (@changes, @any_fit) = (0, 0)
  for source in @sources {
    @changes |= edges(source.part.fixed)
      | edges(source.near_line)
      | edges(source.opening)
      | edges(source.fit)
    @any_fit |= source.fit
  }
}

// Evens out the choice for the next point, and says whether its gains are the same as at the last.
pub simd fn Filler.step(
  edit self,
  edit choice: Choice,
  strips: [Strip],
  slot: Slot,
  total: Gain,
  rester: Rester?,
) -> Bool {
  proved require is_in_order(strips), choice.has_controls(strips, slot), choice.fits(total)

  claim choice.has_controls(strips, slot) and choice.fits(total)

  (missing, left) = @keep_actors(choice, slot, total)
  @choose_fill(slot, missing, left)
  held_back = if rester is some(resting) { @make_room(resting, slot, left) } else { 0 }
  for track in @open { choice.include(track, strips, slot) }
  is_settled = @fade(edit choice, slot, total, held_back)
  @rise_time = @fade_in_time
  is_settled
}

// Sets each goal to what the actor keeps. Returns how much noise is then missing, and how much of
// the total is left.
inline fn Filler.keep_actors(edit self, choice: Choice, slot: Slot, total: Gain) -> (F32, Int) {
  for track in @open { (@sources[track].kept, @sources[track].goal) = (0, 0) }

  var missing = F32(1), left = Int(total)
  @overridden_noise = 0.0
  for i, track in choice.tracks {
    edit source = @sources[track]
    if choice.controls[i] is :overridden(gain) {
      noise = source.noise_at(choice.heard_overrides[i])
      missing -= noise
      @overridden_noise += noise
      left -= gain
      continue
    }

    source.kept = source.keeps(choice.gains[i], slot, @rise_time)
    missing -= source.noise_at(source.kept)
    left -= source.kept

    // With no microphone fit to fill, the pause is carried as it would be without evening.
    is_last_resort = choice.carrier == track and not has_slot(@any_fit, slot)
    source.goal =
      max(source.kept, if is_last_resort { min(Int(choice.gains[i]), source.usual) } else { 0 })
    if source.goal > 0 { @open.push_unique(track) }
  }

  (missing, left)
}

// Returns how much an actor keeps of the gain that their microphone would have without evening.
// If it would have been carrying the pause before the line, it has to fade in first.
inline fn Source.keeps(self, gain: Gain, slot: Slot, rise_time: Int) -> Int {
  if has_slot(@part.fixed, slot) { return gain }
  if has_slot(@opening, slot) { return min(Int(gain), @gain + @most.ceil_div(rise_time)) }
  if has_slot(@near_line, slot) { gain } else { 0 }
}

// Raises goals until no noise is missing, or nothing is left to fill it with.
inline fn Filler.choose_fill(edit self, slot: Slot, all_missing: F32, all_left: Int) {
  var missing = all_missing, left = all_left
  while missing > slack and left > 0 {
    decreases left

    track = @best_source(slot, missing, left) else return
    edit source = @sources[track]
    enough = whole(((source.noise_at(source.goal) + missing) / source.noise).sqrt())
    goal = min(max(enough, source.goal + 1), source.reach(left))
    missing -= source.noise_at(goal) - source.noise_at(source.goal)
    left -= goal - source.goal
    source.goal = goal
    @open.push_unique(track)
  }
}

inline fn Source.reach(self, left: Int) -> Int { min(@goal + left, @most) }

// Of the microphones that can fill in all that's missing, returns the nearest to the room level. If
// none can, returns the one that brings the most for its gain. Any that's open already wins a tie.
inline fn Filler.best_source(self, slot: Slot, missing: F32, left: Int) -> Size? {
  var best: (Bool, F32, Int, Size)? = none
  for track, source in @sources {
    if not has_slot(source.fit & ~source.part.fixed, slot) { continue }

    // Once one can fill in everything, most of the others are ruled out without any arithmetic.
    if best is some((false, distance, gain, _))
        and (source.distance, -source.gain) >= (distance, gain) {
      continue
    }

    reach = source.reach(left)
    brings = source.noise_at(reach) - source.noise_at(source.goal)
    if brings < least_fill { continue }

    is_short = brings < missing - slack
    cost = if is_short { F32(reach - source.goal) / brings } else { source.distance }
    rank = (is_short, cost, -source.gain, track)
    if best is not some(other) or rank < other { best = rank }
  }

  best.map(rank => rank.3)
}

// Lowers the fill's goals until the closed microphones can rest in full, or the noise would dip too
// far. Returns how much of what's `left` they get, which fill has to leave them even as it fades.
fn Filler.make_room(edit self, rester: Rester, slot: Slot, left: Int) -> Int {
  var need = Need {}, spare = left, fills = List<Fill>()
  for track, source in @sources {
    least = max(source.kept, rester.gain_at(track, slot))
    spare -= source.goal - source.kept
    if source.goal > least {
      fills.push(Fill { track, range: source.goal - least })
    } else {
      need.gain += least - source.goal
      need.noise += source.noise_at(least) - source.noise_at(source.goal)
    }
  }

  full = @noise()
  var given = 0
  while given < steps_down and not fills.is_empty() {
    (noise, freed) = @after_giving(fills, full, given)
    if rester.can_meet(need, noise, spare + freed) { break }

    (less_noise, more_freed) = @after_giving(fills, full, given + 1)
    if rester.is_too_quiet(need, less_noise, spare + more_freed) { break }
    given += 1
  }

  for fill in fills {
    @sources[fill.track].goal -= fill.given_up(given)
    spare += fill.given_up(given)
  }

  min(need.gain, spare)
}

// A microphone whose goal can come down by as much as `range`.
data Fill { track: Size, range: Int }

inline fn Fill.given_up(self, steps: Int) -> Int { @range * steps / steps_down }

// Returns the noise and how much of the total is freed, if the fills come down this many steps.
inline fn Filler.after_giving(self, fills: [Fill], full: Noise, steps: Int) -> (Noise, Int) {
  lost = fills.sum(fill => {
    source = @sources[fill.track]
    source.noise_at(source.goal) - source.noise_at(source.goal - fill.given_up(steps))
  })

  (Noise { ..full, fill: full.fill - lost }, fills.sum(fill => fill.given_up(steps)))
}

// Moves each gain one step toward its goal, and says whether none has changed. While one fill
// gives way to another, they may have to share what's left.
inline fn Filler.fade(
  edit self,
  edit choice: Choice,
  slot: Slot,
  total: Gain,
  held_back: Size,
) -> Bool {
  proved require choice.fits(total)

  claim choice.tracks == old choice.tracks and choice.controls == old choice.controls
  claim choice.fits(total)

  @lifts.clear()
  for i in 0..choice.tracks.size {
    source = @sources[choice.tracks[i]]
    choice.limit(i, Gain(source.kept))
    @lifts.push(@next_fill(source, slot))
  }

  choice.raise_by(@lifts, total, held_back)
  var is_settled = true
  for i, track in choice.tracks {
    gain = if choice.controls[i] is :automatic { Int(choice.gains[i]) } else { 0 }
    is_settled &= gain == @sources[track].gain
    @sources[track].gain = gain
  }

  @open.retain(track => @sources[track].gain > 0 or @sources[track].goal > 0)
  is_settled
}

// Returns how much a microphone wants at this point, beyond what its actor keeps.
inline fn Filler.next_fill(self, source: Source, slot: Slot) -> Size {
  if has_slot(source.part.fixed, slot) { return 0 }

  // A noisy microphone has further to fall after its actor's line, so it starts faster.
  fall = (if source.gain > source.usual { source.most } else { source.usual }).ceil_div(@fall_time)
  rise = source.goal.ceil_div(@rise_time)
  max(source.goal.clamp(source.gain - fall, source.gain + rise) - source.kept, 0)
}
