// The automatic choice of which microphones to open. The whole scene has been heard by now, so it
// can look ahead, and open a microphone before its line begins without delaying any audio.
//
// It takes the points a page at a time. Masks show where anything changes, so it only works out
// gains there and during fades, and only for the few microphones that are in play.

part proofs/choosing

import ./choices { Choice }
import ./detector { warm_up }
import ./fades { fade_in, fade_out }
import ./judging { Judge, Verdict }
import ./layouts { Layout, Strip, is_in_order, strip_of }
import ./listening { Scene }
import ./pages {
  Slot, has_slot, mask_of, next_slot, page_size, with_frames_after, with_frames_before,
}
import ./setups { Setup }
import ./sharing { Gain, Wish, is_rising }

// A microphone starts to open this long before a vowel is recognized. That covers the consonants
// before it, and the fade out of the microphone that it takes over from.
const lead_time = 280ms

// It stays open this long after the last vowel.
const hold_time = 250ms

// The masks are of the current page's points.
type Microphone {
  earlier_speech: u64 = 0,  // From the verdict on the last page.
  verdict: Verdict = Verdict {},
  speaking: u64 = 0,    // Its actor is about to speak, or has only just stopped.
  free: u64 = 0,        // It's alive, and under automatic control.
  strip: Size? = none,  // Where its edits are among the page's strips.
  openness: F32 = 0.0,  // From 0 to 1.
}

pub type Chooser {
  setup: Setup,
  lead: Slot,
  hold: Slot,
  settled_lead: Slot,  // A crossfade is over this long before the speech.
  first_known_noise: Size,
  step_up: F32,
  step_down: F32,
  judge: Judge,
  lists_every_track: Bool,  // Otherwise a choice only lists those that are in play.
  microphones: List<Microphone>,
  coming: List<Verdict>,  // The verdicts on the page after the current one.
  muted: List<u64>,       // Scratch space for the judge, with each track's muted frames in a page.
  page: Size = 0,
  speaking: u64 = 0,       // The points where any free microphone's actor is speaking.
  changes: u64 = 0,        // The points where a microphone's masks or its override change.
  holder: Size? = none,    // The microphone that carries the room's noise when nobody is speaking.
  room_noise: Int = -256,  // The holder's noise. It starts low, so that the quietest goes first.
  // For each of the choice's tracks, the gain that it should have if it's automatic and the total
  // allows.
  pub readonly wishes: List<Wish> = [],
}

pub fn Chooser.new(
  scene: Scene,
  layout: Layout,
  take setup: Setup,
  lists_every_track: Bool,
) -> Chooser {
  (timeline, track_count) = (scene.timeline, scene.books.size)
  var chooser = Chooser {
    setup,
    lead: timeline.frames_in(lead_time),
    hold: timeline.frames_in(hold_time),
    settled_lead: timeline.frames_in(lead_time) - timeline.frames_in(fade_out),
    first_known_noise: timeline.frames_in(warm_up),
    step_up: 1.0 / F32(timeline.frames_in(fade_in)),
    step_down: 1.0 / F32(timeline.frames_in(fade_out)),
    judge: Judge(scene),
    lists_every_track,
    microphones: List.filled(track_count, Microphone {}),
    coming: List.filled(track_count, Verdict {}),
    muted: List.filled(track_count, 0),
  }

  chooser.look_ahead(scene, layout, 0)
  chooser
}

fn Chooser.look_ahead(edit self, scene: Scene, layout: Layout, page: Size) {
  claim identical(@microphones, old @microphones)

  if page >= scene.timeline.frame_page_count() {
    @coming.fill(Verdict {})
    return
  }

  for strip in layout.pages[page] { @muted[strip.track] = strip.muted_frames() }
  @judge.judge(scene, page, @setup.scales, @muted, edit @coming)
  for strip in layout.pages[page] { @muted[strip.track] = 0 }
}

// Says whether it has been turned to the page that has these strips.
pub spec fn Chooser.follows(self, strips: [Strip]) -> Bool {
  is_in_order(strips)
    and are_linked(@microphones, strips)
    and every strip in strips { strip.only_changes_at(@changes) }
}

// Moves on to a page, and lists the tracks that are in play there. Call it for each page in turn.
pub fn Chooser.turn_to(edit self, edit choice: Choice, scene: Scene, layout: Layout, page: Size) {
  claim page < layout.pages.size and @follows(layout.pages[page])
  claim choice.lists_overrides(layout.pages[page])

  for track in 0..@microphones.size {
    edit microphone = @microphones[track]
    was_dead = microphone.verdict.dead >> (page_size - 1)
    (microphone.earlier_speech, microphone.verdict) = (microphone.verdict.speech, @coming[track])

    // A track isn't free if it's dead in the frame on either side of a point.
    dead = microphone.verdict.dead
    microphone.free = ~(dead | (dead <<% 1) | was_dead)
    microphone.strip = none
  }

  @look_ahead(scene, layout, page + 1)
  var speaking: u64 = 0, changes: u64 = 0
  strips = layout.pages[page]
  for i, strip in strips {
    invariant are_linked(@microphones, strips[..i])
    invariant every earlier in strips[..i] { earlier.only_changes_at(changes) }

    edit microphone = @microphones[strip.track]
    microphone.free &= ~(strip.muted | strip.overridden)
    microphone.strip = i
    changes |= strip.changes()
  }

  choice.tracks.clear()
  for track in 0..@microphones.size {
    invariant every strip in strips { strip.only_changes_at(changes) }
    invariant is_rising(choice.tracks) and every listed in choice.tracks { listed < track }
    invariant every strip in strips {
      if strip.track < track and strip.overridden != 0 { choice.tracks.has(strip.track) }
    }

    edit microphone = @microphones[track]
    microphone.speaking = microphone.near_speech(@coming[track].speech, @lead, @hold)
    speaking |= microphone.speaking & microphone.free
    changes |= pages.edges(microphone.speaking) | pages.edges(microphone.free)
    is_overridden = microphone.strip is some(i) and strips[i].overridden != 0
    if is_overridden { changes |= pages.edges(microphone.verdict.dead) }
    is_open = (microphone.speaking != 0) | (microphone.openness > 0.0)
    if is_open | is_overridden | @lists_every_track { choice.tracks.push(track) }
  }

  (@page, @speaking, @changes) = (page, speaking, changes)
}

// Returns the points of the current page where a track is opened for its actor.
pub inline fn Chooser.speaking_points(self, track: Size) -> u64 { @microphones[track].speaking }

// The same, but only once any crossfade to it is over.
pub inline fn Chooser.line_points(self, track: Size) -> u64 {
  @microphones[track].near_speech(@coming[track].speech, @settled_lead, @hold)
}

// Returns the points of the current page where a track is alive and under automatic control.
pub inline fn Chooser.free_points(self, track: Size) -> u64 { @microphones[track].free }

// Returns the points from `lead` before the actor's speech to `hold` after it.
inline fn Microphone.near_speech(self, coming: u64, lead: Slot, hold: Slot) -> u64 {
  speech = @verdict.speech
  if @earlier_speech | speech | coming == 0 { return 0 }
  with_frames_before(speech, coming, lead) | with_frames_after(speech, @earlier_speech, hold)
}

// Sets `wishes`, and all of a choice but its gains, for a point of the current page. Returns the
// first point that may need others. `end` is the number of points in the page.
pub inline fn Chooser.choose(
  edit self,
  edit choice: Choice,
  scene: Scene,
  strips: [Strip],
  slot: Slot,
  end: Size,
) -> Size {
  require slot < end <= page_size
  proved require @follows(strips), choice.lists_overrides(strips)

  claim slot < result <= end and @follows(strips) and choice.has_controls(strips, slot)
  claim every strip in strips {
    every later in slot..result { strip.control(later) == strip.control(slot) }
  }

  var changes = @changes
  choice.carrier = if has_slot(@speaking, slot) { none } else { @choose_holder(scene, slot) }
  if choice.carrier is some(holder) {
    // A holder that rustles has to give way as soon as any other microphone is quiet.
    near_rustle = @near_rustle(holder)
    changes |= if has_slot(near_rustle, slot) { u64.max_value() } else { near_rustle }
    add_track(edit choice.tracks, holder)
  }

  @read_controls(edit choice, strips, slot)
  overridden_power = @overridden_power(choice)
  is_settled = @fade(choice, slot, overridden_power)
  @wish(choice, slot, overridden_power)
  next = if is_settled { min(next_slot(changes, slot), end) } else { slot + 1 }

  prove every strip in strips {
    every later in slot..next { strip.control(later) == strip.control(slot) }
  } by {
    control_holds_between_changes(strip, @changes, slot, next)
  }

  next
}

// Moves on to `next`, from the point that a choice was made for. Call `choose` for that one next.
pub inline fn Chooser.keep_until(edit self, choice: Choice, scene: Scene, slot: Slot, next: Size) {
  claim identical(@microphones, old @microphones) and @changes == old @changes

  last = next - 1
  is_last_speech = has_slot(@speaking, slot) and mask_of(next, next + 1) & @speaking == 0
  if is_last_speech { @holder = @last_speaker(choice, last) }
  if choice.carrier is some(holder) and not has_slot(@near_rustle(holder), slot) {
    @room_noise = @noise_of(scene, holder, last)
  }
}

inline fn add_track(edit tracks: List<Size>, track: Size) {
  proved require is_rising(tracks)

  claim is_rising(tracks) and every listed in old tracks { tracks.has(listed) }

  if not tracks.has(track) {
    tracks.insert(tracks.partition_point(each => each < track), track)
  }
}

// Sets the choice's controls, and how much of each override is heard.
inline fn Chooser.read_controls(self, edit choice: Choice, strips: [Strip], slot: Slot) {
  proved require is_in_order(strips), are_linked(@microphones, strips)

  claim choice.tracks == old choice.tracks and choice.controls.size == choice.tracks.size
  claim every i, track in choice.tracks {
    choice.controls[i] == strip_of(strips, track).control(slot)
  }

  choice.controls.clear()
  choice.heard_overrides.clear()
  for track in choice.tracks {
    microphone = @microphones[track]
    control = if microphone.strip is some(i) { strips[i].control(slot) } else { :automatic }
    is_dead = has_slot(microphone.verdict.dead, slot)
    choice.controls.push(control)
    choice.heard_overrides.push(if is_dead { 0 } else { control.reserved() })
  }
}

// The overrides let noise through too, which leaves less for the others to carry. Each is measured
// against its actor's trimmed gain.
inline fn Chooser.overridden_power(self, choice: Choice) -> F32 {
  var power = F32(0)
  for i, gain in choice.heard_overrides {
    if gain == 0 { continue }
    power += (
      F32(gain) / (F32(max(@setup.solo_gain, 1)) * @setup.scales[choice.tracks[i]].factor)
    ).powi(2)
  }

  power
}

// Moves each microphone one step toward being open or closed, and says whether all have got there.
inline fn Chooser.fade(edit self, choice: Choice, slot: Slot, overridden_power: F32) -> Bool {
  claim have_same_strips(@microphones, old @microphones)

  var is_settled = true
  for track in choice.tracks {
    edit microphone = @microphones[track]
    target = if choice.carrier == track {
      max(1.0 - overridden_power, 0.0).sqrt()
    } else {
      F32(Int(has_slot(microphone.speaking, slot)))
    }

    openness = microphone.openness
    microphone.openness = target.clamp(openness - @step_down, openness + @step_up)
    is_settled &= microphone.openness == target
  }

  is_settled
}

// Separate noises add by their powers, so the noise is steady if the gains' squares have a fixed
// sum.
inline fn Chooser.wish(edit self, choice: Choice, slot: Slot, overridden_power: F32) {
  power = overridden_power + choice.tracks.sum(track => @microphones[track].weight(slot).powi(2))
  scale = if power > 0.0 { F32(@setup.solo_gain) / power.sqrt() } else { 0.0 }
  @wishes.clear()
  for track in choice.tracks {
    wish = (@microphones[track].weight(slot) * scale).round().to_int()
    @wishes.push(@setup.scales[track].times(Gain(wish else panic("a gain is finite"))))
  }
}

inline fn Microphone.weight(self, slot: Slot) -> F32 {
  if has_slot(@free, slot) { @openness } else { 0.0 }
}

// Of the free microphones whose actors are speaking at a point, returns the one with the latest
// speech that the lead can see.
fn Chooser.last_speaker(self, choice: Choice, slot: Slot) -> Size? {
  seen = slot + @lead + 1
  var speaker: Size? = none, latest = 0
  for track in choice.tracks {
    microphone = @microphones[track]
    if not has_slot(microphone.speaking & microphone.free, slot) { continue }

    current = microphone.verdict.speech & mask_of(0, seen)
    coming = @coming[track].speech & mask_of(0, seen - page_size)
    end = if coming != 0 {
      2 * page_size + coming.bit_width()
    } else if current != 0 {
      page_size + current.bit_width()
    } else {
      microphone.earlier_speech.bit_width()
    }

    if end > latest { (speaker, latest) = (track, end) }
  }

  speaker
}

// The last speaker's microphone holds the room for as long as it can. If it's about to rustle, or
// isn't free, the one whose noise is most alike takes over.
fn Chooser.choose_holder(edit self, scene: Scene, slot: Slot) -> Size? {
  if scene.timeline.length == 0 { return none }
  if @holder is some(holder) and has_slot(@microphones[holder].free & ~@near_rustle(holder), slot) {
    return holder
  }

  var best: (Bool, Bool, Int, Size)? = none
  for track, microphone in @microphones {
    if not has_slot(microphone.free, slot) { continue }
    difference = (@noise_of(scene, track, slot + @lead) - @room_noise).abs()
    rank = (has_slot(@near_rustle(track), slot), @holder != track, difference, track)
    if best is not some(other) or rank < other { best = rank }
  }

  @holder = best.map(rank => rank.3)
  @holder
}

// Returns the points where a track is rustling, or will be within the lead.
inline fn Chooser.near_rustle(self, track: Size) -> u64 {
  with_frames_before(@microphones[track].verdict.rustle, @coming[track].rustle, @lead)
}

// Returns a track's trimmed noise this many frames into the page, or at the scene's end if that's
// sooner. Until the estimates have warmed up they say little about the microphones, so it looks
// past that.
inline fn Chooser.noise_of(self, scene: Scene, track: Size, offset: Size) -> Int {
  wanted = max(@page * page_size + offset, @first_known_noise)
  frame = min(wanted, scene.timeline.frame_count() - 1)
  scene.books[track].page(frame / page_size).noise(frame % page_size) + @setup.scales[track].steps
}
