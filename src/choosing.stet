// The automatic choice of which microphones to open. The whole scene has been heard by now, so it
// can look ahead, and open a microphone before its line begins without delaying any audio.
//
// It takes the points a page at a time. Masks show where anything changes, so it only works out
// gains there and during fades, and only for the few microphones that are in play.

part proofs/choosing

import ./choices { Choice }
import ./detector { warm_up }
import ./fades { fade_in, fade_out }
import ./filling { Filler, Part }
import ./judging { Judge, Verdict }
import ./layouts { Layout, Strip, is_in_order, strip_of }
import ./listening { Scene }
import ./pages {
  Slot, has_slot, mask_from, mask_of, page_size, with_frames_after, with_frames_before,
}
import ./resting { Rester }
import ./setups { Setup }
import ./sharing { Control, Gain, Wish, is_rising }

// A microphone starts to open this long before a vowel is recognized. That covers the consonants
// before it, and the fade out of the microphone that it takes over from.
const lead_time = 280ms

// It stays open this long after the last vowel.
const hold_time = 250ms

// The masks are of the current page's points.
type Microphone {
  earlier_speech: u64 = 0,  // From the verdict on the last page.
  verdict: Verdict = Verdict {},
  speaking: u64 = 0,    // Its actor is about to speak, or has only just stopped.
  free: u64 = 0,        // It's alive, and under automatic control.
  strip: Size? = none,  // Where its edits are among the page's strips.
  openness: F32 = 0.0,  // From 0 to 1.
}

pub type Chooser {
  setup: Setup,
  lead: Slot,
  hold: Slot,
  first_known_noise: Size,
  step_up: F32,
  step_down: F32,
  judge: Judge,
  filler: Filler?,  // This is none if the noise needs no evening.
  rester: Rester?,  // This is none if there's no depth.
  microphones: List<Microphone>,
  coming: List<Verdict>,  // The verdicts on the page after the current one.
  muted: List<u64>,       // Scratch space for the judge.
  page: Size = 0,
  speaking: u64 = 0,       // The points where any free microphone's actor is speaking.
  changes: u64 = 0,        // The points where a microphone's masks or its override change.
  holder: Size? = none,    // The microphone that carries the room's noise when nobody is speaking.
  room_noise: Int = -256,  // The holder's noise. It starts low, so that the quietest goes first.
  pub readonly choice: Choice = Choice {},
}

pub fn Chooser.new(
  scene: Scene,
  layout: Layout,
  take setup: Setup,
  take filler: Filler?,
  take rester: Rester?,
) -> Chooser {
  (timeline, track_count) = (scene.timeline, scene.books.size)
  var chooser = Chooser {
    setup,
    lead: timeline.frames_in(lead_time),
    hold: timeline.frames_in(hold_time),
    first_known_noise: timeline.frames_in(warm_up),
    step_up: 1.0 / F32(timeline.frames_in(fade_in)),
    step_down: 1.0 / F32(timeline.frames_in(fade_out)),
    judge: Judge(scene),
    filler,
    rester,
    microphones: List.filled(track_count, Microphone {}),
    coming: List.filled(track_count, Verdict {}),
    muted: List.filled(track_count, 0),
  }

  chooser.look_ahead(scene, layout, 0)
  chooser
}

fn Chooser.look_ahead(edit self, scene: Scene, layout: Layout, page: Size) {
  claim identical(@microphones, old @microphones)

  if page >= scene.timeline.frame_page_count() {
    @coming.fill(Verdict {})
    return
  }

  for strip in layout.pages[page] { @muted[strip.track] = strip.muted_frames() }
  @judge.judge(scene, page, @setup.scales, @muted, edit @coming)
  for strip in layout.pages[page] { @muted[strip.track] = 0 }
}

// Says whether it has been turned to the page that has these strips.
pub spec fn Chooser.follows(self, strips: [Strip]) -> Bool {
  is_in_order(strips)
    and are_linked(@microphones, strips)
    and is_rising(@choice.tracks)
    and every strip in strips {
      strip.only_changes_at(@changes) and (strip.overridden == 0 or @choice.tracks.has(strip.track))
    }
}

// Moves on to a page. Call it for each page in turn.
pub fn Chooser.turn_to(edit self, scene: Scene, layout: Layout, page: Size) {
  claim page < layout.pages.size and @follows(layout.pages[page])

  for track in 0..@microphones.size {
    edit microphone = @microphones[track]
    was_dead = microphone.verdict.dead >> (page_size - 1)
    (microphone.earlier_speech, microphone.verdict) = (microphone.verdict.speech, @coming[track])

    // A track isn't free if it's dead in the frame on either side of a point.
    dead = microphone.verdict.dead
    microphone.free = ~(dead | (dead <<% 1) | was_dead)
    microphone.strip = none
  }

  @look_ahead(scene, layout, page + 1)
  var speaking: u64 = 0, changes: u64 = 0
  strips = layout.pages[page]
  for i, strip in strips {
    invariant are_linked(@microphones, strips[..i])
    invariant every earlier in strips[..i] { earlier.only_changes_at(changes) }

    edit microphone = @microphones[strip.track]
    microphone.free &= ~(strip.muted | strip.overridden)
    microphone.strip = i
    changes |= strip.changes()
  }

  is_resting = @rester is not none  // Then every microphone is in play.
  @choice.tracks.clear()
  for track in 0..@microphones.size {
    invariant every strip in strips { strip.only_changes_at(changes) }
    invariant is_rising(@choice.tracks) and every listed in @choice.tracks { listed < track }
    invariant every strip in strips {
      if strip.track < track and strip.overridden != 0 { @choice.tracks.has(strip.track) }
    }

    edit microphone = @microphones[track]
    microphone.speaking = microphone.near_speech(@coming[track].speech, @lead, @hold)
    speaking |= microphone.speaking & microphone.free
    changes |= pages.edges(microphone.speaking) | pages.edges(microphone.free)
    is_overridden = microphone.strip is some(i) and strips[i].overridden != 0
    if is_overridden { changes |= pages.edges(microphone.verdict.dead) }
    if (microphone.speaking != 0) | (microphone.openness > 0.0) | is_overridden | is_resting {
      @choice.tracks.push(track)
    }
  }

  (@page, @speaking, @changes) = (page, speaking, changes)
  if edit @rester is some(rester) {
    rester.turn_to(scene, page, @microphones.map(each => each.free))
  }

  if edit @filler is some(filler) {
    // A crossfade is over this long before the speech.
    settled = @lead - scene.timeline.frames_in(fade_out)
    parts = List.filled_by(@microphones.size, track => {
      microphone = @microphones[track]
      in_line = microphone.near_speech(@coming[track].speech, settled, @hold)
      Part { speaking: microphone.speaking, fixed: in_line | ~microphone.free }
    })

    filler.turn_to(layout, page, parts)
  }
}

// Returns the points from `lead` before the actor's speech to `hold` after it.
inline fn Microphone.near_speech(self, coming: u64, lead: Slot, hold: Slot) -> u64 {
  speech = @verdict.speech
  if @earlier_speech | speech | coming == 0 { return 0 }
  with_frames_before(speech, coming, lead) | with_frames_after(speech, @earlier_speech, hold)
}

// Sets `choice` for a point of the current page, and returns the first point that may need another.
// Call it for that one next. `end` is the number of points in the page.
pub simd fn Chooser.choose(
  edit self,
  scene: Scene,
  strips: [Strip],
  slot: Slot,
  end: Size,
) -> Size {
  require slot < end <= page_size
  proved require @follows(strips)

  claim slot < result <= end and @follows(strips)
  claim @choice.has_controls(strips, slot)
  claim every strip in strips {
    every later in slot..result { strip.control(later) == strip.control(slot) }
  }

  var changes = @changes
  is_pause = not has_slot(@speaking, slot)
  carrier = if is_pause { @choose_holder(scene, slot) } else { none }
  is_rustling = carrier is some(holder) and has_slot(@near_rustle(holder), slot)
  if carrier is some(holder) {
    // A holder that rustles has to give way as soon as any other microphone is quiet.
    changes |= if is_rustling { u64.max_value() } else { @near_rustle(holder) }
    add_track(edit @choice.tracks, holder)
  }

  @read_controls(strips, slot)
  overridden_power = @overridden_power()
  var is_settled = @fade(slot, carrier, overridden_power)
  @wish(slot, overridden_power)
  if @filler is some(filler) {
    changes |= filler.changes
    is_settled &= @even(strips, slot, carrier)
  }

  if @rester is some(rester) {
    changes |= rester.changes
    @rest(slot)
  }

  next = if is_settled {
    min((changes & mask_from(slot + 1)).trailing_zeros(), end)
  } else {
    slot + 1
  }

  prove every strip in strips {
    every later in slot..next { strip.control(later) == strip.control(slot) }
  } by {
    control_holds_between_changes(strip, @changes, slot, next)
  }

  last = next - 1
  if not is_pause and mask_of(next, next + 1) & @speaking == 0 { @holder = @last_speaker(last) }
  if carrier is some(holder) and not is_rustling { @room_noise = @noise_of(scene, holder, last) }
  next
}

inline fn add_track(edit tracks: List<Size>, track: Size) {
  proved require is_rising(tracks)

  claim is_rising(tracks) and every listed in old tracks { tracks.has(listed) }

  if not tracks.has(track) {
    tracks.insert(tracks.partition_point(each => each < track), track)
  }
}

// Sets the choice's controls, and how much of each override is heard.
inline fn Chooser.read_controls(edit self, strips: [Strip], slot: Slot) {
  proved require is_in_order(strips), are_linked(@microphones, strips)

  claim @choice.tracks == old @choice.tracks and @choice.controls.size == @choice.tracks.size
  claim every i, track in @choice.tracks {
    @choice.controls[i] == strip_of(strips, track).control(slot)
  }

  @choice.controls.clear()
  @choice.heard_overrides.clear()
  for track in @choice.tracks {
    microphone = @microphones[track]
    control = if microphone.strip is some(i) { strips[i].control(slot) } else { :automatic }
    is_dead = has_slot(microphone.verdict.dead, slot)
    @choice.controls.push(control)
    @choice.heard_overrides.push(if is_dead { 0 } else { control.reserved() })
  }
}

// The overrides let noise through too, which leaves less for the others to carry. Each is measured
// against its actor's trimmed gain.
inline fn Chooser.overridden_power(self) -> F32 {
  var power = F32(0)
  for i, gain in @choice.heard_overrides {
    if gain == 0 { continue }
    power += (
      F32(gain) / (F32(max(@setup.solo_gain, 1)) * @setup.scales[@choice.tracks[i]].factor)
    ).powi(2)
  }

  power
}

// Moves each microphone one step toward being open or closed, and says whether all have got there.
inline fn Chooser.fade(edit self, slot: Slot, carrier: Size?, overridden_power: F32) -> Bool {
  claim have_same_strips(@microphones, old @microphones)

  var is_settled = true
  for track in @choice.tracks {
    edit microphone = @microphones[track]
    target = if carrier == track {
      max(1.0 - overridden_power, 0.0).sqrt()
    } else {
      F32(Int(has_slot(microphone.speaking, slot)))
    }

    openness = microphone.openness
    microphone.openness = target.clamp(openness - @step_down, openness + @step_up)
    is_settled &= microphone.openness == target
  }

  is_settled
}

// Separate noises add by their powers, so the noise is steady if the gains' squares have a fixed
// sum.
inline fn Chooser.wish(edit self, slot: Slot, overridden_power: F32) {
  power = overridden_power + @choice.tracks.sum(track => @microphones[track].weight(slot).powi(2))
  scale = if power > 0.0 { F32(@setup.solo_gain) / power.sqrt() } else { 0.0 }
  @choice.wishes.clear()
  for track in @choice.tracks {
    wish = (@microphones[track].weight(slot) * scale).round().to_int()
    @choice.wishes.push(@setup.scales[track].times(Gain(wish else panic("a gain is finite"))))
  }
}

// Replaces the wishes with ones that even out the noise, and says whether those have settled. They
// fit in the total, so they're granted in full.
fn Chooser.even(edit self, strips: [Strip], slot: Slot, carrier: Size?) -> Bool {
  proved require is_in_order(strips), are_linked(@microphones, strips), is_rising(@choice.tracks)
  proved require @choice.has_controls(strips, slot)

  claim @choice.has_controls(strips, slot)
  claim every listed in old @choice.tracks { @choice.tracks.has(listed) }

  edit filler = @filler else return true

  // If the overrides come to more than the total, the plan is about to be refused.
  gains = sharing.share(@choice.wishes, @choice.controls, filler.total) else return true
  is_settled = filler.step(slot, @choice, gains, carrier, @rester)
  for track in filler.open { add_track(edit @choice.tracks, track) }
  @choice.wishes.clear()
  for track in @choice.tracks { @choice.wishes.push(filler.gain(track)) }
  @read_controls(strips, slot)
  is_settled
}

// Replaces the wishes with ones that have the closed microphones at rest. They fit in the total, so
// they're granted in full.
fn Chooser.rest(edit self, slot: Slot) {
  rester = @rester else return

  // If the overrides come to more than the total, the plan is about to be refused.
  gains = sharing.share(@choice.wishes, @choice.controls, rester.total) else return
  noise = if @filler is some(filler) { filler.noise() } else { rester.noise(@choice, gains) }

  @choice.wishes = rester.raise(slot, gains, noise).map(gain => Wish(gain))
}

inline fn Microphone.weight(self, slot: Slot) -> F32 {
  if has_slot(@free, slot) { @openness } else { 0.0 }
}

// Of the free microphones whose actors are speaking at a point, returns the one with the latest
// speech that the lead can see.
fn Chooser.last_speaker(self, slot: Slot) -> Size? {
  seen = slot + @lead + 1
  var speaker: Size? = none, latest = 0
  for track in @choice.tracks {
    microphone = @microphones[track]
    if not has_slot(microphone.speaking & microphone.free, slot) { continue }

    current = microphone.verdict.speech & mask_of(0, seen)
    coming = @coming[track].speech & mask_of(0, seen - page_size)
    end = if coming != 0 {
      2 * page_size + coming.bit_width()
    } else if current != 0 {
      page_size + current.bit_width()
    } else {
      microphone.earlier_speech.bit_width()
    }

    if end > latest { (speaker, latest) = (track, end) }
  }

  speaker
}

// The last speaker's microphone holds the room for as long as it can. If it's about to rustle, or
// isn't free, the one whose noise is most alike takes over.
fn Chooser.choose_holder(edit self, scene: Scene, slot: Slot) -> Size? {
  if scene.timeline.length == 0 { return none }
  if @holder is some(holder) and has_slot(@microphones[holder].free & ~@near_rustle(holder), slot) {
    return holder
  }

  var best: (Bool, Bool, Int, Size)? = none
  for track, microphone in @microphones {
    if not has_slot(microphone.free, slot) { continue }
    difference = (@noise_of(scene, track, slot + @lead) - @room_noise).abs()
    rank = (has_slot(@near_rustle(track), slot), @holder != track, difference, track)
    if best is not some(other) or rank < other { best = rank }
  }

  @holder = best.map(rank => rank.3)
  @holder
}

// Returns the points where a track is rustling, or will be within the lead.
inline fn Chooser.near_rustle(self, track: Size) -> u64 {
  with_frames_before(@microphones[track].verdict.rustle, @coming[track].rustle, @lead)
}

// Returns a track's trimmed noise this many frames into the page, or at the scene's end if that's
// sooner. Until the estimates have warmed up they say little about the microphones, so it looks
// past that.
inline fn Chooser.noise_of(self, scene: Scene, track: Size, offset: Size) -> Int {
  wanted = max(@page * page_size + offset, @first_known_noise)
  frame = min(wanted, scene.timeline.frame_count() - 1)
  scene.books[track].page(frame / page_size).noise(frame % page_size) + @setup.scales[track].steps
}
