// The automatic choice of which microphones to open. The whole scene has been heard by now, so it
// can look ahead, and open a microphone before its line begins without delaying any audio.

import masks
import ./judging { Judge, Verdict }
import ./listening { Scene }
import ./pages { has_slot, page_size }
import ./sharing { Control, Gain }

// A microphone starts to open this long before a vowel is recognized. That covers the consonants
// before it, and the fade out of the microphone that it takes over from.
const lead = 280ms

// It stays open this long after the last vowel.
const hold = 250ms
const fade_in = 40ms
const fade_out = 100ms

// The frames here are the latest that have been looked at, so they can be ahead of the present.
// `openness` runs from 0 to 1.
type Microphone { last_speech: Int? = none, last_rustle: Int? = none, openness: F32 = 0.0 }

pub type Chooser {
  microphones: List<Microphone>,
  solo_gain: Gain,
  frames_judged: Size = 0,
  judge: Judge,
  verdicts: List<Verdict>,
  holder: Size? = none,    // The microphone that carries the room's noise when nobody is speaking.
  room_noise: Int = -128,  // The holder's noise. It starts low, so that the quietest goes first.
}

pub fn Chooser.new(scene: Scene, solo_gain: Gain) -> Chooser {
  Chooser {
    microphones: List.filled(scene.pages.size, Microphone {}),
    solo_gain,
    judge: Judge(scene),
    verdicts: List.filled(scene.pages.size, Verdict {}),
  }
}

// Returns the gain that each automatic microphone should have at a point, if the total allows.
// Call it for each point in turn.
pub fn Chooser.wishes(
  edit self,
  scene: Scene,
  controls: [List<Control>],
  point: Size,
) -> List<Gain> {
  timeline = scene.timeline
  while @frames_judged < min(point + timeline.frames_in(lead) + 1, timeline.frame_count()) {
    @look_at(scene, controls, @frames_judged)
    @frames_judged += 1
  }

  var free = List<Size>()
  for track, control in controls[point] {
    if control is :automatic and not is_dead_at(scene, track, point) { free.push(track) }
  }

  // An override lets noise through too, which leaves less for the others to carry.
  solo = F32(max(@solo_gain, 1))
  overridden_power = controls[point].sum(control => (F32(control.reserved()) / solo).powi(2))
  @fade(scene, point, free, overridden_power)

  // Separate noises add by their powers, so the noise is steady if the gains' squares have a fixed
  // sum.
  var weights = List.filled(@microphones.size, F32(0))
  for track in free { weights[track] = @microphones[track].openness }
  power = overridden_power + weights.sum(weight => weight * weight)
  scale = if power > 0.0 { F32(@solo_gain) / power.sqrt() } else { 0.0 }
  weights.map(weight => Gain((weight * scale).round().to_int() else panic("a gain is finite")))
}

fn Chooser.look_at(edit self, scene: Scene, controls: [List<Control>], frame: Size) {
  if frame % page_size == 0 {
    muted = List.filled_by(scene.pages.size, track => {
      masks.bitmask_x64(i => frame + i < controls.size and controls[frame + i][track] is :muted)
    })

    @judge.judge(scene, frame / page_size, muted, edit @verdicts)
  }

  for track, verdict in @verdicts {
    if has_slot(verdict.speech, frame % page_size) { @microphones[track].last_speech = frame }
    if has_slot(verdict.rustle, frame % page_size) { @microphones[track].last_rustle = frame }
  }
}

// Moves each microphone one step toward being open or closed. `free` lists those that are alive
// and under automatic control.
fn Chooser.fade(edit self, scene: Scene, point: Size, free: [Size], overridden_power: F32) {
  timeline = scene.timeline
  since = point - timeline.frames_in(hold)
  var targets = @microphones.map(microphone => F32(Int(microphone.has_spoken(since))))
  speakers = free.filter(track => targets[track] > 0.0)
  if speakers.max_by(track => @microphones[track].last_speech else 0) is some(latest) {
    @holder = latest
  } else {
    @choose_holder(scene, point, free)
    if @holder is some(holder) { targets[holder] = max(1.0 - overridden_power, 0.0).sqrt() }
  }

  (up, down) = (1.0 / F32(timeline.frames_in(fade_in)), 1.0 / F32(timeline.frames_in(fade_out)))
  for track in 0..targets.size {
    edit microphone = @microphones[track]
    microphone.openness = targets[track].clamp(microphone.openness - down, microphone.openness + up)
  }
}

// The last speaker's microphone holds the room for as long as it can. If it's about to rustle, or
// isn't free, the one whose noise is most alike takes over.
fn Chooser.choose_holder(edit self, scene: Scene, point: Size, free: [Size]) {
  if @frames_judged == 0 { return }  // The scene is empty.

  frame = @frames_judged - 1
  @holder = free.min_by(track => {
    difference = (noise_at(scene, track, frame) - @room_noise).abs()
    (@microphones[track].has_rustled(point), @holder != track, difference)
  })

  if @holder is some(holder) and not @microphones[holder].has_rustled(point) {
    @room_noise = noise_at(scene, holder, min(point, frame))
  }
}

fn Microphone.has_spoken(self, since: Int) -> Bool {
  @last_speech is some(frame) and frame >= since
}

fn Microphone.has_rustled(self, since: Int) -> Bool {
  @last_rustle is some(frame) and frame >= since
}

// Says whether a track is dead in the frame on either side of a point.
fn is_dead_at(scene: Scene, track: Size, point: Size) -> Bool {
  any frame in max(point - 1, 0)..min(point + 1, scene.timeline.frame_count()) {
    has_slot(scene.pages[track][frame / page_size].dead(), frame % page_size)
  }
}

fn noise_at(scene: Scene, track: Size, frame: Size) -> Int {
  scene.pages[track][frame / page_size].noise(frame % page_size)
}
