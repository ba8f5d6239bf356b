// Keeps a track's readings 64 frames to a page, in under two bytes each. A set of a page's frames
// is a mask, with a bit for each, so that planning can ask about all of them at once.

import masks { bitmask_x64 }
import ./readings { Phase, Reading, level_of, noise_of, phase_code, phase_code_of }

pub const page_size = 64

// A frame's position in its page.
pub type Slot = Int where 0 <= it < page_size

// The mask of the frames `from..to`, which may reach outside the page.
pub inline fn mask_of(from: Int, to: Int) -> u64 {
  claim every slot in 0..page_size { has_slot(result, slot) == (from <= slot < to) }

  mask_from(from) & ~mask_from(to)
}

pub inline fn mask_from(from: Int) -> u64 {
  claim every slot in 0..page_size { has_slot(result, slot) == (from <= slot) }

  if from >= page_size { 0 } else { u64.max_value() <<% max(from, 0) }
}

pub inline fn has_slot(mask: u64, slot: Slot) -> Bool { (mask >> slot) & 1 == 1 }

// Returns the first of a mask's slots that comes after this one, or `page_size` if none does.
pub inline fn next_slot(mask: u64, slot: Slot) -> Size {
  (mask & mask_from(slot + 1)).trailing_zeros()
}

// Returns the frames that have one of `mask`'s at most `distance` frames ahead of them, or are one
// themselves. `next` is the mask of the next page.
pub fn with_frames_before(mask: u64, next: u64, distance: Slot) -> u64 {
  var spread = mask, done: Size = 0
  while mask != 0 and done < distance {
    step = min(done + 1, distance - done)
    spread |= spread >> step
    done += step
  }

  if next == 0 {
    spread
  } else {
    spread | mask_from(page_size + next.trailing_zeros() - distance)
  }
}

// The same for the frames that come after `mask`'s. `last` is the mask of the page before.
pub fn with_frames_after(mask: u64, last: u64, distance: Slot) -> u64 {
  var spread = mask, done: Size = 0
  while mask != 0 and done < distance {
    step = min(done + 1, distance - done)
    spread |= spread <<% step
    done += step
  }

  if last == 0 { spread } else { spread | mask_of(0, distance - last.leading_zeros()) }
}

// Returns the frames that differ from the one before.
pub inline fn edges(mask: u64) -> u64 {
  claim every slot in 1..page_size {
    has_slot(result, slot) == (has_slot(mask, slot) != has_slot(mask, slot - 1))
  }

  mask ^ (mask <<% 1)
}

// The six phases take three masks. A frame in none of them is quiet, and one that's only `voiced`
// is an onset.
//
// The noise estimate drifts too slowly to gain more than 1 dB in a frame or to lose more than 2, so
// each step is kept as a signed number of two bits.
pub type Page {
  pub readonly levels: [i8; page_size],
  pub readonly voiced: u64,  // The onsets, the speech and what trails it.
  speech_or_rustle: u64,
  trailing_or_dead: u64,
  noise_up_one: u64,
  noise_down_two: u64,
  first_noise: i8,
}

// Takes the reading before the page, and then the page's own.
pub inline fn Page.new(readings: [Reading; page_size + 1]) -> Page {
  var levels = [i8(0); page_size], phases = [u8(0); page_size], steps = [i8(0); page_size]
  for i in 0..page_size {
    levels[i] = level_of(readings[i + 1])
    phases[i] = u8(phase_code_of(readings[i + 1]))
    steps[i] = noise_of(readings[i + 1]) -% noise_of(readings[i])
  }

  if bitmask_x64(i => (steps[i] < -2) | (steps[i] > 1)) >> 1 != 0 {
    panic("the noise estimate only drifts")
  }

  (speech, trailing) = (mask_of_phase(phases, :speech), mask_of_phase(phases, :trailing))
  Page {
    levels,
    voiced: mask_of_phase(phases, :onset) | speech | trailing,
    speech_or_rustle: speech | mask_of_phase(phases, :rustle),
    trailing_or_dead: trailing | mask_of_phase(phases, :dead),
    noise_up_one: bitmask_x64(i => steps[i] & 1 != 0),
    noise_down_two: bitmask_x64(i => steps[i] < 0),
    first_noise: noise_of(readings[1]),
  }
}

inline fn mask_of_phase(phases: [u8; page_size], phase: Phase) -> u64 {
  bitmask_x64(i => phases[i] == u8(phase_code(phase)))
}

pub inline fn Page.speech(self) -> u64 { @speech_or_rustle & @voiced }
pub inline fn Page.rustle(self) -> u64 { @speech_or_rustle & ~@voiced }
pub inline fn Page.dead(self) -> u64 { @trailing_or_dead & ~@voiced }

pub fn Page.phase(self, slot: Slot) -> Phase {
  (first, second) = (has_slot(@speech_or_rustle, slot), has_slot(@trailing_or_dead, slot))
  if has_slot(@voiced, slot) {
    if first { :speech } else if second { :trailing } else { :onset }
  } else {
    if first { :rustle } else if second { :dead } else { :quiet }
  }
}

pub inline fn Page.noise(self, slot: Slot) -> Int {
  steps = mask_of(1, slot + 1)
  @first_noise + (@noise_up_one & steps).count_ones() - 2 * (@noise_down_two & steps).count_ones()
}

// No level is ever under this, since the detector adds as much to every power.
const least_level = -120

// Moves each level by a trim's whole dB.
pub inline fn Page.trim(edit self, steps: i8) {
  for i in 0..page_size {
    @levels[i] = max(@levels[i], least_level - min(steps, 0)) + steps
  }
}

// Gives these frames another phase.
pub inline fn Page.relabel(edit self, frames: u64, phase: Phase) {
  @voiced = with_frames_set(@voiced, frames, phase is :onset | :speech | :trailing)
  @speech_or_rustle = with_frames_set(@speech_or_rustle, frames, phase is :speech | :rustle)
  @trailing_or_dead = with_frames_set(@trailing_or_dead, frames, phase is :trailing | :dead)
}

inline fn with_frames_set(mask: u64, frames: u64, is_set: Bool) -> u64 {
  if is_set { mask | frames } else { mask & ~frames }
}
