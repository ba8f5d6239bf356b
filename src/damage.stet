// Finds where damaged samples come thick. About half of a stretch of random bits are damaged, but
// the rest can be up to 60 dB over full scale, so none of it may be heard or measured.

import ./blocks
import ./transposing { lanes }

// Damage is thick where this many of the last 64 samples have it. Random bits have about 30, and
// fall short less than once in ten million stretches.
const thick_count = 10

// For each lane, which of its last 64 samples were damaged, and which of its last 32 frames had
// thick damage. The latest has the lowest bit, and for frames that's the one still being heard.
pub type DamageFinder {
  damaged_samples: [u64; lanes] = [0; lanes],
  thick_frames: [u32; lanes] = [0; lanes],
}

pub fn DamageFinder.new() -> DamageFinder { DamageFinder {} }

// Moves a lane on by this many samples that are sound.
pub inline fn DamageFinder.skip(edit self, lane: Size, count: Size) {
  @damaged_samples[lane] = if count < 64 { @damaged_samples[lane] <<% count } else { 0 }
}

// Takes a lane's next samples, and returns how many of them are damaged.
pub inline fn DamageFinder.read(edit self, lane: Size, samples: [F32]) -> Int {
  count = samples.count(sample => not blocks.is_sound(sample))
  if count == 0 { @skip(lane, samples.size) } else { @look_for_thick(lane, samples) }
  count
}

fn DamageFinder.look_for_thick(edit self, lane: Size, samples: [F32]) {
  var recent = @damaged_samples[lane], is_thick = false
  for sample in samples {
    is_damaged = not blocks.is_sound(sample)
    recent = (recent <<% 1) | u64(Int(is_damaged))
    is_thick |= is_damaged & (recent.count_ones() >= thick_count)
  }

  @damaged_samples[lane] = recent
  @thick_frames[lane] |= u32(Int(is_thick))
}

pub inline fn DamageFinder.end_frame(edit self) {
  for lane in 0..lanes { @thick_frames[lane] = @thick_frames[lane] <<% 1 }
}

// Says in which lanes a frame is near thick damage. The bad data can reach a little beyond the
// damage that shows it, so that takes in a frame on each side. `age` is how many frames have ended
// since this one did, and with 0, the frame after it may still be to come.
pub inline fn DamageFinder.near_thick(self, age: Size) -> [Bool; lanes] {
  require age + 3 <= 32

  var is_near = [false; lanes]
  for lane in 0..lanes { is_near[lane] = (@thick_frames[lane] >> age) & 0b111 != 0 }
  is_near
}
