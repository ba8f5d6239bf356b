// Finds where damaged samples come thick. About half of a stretch of random bits are damaged, but
// the rest can be up to 60 dB over full scale, so none of it may be heard or measured.

import ./blocks
import ./transposing { lanes }

// Damage is thick where this many of the last 64 samples have it. Random bits have about 30, and
// fall short less than once in ten million stretches.
const thick_count = 10

// For each lane, which of its last 64 samples were damaged.
pub type DamageFinder { recent: [u64; lanes] = [0; lanes] }

pub fn DamageFinder.new() -> DamageFinder { DamageFinder {} }

// Moves a lane on by this many samples that are sound.
pub inline fn DamageFinder.skip(edit self, lane: Size, count: Size) {
  @recent[lane] = if count < 64 { @recent[lane] <<% count } else { 0 }
}

// Takes a lane's next samples, and says whether any damage among them came thick.
pub fn DamageFinder.read(edit self, lane: Size, samples: [F32]) -> Bool {
  var recent = @recent[lane], is_thick = false
  for sample in samples {
    is_damaged = not blocks.is_sound(sample)
    recent = (recent <<% 1) | u64(Int(is_damaged))
    is_thick |= is_damaged & (recent.count_ones() >= thick_count)
  }

  @recent[lane] = recent
  is_thick
}
