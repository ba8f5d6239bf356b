// Finds the room level, and how each microphone's noise compares with it after its trim.

import ./figures { Figure }
import ./medians { median }
import ./setups { Setup }
import ./trims { TrimLevel }

// Which noise figure is the room level, that the mix's noise is held at.
pub type Evening = to_median | to_noisiest | off

// Noises that are within this many dB of one another need no evening.
const matched = 1.1

// A microphone that's within this many dB of the room level counts as being at it.
const alike = 0.5

// `excesses` has how many dB each track's noise is over the room level, or none if it couldn't be
// measured. If the noise isn't evened, every microphone counts as being at the room level. `errors`
// has how many dB over it each really is, of those that count as being at it.
pub data Room { is_evened: Bool, excesses: List<F64?>, errors: List<F64> }

// Only the `heard` tracks' trims have a say.
pub fn Room.new(measured: [Figure?], heard: [Size], trims: [TrimLevel], evening: Evening) -> Room {
  figures = trimmed_figures(measured, trims)
  is_matched = are_matched(figures)

  // A trim can ask for more gain than the total has, so then even matched noise needs evening.
  needs_evening = not is_matched or heard.any(track => trims[track] != 0.0)
  if evening is :off or not needs_evening {
    // Then only matched microphones have a level to keep to.
    differences = if is_matched { exact_excesses(figures, :to_median) } else { [] }
    errors = differences.map(each => each.1.clamp(-matched, matched))
    return Room { is_evened: false, excesses: List.filled(trims.size, some(0.0)), errors }
  }

  var room = Room { is_evened: true, excesses: List.filled(trims.size, none), errors: [] }
  for (track, excess) in exact_excesses(figures, evening) {
    is_alike = excess.abs() <= alike
    room.excesses[track] = if is_alike { 0.0 } else { excess }
    if is_alike { room.errors.push(excess) }
  }

  room
}

// Returns each track that could be measured, with its figure.
fn trimmed_figures(measured: [Figure?], trims: [TrimLevel]) -> List<(Size, Figure)> {
  var figures = List<(Size, Figure)>()
  for track, figure in measured {
    if figure is some(found) {
      figures.push((track, Figure { ..found, decibels: found.decibels + trims[track] }))
    }
  }

  figures
}

fn are_matched(figures: [(Size, Figure)]) -> Bool {
  figures.all(((_, a)) => {
    figures.all(((_, b)) => a.decibels - b.decibels <= matched + a.doubt + b.doubt)
  })
}

fn exact_excesses(figures: [(Size, Figure)], evening: Evening) -> List<(Size, F64)> {
  levels = figures.map(each => each.1.decibels)
  room = (if evening is :to_noisiest { levels.max() } else { median(levels) }) else return []
  figures.map(((track, figure)) => (track, figure.decibels - room))
}

// Noise is counted in parts of the room level's power. This is what the open microphones bring.
pub data Noise { speakers: F32 = 0.0, overrides: F32 = 0.0, fill: F32 = 0.0 }

pub fn Noise.sum(self) -> F32 { @speakers + @overrides + @fill }

// Returns the noise that a microphone brings for each unit of its gain's square.
pub fn Room.unit_noise(self, setup: Setup, track: Size) -> F32 {
  lone_gain = F32(max(min(setup.solo_gain, setup.total), 1)) * setup.scales[track].factor
  power_of(@excesses[track] else 0.0) / (lone_gain * lone_gain)
}

pub fn power_of(decibels: F64) -> F32 { F32(10.0.pow(decibels / 10.0)) }
