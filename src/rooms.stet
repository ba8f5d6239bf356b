// Finds the room level, and how each microphone's noise compares with it after its trim.

import ./figures { Figure }
import ./medians { median }
import ./sharing { Gain }
import ./trims { Scale, TrimLevel }

// Which noise figure is the room level, that the mix's noise is held at.
pub type Evening = to_median | to_noisiest | off

// Noises that are within this many dB of one another need no evening.
const matched = 1.1

// A microphone that's within this many dB of the room level counts as being at it.
const alike = 0.5

// Returns how many dB each track's noise is over the room level, if it could be measured. Returns
// none if the mix should be left as it is. Only the `heard` tracks' trims have a say.
pub fn excesses_of(
  measured: [Figure?],
  heard: [Size],
  trims: [TrimLevel],
  evening: Evening,
) -> List<F64?>? {
  if evening is :off { return none }

  figures = trimmed_figures(measured, trims)
  if not needs_evening(figures, heard, trims) { return none }

  var excesses = List<F64?>.filled(trims.size, none)
  for (track, excess) in exact_excesses(figures, evening) {
    excesses[track] = if excess.abs() <= alike { 0.0 } else { excess }
  }

  excesses
}

// Returns how many dB over the room level each microphone really is, of those that count as being
// at it. With evening off, only matched microphones have a level to keep to.
pub fn errors_of(
  measured: [Figure?],
  heard: [Size],
  trims: [TrimLevel],
  evening: Evening,
) -> List<F64> {
  figures = trimmed_figures(measured, trims)
  if evening is not :off and needs_evening(figures, heard, trims) {
    exact_excesses(figures, evening).map(each => each.1).filter(excess => excess.abs() <= alike)
  } else if are_matched(figures) {
    exact_excesses(figures, :to_median).map(each => each.1.clamp(-matched, matched))
  } else {
    []
  }
}

// Returns each track that could be measured, with its figure.
fn trimmed_figures(measured: [Figure?], trims: [TrimLevel]) -> List<(Size, Figure)> {
  var figures = List<(Size, Figure)>()
  for track, figure in measured {
    if figure is some(found) {
      figures.push((track, Figure { ..found, decibels: found.decibels + trims[track] }))
    }
  }

  figures
}

fn are_matched(figures: [(Size, Figure)]) -> Bool {
  figures.all(((_, a)) => {
    figures.all(((_, b)) => a.decibels - b.decibels <= matched + a.doubt + b.doubt)
  })
}

// A trim can ask for more gain than the total has, so then even matched noise needs evening.
fn needs_evening(figures: [(Size, Figure)], heard: [Size], trims: [TrimLevel]) -> Bool {
  not are_matched(figures) or heard.any(track => trims[track] != 0.0)
}

fn exact_excesses(figures: [(Size, Figure)], evening: Evening) -> List<(Size, F64)> {
  levels = figures.map(each => each.1.decibels)
  room = (if evening is :to_noisiest { levels.max() } else { median(levels) }) else return []
  figures.map(((track, figure)) => (track, figure.decibels - room))
}

// Noise is counted in parts of the room level's power. This is what the open microphones bring.
pub data Noise { speakers: F32 = 0.0, overrides: F32 = 0.0, fill: F32 = 0.0 }

pub fn Noise.sum(self) -> F32 { @speakers + @overrides + @fill }

// Returns the noise that a microphone brings for each unit of its gain's square.
pub fn unit_noise(excess: F64?, scale: Scale, solo_gain: Gain, total: Gain) -> F32 {
  lone_gain = F32(max(min(solo_gain, total), 1)) * scale.factor
  power_of(excess else 0.0) / (lone_gain * lone_gain)
}

pub fn power_of(decibels: F64) -> F32 { F32(10.0.pow(decibels / 10.0)) }
