// Finds the room level, and how each microphone's noise compares with it after its trim.

import ./figures { Figure, figures_of }
import ./listening { Scene }
import ./medians { median }
import ./trims { TrimLevel }

// Which noise figure is the room level, that the mix's noise is held at.
pub type Evening = to_median | to_noisiest | off

// Noises that are within this many dB of one another need no evening.
const matched = 1.1

// A microphone that's within this many dB of the room level counts as being at it.
const alike = 0.5

// Returns how many dB each track's noise is over the room level, if it could be measured. Returns
// none if the mix should be left as it is. Only the `heard` tracks have a say.
pub fn excesses_of(
  scene: Scene,
  heard: [Size],
  trims: [TrimLevel],
  evening: Evening,
) -> List<F64?>? {
  if evening is :off { return none }

  measured = if heard.size == trims.size { scene.figures } else { figures_of(scene, heard) }
  var figures = List<(Size, Figure)>()
  for i, figure in measured {
    if figure is some(found) {
      figures.push((heard[i], Figure { ..found, decibels: found.decibels + trims[heard[i]] }))
    }
  }

  // A trim can ask for more gain than the total has, so then even matched noise needs evening.
  is_matched = figures.all(((_, a)) => {
    figures.all(((_, b)) => a.decibels - b.decibels <= matched + a.doubt + b.doubt)
  })

  if is_matched and heard.all(track => trims[track] == 0.0) { return none }

  var excesses = List<F64?>.filled(trims.size, none)
  levels = figures.map(each => each.1.decibels)
  room = if evening is :to_noisiest { levels.max() } else { median(levels) }
  if room is some(level) {
    for (track, figure) in figures {
      excess = figure.decibels - level
      excesses[track] = if excess.abs() <= alike { 0.0 } else { excess }
    }
  }

  excesses
}
