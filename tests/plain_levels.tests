// The microphones' levels in their plain form, a frame at a time.

import ../src/figures { Figure }
import ../src/readings { FaultKind }
import ../src/sharing { Control }
import ../src/trims { Trim }
import ./plain_listening { Scene, frames_in }

fn median<T: Copy + Ordered>(values: [T]) -> T { values.sorted()[(values.size - 1) / 2] }

fn has_failed(scene: Scene, track: Size, frame: Size) -> Bool {
  scene.readings[track][frame].phase is :dead or scene.has_fault(track, frame, [:noisy])
}

// Returns the levels of the microphones that are working, loudest first.
fn working_levels(scene: Scene, frame: Size) -> List<Int> {
  var levels = List<Int>()
  for track, readings in scene.readings {
    if not has_failed(scene, track, frame) { levels.push(readings[frame].level) }
  }

  levels.sorted().reversed()
}

// Says whether the loudest is 7 dB over the third, or over the second if there are only two.
fn stands_out(levels: [Int]) -> Bool {
  levels.size == 1 or (levels.size > 1 and levels[0] - levels[min(2, levels.size - 1)] >= 7)
}

pub fn suggested_trims(scene: Scene) -> List<Trim> {
  heard = List.filled_by(scene.timeline.frame_count(), frame => working_levels(scene, frame))
  var levels = List<(Size, F64)>()
  for track, readings in scene.readings {
    var powers = List<F64>()
    for frame, reading in readings {
      if reading.phase is not :speech or has_failed(scene, track, frame) { continue }
      lately = heard[max(frame - frames_in(scene.timeline, 50), 0)..=frame]
      is_sure = heard[frame].size == scene.readings.size or lately.all(each => stands_out(each))
      if is_sure and reading.level == heard[frame][0] {
        powers.push(10.0.pow(F64(reading.level) / 10.0))
      }
    }

    if powers.size * scene.timeline.frame_size() >= scene.timeline.sample_rate {
      levels.push((track, 10.0 * (powers.sum() / F64(powers.size)).log10()))
    }
  }

  levels.map(((track, level)) => {
    Trim { track, decibels: (median(levels.map(each => each.1)) - level).clamp(-18.0, 18.0) }
  })
}

// Says whether any track has speech that isn't muted within 150 ms of a spell of eight frames.
fn is_near_speech(scene: Scene, controls: [List<Control>], spell: Size) -> Bool {
  margin = frames_in(scene.timeline, 150)
  (first, end) =
    (max(8 * spell - margin, 0), min(8 * spell + 8 + margin, scene.timeline.frame_count()))
  any track, readings in scene.readings {
    any frame in first..end {
      readings[frame].phase is :speech and controls[frame][track] is not :muted
    }
  }
}

fn level_in(scene: Scene, controls: [List<Control>], track: Size, spell: Size) -> Int? {
  is_spoiled = any frame in 8 * spell..8 * spell + 8 {
    reading = scene.readings[track][frame]
    reading.hides_rustle
      or controls[frame][track] is :muted
      or reading.phase is :rustle | :dead
      or scene.has_fault(track, frame, FaultKind.all)
  }

  if is_spoiled { none } else { Int(scene.readings[track][8 * spell + 7].spell_level) }
}

// Returns the noise figure of each of these tracks. `controls` has a row for each point.
pub fn figures(scene: Scene, tracks: [Size], controls: [List<Control>]) -> List<Figure?> {
  var pauses = List<List<Int?>>()
  for spell in 0..scene.timeline.frame_count() / 8 {
    if is_near_speech(scene, controls, spell) { continue }
    pauses.push(tracks.map(track => level_in(scene, controls, track, spell)))
  }

  means = List.filled_by(tracks.size, k => {
    levels = pauses.filter_map(pause => pause[k])
    levels.sum() / max(levels.size, 1)
  })

  List.filled_by(tracks.size, k => {
    levels = pauses.filter_map(pause => {
      rises = List
        .filled_by(tracks.size, i => pause[i].map(level => level - means[i]))
        .filter_map(rise => rise)
      if rises.size < 2 { none } else { pause[k].map(level => level - median(rises)) }
    })

    if 8 * levels.size < frames_in(scene.timeline, 250) { return none }
    Figure { decibels: F64(median(levels)) / 100.0, doubt: 1.2 / F64(levels.size).sqrt() }
  })
}
