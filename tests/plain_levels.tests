// The microphones' levels in their plain form, a frame at a time.

import ../src/trims { Trim }
import ./plain_listening { Scene }

fn median<T: Copy + Ordered>(values: [T]) -> T { values.sorted()[(values.size - 1) / 2] }

fn is_hum(scene: Scene, track: Size, frame: Size) -> Bool {
  scene.readings[track][frame].phase is :rustle and scene.has_fault(track, frame, [:noisy])
}

pub fn suggested_trims(scene: Scene) -> List<Trim> {
  var levels = List<(Size, F64)>()
  for track, readings in scene.readings {
    var powers = List<F64>()
    for frame, reading in readings {
      if reading.phase is not :speech { continue }
      is_loudest = every other in 0..scene.readings.size {
        scene.readings[other][frame].level <= reading.level or is_hum(scene, other, frame)
      }

      if is_loudest { powers.push(10.0.pow(F64(reading.level) / 10.0)) }
    }

    if powers.size * scene.timeline.frame_size() >= scene.timeline.sample_rate {
      levels.push((track, 10.0 * (powers.sum() / F64(powers.size)).log10()))
    }
  }

  levels.map(((track, level)) => {
    Trim { track, decibels: (median(levels.map(each => each.1)) - level).clamp(-18.0, 18.0) }
  })
}
