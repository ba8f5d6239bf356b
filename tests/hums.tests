// A microphone that hums is reported and kept out of the mix, and its actor is still heard.

import automix { Mix }
import ../demo/studio { Cue, Studio }

const stage = Studio { track_count: 3, seconds: 9.0, sample_rate: 8000 }

fn speak(track: Size, from: F64, to: F64, decibels: F64 = 0.0) -> Cue {
  Cue { track, action: :speak, from, to, decibels }
}

// It's always track 0 that hums.
fn hum(from: F64, to: F64, decibels: F64) -> Cue {
  Cue { track: 0, action: :hum, from, to, decibels }
}

fn clip(edit track: [F32]) {
  for edit sample in track { sample = sample.clamp(-1.0, 1.0) }
}

fn Mix.sample_at(self, seconds: F64) -> Int {
  (seconds * F64(@curves.timeline.sample_rate)).to_int_clamped()
}

// Says whether a track's gain keeps between two factors.
fn Mix.stays(self, track: Size, from: F64, to: F64, low: F32, high: F32) -> Bool {
  for at in @sample_at(from)..@sample_at(to) by @curves.timeline.frame_size() {
    if not low <= @curves.gains_at(at)[track] <= high { return false }
  }

  true
}

// Says whether the only noisy passage is on track 0, and is within a fifth of a second of this one.
fn Mix.reports_hum(self, from: F64, to: F64) -> Bool {
  [fault] = @faults.filter(each => each.kind is :noisy) else return false
  fault.track == 0
    and (fault.from - @sample_at(from)).abs() < @sample_at(0.2)
    and (fault.to - @sample_at(to)).abs() < @sample_at(0.2)
}

test "a hum that's loud enough to clip is kept out, and doesn't shut out a line" {
  var tracks = stage.record([hum(1.0, 9.0, 36.0), speak(1, 3.0, 5.0)])
  clip(edit tracks[0])
  mix = automix.mix(tracks, stage.sample_rate)
  expect mix.stays(0, 1.0, 9.0, 0.0, 0.0) and mix.stays(1, 3.0, 5.0, 1.0, 1.0)
  expect mix.reports_hum(1.0, 9.0) and mix.faults.any(fault => fault.kind is :clipping)
}

test "a damaged sample now and then doesn't hide a hum" {
  var tracks = stage.record([hum(1.0, 9.0, 20.0), speak(1, 3.0, 5.0)])
  for at in 0..tracks[0].size by stage.sample_at(2.0) { tracks[0][at] = F32.nan() }
  mix = automix.mix(tracks, stage.sample_rate)
  expect mix.stays(0, 1.0, 9.0, 0.0, 0.0) and mix.stays(1, 3.0, 5.0, 1.0, 1.0)
  expect mix.reports_hum(1.0, 9.0) and mix.faults.count(fault => fault.kind is :damaged) == 5
}
