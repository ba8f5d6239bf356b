// Reads what a plan or a mix has between two times. Times are in seconds, levels are in dB, and
// gains are in 1024ths.

import automix { Curves, Fault, FaultKind, Gain }

pub fn sample_at(curves: Curves, seconds: F64) -> Size {
  (seconds * F64(curves.timeline.sample_rate)).round().to_int()
    else panic("a time is a finite number")
}

// Returns the gains of all the tracks at each point that has a say between two times.
pub fn rows_in(curves: Curves, from: F64, to: F64) -> [List<Gain>] {
  points_a_second = F64(curves.timeline.sample_rate) / F64(curves.timeline.frame_size())
  last = (to * points_a_second).ceil().to_int_clamped()
  curves.rows[(from * points_a_second).to_int_clamped()..=last]
}

// Says whether a track has just this gain throughout.
pub fn stays(curves: Curves, track: Size, from: F64, to: F64, gain: Int) -> Bool {
  rows_in(curves, from, to).all(row => row[track] == gain)
}

// Says whether a track has from `least` to 1024 throughout.
pub fn stays_open(curves: Curves, track: Size, from: F64, to: F64, least: Int) -> Bool {
  rows_in(curves, from, to).all(row => least <= row[track] <= automix.unity)
}

// Says whether the tracks have just these gains throughout.
pub fn has_gains(curves: Curves, from: F64, to: F64, gains: List<Gain>) -> Bool {
  rows_in(curves, from, to).all(row => row == gains)
}

// Says whether a fault is this passage, with its ends right to within 50 ms.
pub fn is_passage(
  curves: Curves,
  fault: Fault,
  track: Size,
  kind: FaultKind,
  from: F64,
  to: F64,
) -> Bool {
  fault.track == track
    and fault.kind == kind
    and (fault.from - sample_at(curves, from)).abs() <= sample_at(curves, 0.05)
    and (fault.to - sample_at(curves, to)).abs() <= sample_at(curves, 0.05)
}

pub fn level_of(samples: [F32]) -> F64 {
  10.0 * (samples.sum(x => F64(x * x)) / F64(samples.size)).log10()
}

// Mixes these tracks with the curves, and returns the level of each half second.
pub fn half_second_levels(curves: Curves, tracks: [List<F32>], from: F64, to: F64) -> List<F64> {
  samples = automix.render(curves, tracks, 0)
  passage = samples[sample_at(curves, from)..sample_at(curves, to)]
  passage.chunks(sample_at(curves, 0.5)).map(level_of)
}

pub fn checksum(samples: [F32]) -> u64 {
  var sum: u64 = 0
  for sample in samples { sum = (sum +% u64(sample.bits())) *% 0x100_0000_01b3 }
  sum
}
