// Turns the symptoms of single frames into passages that an engineer can go and listen to.

import ./detector { FaultKind, Reading }
import ./timeline { Timeline }

// A passage where a microphone seems to have failed, from sample `from` up to `to`.
pub data Fault { track: Size, kind: FaultKind, from: Size, to: Size }

// How long a symptom has to last without a break. An actor can hold a note for a while.
table shortest(kind: FaultKind) -> Duration {
  :noisy                           => 3s
  :damaged or :silent or :clipping => 0s
}

// Passages that are no further apart than this are listed as one. A line can hide a hum.
table longest_gap(kind: FaultKind) -> Duration {
  :noisy                           => 5s
  :damaged or :silent or :clipping => 500ms
}

// Returns the faults in one track's readings.
pub fn find(readings: [Reading], track: Size, timeline: Timeline) -> List<Fault> {
  size = timeline.frame_size()
  var found = List<Fault>(), end: Size = 0
  for run in readings.chunks_by(reading => reading.symptom) {
    first = end
    end += run.size
    kind = run[0].symptom else continue
    if run.size < timeline.frames_in(shortest(kind)) { continue }

    (from, to) = (first * size, min(end * size, timeline.length))
    if found.find_last_where(fault => fault.kind == kind) is some(last)
        and from - found[last].to <= timeline.frames_in(longest_gap(kind)) * size {
      found[last].to = to
    } else {
      found.push(Fault { track, kind, from, to })
    }
  }

  found
}

// A hum passes for a vowel until the noise estimate has caught up with it. Once it's known for a
// fault, its frames are marked as rustle, so that only speech over it opens the microphone.
pub fn discount_noise(edit readings: [Reading], fault: Fault, timeline: Timeline) {
  size = timeline.frame_size()
  (first, end) = (fault.from / size, fault.to.ceil_div(size))

  // The middle of a vowel is steady too, but not for as long as this.
  shortest_hum = timeline.frames_in(400ms)
  var start = first
  for length in readings[first..end].chunks_by(reading => reading.symptom).map(run => run.size) {
    if readings[start].symptom == :noisy and length >= shortest_hum {
      mark_as_rustle(edit readings[start..start + length])
    }

    start += length
  }

  // A hum isn't steady as it starts and stops, so those frames have no symptom.
  settling = timeline.frames_in(200ms)
  mark_as_rustle(edit readings[max(first - settling, 0)..first])
  mark_as_rustle(edit readings[end..min(end + settling, readings.size)])
}

fn mark_as_rustle(edit readings: [Reading]) {
  for edit reading in readings {
    if reading.phase is not :dead { reading.phase = :rustle }
  }
}
