// Turns the symptoms of single frames into passages that an engineer can go and listen to.

import ./readings { FaultKind }
import ./timeline { Timeline }

// A passage where a microphone seems to have failed, from sample `from` up to `to`.
pub data Fault { track: Size, kind: FaultKind, from: Size, to: Size }

// How long a symptom has to last without a break. An actor can hold a note for a while.
table shortest(kind: FaultKind) -> Duration {
  :noisy                           => 3s
  :damaged or :silent or :clipping => 0s
}

// Passages that are no further apart than this are listed as one. A line can hide a hum.
table longest_gap(kind: FaultKind) -> Duration {
  :noisy                           => 5s
  :damaged or :silent or :clipping => 500ms
}

// The middle of a vowel is steady too, but not for as long as this.
const shortest_hum = 400ms

// A hum isn't steady as it starts and stops, so it has no symptom for this long.
const settling = 200ms

// Follows one track's symptoms. The current one began at frame `since`. `steady` has the runs of
// frames that were noisy for long enough to be part of a hum.
pub type FaultFinder {
  track: Size,
  symptom: FaultKind? = none,
  since: Size = 0,
  found: List<Fault> = [],
  steady: List<(Size, Size)> = [],
}

pub fn FaultFinder.new(track: Size) -> FaultFinder { FaultFinder { track } }

// Ends the current run of a symptom, and starts the next.
pub fn FaultFinder.change_to(edit self, symptom: FaultKind?, frame: Size, timeline: Timeline) {
  if @symptom is some(kind) { @add_run(kind, @since, frame, timeline) }
  (@symptom, @since) = (symptom, frame)
}

fn FaultFinder.add_run(edit self, kind: FaultKind, first: Size, end: Size, timeline: Timeline) {
  if kind is :noisy and end - first >= timeline.frames_in(shortest_hum) {
    @steady.push((first, end))
  }

  if end - first < timeline.frames_in(shortest(kind)) { return }

  size = timeline.frame_size()
  (from, to) = (first * size, end * size)
  if @found.find_last_where(fault => fault.kind == kind) is some(last)
      and from - @found[last].to <= timeline.frames_in(longest_gap(kind)) * size {
    @found[last].to = to
  } else {
    @found.push(Fault { track: @track, kind, from, to })
  }
}

// Returns the faults of a finished scene, whose last frame may be short.
pub fn FaultFinder.faults(self, timeline: Timeline) -> List<Fault> {
  @found.map(fault => Fault { ..fault, to: min(fault.to, timeline.length) })
}

// A hum passes for a vowel until the noise estimate has caught up with it. This returns the runs of
// frames that are known to be a fault's hum. They're to be marked as rustle, so that only speech
// over it opens the microphone.
pub fn FaultFinder.hums(self, timeline: Timeline) -> List<(Size, Size)> {
  var runs = List<(Size, Size)>()
  for fault in @found {
    if fault.kind is not :noisy { continue }

    (first, end) = (fault.from / timeline.frame_size(), fault.to / timeline.frame_size())
    margin = timeline.frames_in(settling)
    runs.push((max(first - margin, 0), first))
    runs.extend(@steady[@steady_before(first)..@steady_before(end)])
    runs.push((end, min(end + margin, timeline.frame_count())))
  }

  runs
}

fn FaultFinder.steady_before(self, frame: Size) -> Int {
  @steady.partition_point(run => run.0 < frame)
}
