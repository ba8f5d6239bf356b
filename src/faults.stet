// Turns the symptoms of single frames into passages that an engineer can go and listen to.

import ./readings { FaultKind }
import ./timeline { Timeline }

// A passage where a microphone seems to have failed, from sample `from` up to `to`.
pub data Fault { track: Size, kind: FaultKind, from: Size, to: Size }

// Passages that are no further apart than this are listed as one.
const longest_gap = 500ms

// Follows one track's symptoms. The current one began at frame `since`.
pub type FaultFinder {
  track: Size,
  symptom: FaultKind? = none,
  since: Size = 0,
  found: List<Fault> = [],
}

pub fn FaultFinder.new(track: Size) -> FaultFinder { FaultFinder { track } }

// Ends the current run of a symptom, and starts the next.
pub fn FaultFinder.change_to(edit self, symptom: FaultKind?, frame: Size, timeline: Timeline) {
  if @symptom is some(kind) { @add_run(kind, @since, frame, timeline) }
  (@symptom, @since) = (symptom, frame)
}

fn FaultFinder.add_run(edit self, kind: FaultKind, first: Size, end: Size, timeline: Timeline) {
  size = timeline.frame_size()
  (from, to) = (first * size, end * size)
  if @found.find_last_where(fault => fault.kind == kind) is some(last)
      and from - @found[last].to <= timeline.frames_in(longest_gap) * size {
    @found[last].to = to
  } else {
    @found.push(Fault { track: @track, kind, from, to })
  }
}

// Returns the faults of a finished scene, whose last frame may be short.
pub fn FaultFinder.faults(self, timeline: Timeline) -> List<Fault> {
  @found.map(fault => Fault { ..fault, to: min(fault.to, timeline.length) })
}
