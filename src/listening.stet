// The first pass over a scene, which boils each track down to a reading for each frame.

import ./blocks { BlockError }
import ./detector { Detector, Reading }
import ./faults { Fault }
import ./filters { Bank }
import ./transposing { lanes }
import ./timeline { SampleRate, Timeline }

// All that the mixer needs to know about a scene. `readings` has a list for each track, and
// `faults` is in order of where they start.
pub type Scene {
  pub readonly timeline: Timeline,
  internal readonly readings: List<List<Reading>>,
  pub readonly faults: List<Fault>,
}

// Up to sixteen tracks that are processed side by side, starting with track `first`.
type Group { first: Size, bank: Bank, detector: Detector, readings: List<List<Reading>> }

// Takes a scene a block at a time, and keeps none of its audio. `timeline` covers what it has
// heard.
pub type Listener { timeline: Timeline, track_count: Size, groups: List<Group> }

pub fn Listener.new(track_count: Size, sample_rate: SampleRate) -> Listener {
  // The groups are about the same size, so that each has as much audio to fetch.
  count = track_count.ceil_div(lanes)
  groups = List.filled_by(count, i => {
    (first, end) = (i * track_count / count, (i + 1) * track_count / count)
    readings = List.filled(end - first, List<Reading>())
    Group { first, bank: Bank(sample_rate), detector: Detector(sample_rate), readings }
  })

  Listener { timeline: Timeline { sample_rate, length: 0 }, track_count, groups }
}

// A shorter block takes less time to filter than to hand to other cores.
const shortest_shared_block = 256

// Takes the next block, which has one list of samples for each track. A block that's refused
// changes nothing.
pub fn Listener.push(edit self, block: [List<F32>]) fails BlockError {
  claim if fails { identical(self, old self) }
  claim if succeeds {
    every track in block { @timeline.length == old @timeline.length + track.size }
  }

  length = blocks.length_of(block, @track_count)
  heard = @timeline
  if @groups.size > 1 and length >= shortest_shared_block {
    @groups.parallel_each((_, edit group) => group.push(block, length, heard))
  } else {
    for edit group in @groups { group.push(block, length, heard) }
  }

  @timeline.length += length
}

fn Group.push(edit self, block: [List<F32>], length: Size, heard: Timeline) {
  tracks = block[@first..@first + @readings.size]
  var done: Size = 0, frame_end = heard.frame_size() - heard.length % heard.frame_size()
  while frame_end <= length {
    decreases length - frame_end

    @bank.feed(tracks, done, frame_end)
    @end_frame()
    (done, frame_end) = (frame_end, frame_end + heard.frame_size())
  }

  @bank.feed(tracks, done, length)
}

simd fn Group.end_frame(edit self) {
  frame = @detector.read(@bank.end_frame())
  for lane in 0..@readings.size { @readings[lane].push(frame[lane]) }
}

// Ends the scene.
pub fn Listener.finish(take self) -> Scene {
  claim result.timeline == old @timeline

  var readings = List<List<Reading>>()
  for edit group in @groups {
    if @timeline.length % @timeline.frame_size() != 0 { group.end_frame() }
    readings.append(group.readings.take())
  }

  var found = List<Fault>()
  for track in 0..readings.size {
    detector.mark_consonants(edit readings[track], @timeline)
    for fault in faults.find(readings[track], track, @timeline) {
      if fault.kind is :noisy {
        faults.discount_noise(edit readings[track], fault, @timeline)
      }

      found.push(fault)
    }
  }

  found.sort_by(fault => fault.from)
  Scene { timeline: @timeline, readings, faults: found }
}

// Listens to a whole scene that's in memory.
pub fn listen(tracks: [List<F32>], sample_rate: SampleRate) -> Scene fails BlockError {
  claim if succeeds {
    every track in tracks { result.timeline.length == track.size }
  }

  var listener = Listener(tracks.size, sample_rate)
  listener.push(tracks)
  listener.finish()
}
