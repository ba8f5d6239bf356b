// The first pass over a scene, which boils each track down to a reading for each frame.

import ./blocks { BlockError }
import ./detector { Detector, Reading }
import ./faults { Fault }
import ./filters { Bank }
import ./transposing { lanes }
import ./timeline { SampleRate, Timeline }

// All that the mixer needs to know about a scene. `readings` has a list for each track, and
// `faults` is in order of where they start.
pub type Scene {
  pub readonly timeline: Timeline,
  internal readonly readings: List<List<Reading>>,
  pub readonly faults: List<Fault>,
}

// Up to sixteen tracks that are processed side by side.
type Group { bank: Bank, detector: Detector }

// Takes a scene a block at a time, and keeps none of its audio. `timeline` covers what it has
// heard.
pub type Listener { timeline: Timeline, groups: List<Group>, readings: List<List<Reading>> }

pub fn Listener.new(track_count: Size, sample_rate: SampleRate) -> Listener {
  group = Group { bank: Bank(sample_rate), detector: Detector(sample_rate) }
  Listener {
    timeline: Timeline { sample_rate, length: 0 },
    groups: List.filled(track_count.ceil_div(lanes), group),
    readings: List.filled(track_count, List<Reading>()),
  }
}

// Takes the next block, which has one list of samples for each track. A block that's refused
// changes nothing.
pub fn Listener.push(edit self, block: [List<F32>]) fails BlockError {
  claim if fails { identical(self, old self) }
  claim if succeeds {
    every track in block { @timeline.length == old @timeline.length + track.size }
  }

  length = blocks.length_of(block, @readings.size)
  size = @timeline.frame_size()
  for i in 0..@groups.size {
    (first, end) = tracks_in(i, block.size)
    var done: Size = 0
    while done < length {
      decreases length - done

      frame_end = done + size - (@timeline.length + done) % size
      @groups[i].bank.feed(block[first..end], done, min(frame_end, length))
      if frame_end <= length { @groups[i].end_frame(edit @readings[first..end]) }
      done = min(frame_end, length)
    }
  }

  @timeline.length += length
}

// Ends the scene.
pub fn Listener.finish(take self) -> Scene {
  claim result.timeline == old @timeline

  if @timeline.length % @timeline.frame_size() != 0 {
    for i in 0..@groups.size {
      (first, end) = tracks_in(i, @readings.size)
      @groups[i].end_frame(edit @readings[first..end])
    }
  }

  var found = List<Fault>()
  for track in 0..@readings.size {
    detector.mark_consonants(edit @readings[track], @timeline)
    for fault in faults.find(@readings[track], track, @timeline) {
      if fault.kind is :noisy {
        faults.discount_noise(edit @readings[track], fault, @timeline)
      }

      found.push(fault)
    }
  }

  found.sort_by(fault => fault.from)
  Scene { timeline: @timeline, readings: take @readings, faults: found }
}

// Returns a group's first track, and the one after its last.
fn tracks_in(group: Size, track_count: Size) -> (Size, Size) {
  (group * lanes, min((group + 1) * lanes, track_count))
}

fn Group.end_frame(edit self, edit readings: [List<Reading>]) {
  require readings.size <= lanes

  frame = @detector.read(@bank.end_frame())
  for lane in 0..readings.size { readings[lane].push(frame[lane]) }
}

// Listens to a whole scene that's in memory.
pub fn listen(tracks: [List<F32>], sample_rate: SampleRate) -> Scene fails BlockError {
  claim if succeeds {
    every track in tracks { result.timeline.length == track.size }
  }

  var listener = Listener(tracks.size, sample_rate)
  listener.push(tracks)
  listener.finish()
}
