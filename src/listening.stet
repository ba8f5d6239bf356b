// The first pass over a scene, which boils each track down to a reading for each frame.

import ./backgrounds { Background }
import ./blocks { BlockError }
import ./books { Book }
import ./detector { Detector }
import ./failures { Failures }
import ./faults { Fault }
import ./figures { Figure, figures_of }
import ./filters { Bank }
import ./transposing { lanes }
import ./logs { TrackLog }
import ./metering { Meter }
import ./sets { Frames }
import ./silence { Silence, SilenceFinder, usual_silence }
import ./suggesting { suggest }
import ./timeline { SampleRate, Timeline }
import ./trims { Trim }

// All that the mixer needs to know about a scene. `books` and `backgrounds` have one for each
// track, and `faults` is in order of where they start. `suggested_trims` is in order of the tracks,
// and leaves out those with too little speech.
pub type Scene {
  pub readonly timeline: Timeline,
  internal readonly books: List<Book>,
  internal readonly backgrounds: List<Background>,
  internal readonly figures: List<Figure?> = [],  // These are for when nothing is muted.
  pub readonly faults: List<Fault>,
  pub readonly suggested_trims: List<Trim>,
}

pub spec fn Scene.track_count(self) -> Size { @books.size }

internal fn Scene.new(timeline: Timeline, take logs: List<TrackLog>) -> Scene {
  claim result.timeline == timeline and result.track_count() == old logs.size

  var books = List<Book>(), backgrounds = List<Background>(), faults = List<Fault>()
  var no_suggesting = List<Frames>()
  for log in take logs {
    (book, notes, found) = log.finish(timeline)
    failures = Failures(book, found, timeline)
    backgrounds.push(Background(notes, book, failures, timeline))
    no_suggesting.push(failures.no_suggesting())
    books.push(book)
    faults.append(found)
  }

  faults.sort_by(fault => fault.from)
  suggested_trims = suggest(books, no_suggesting, timeline)
  var scene = Scene { timeline, books, backgrounds, faults, suggested_trims }
  scene.figures = figures_of(scene, List.filled(scene.books.size, Frames(timeline)))
  scene
}

// Up to sixteen tracks that are processed side by side, starting with track `first`.
//
// Each group has its own core, and a core also fetches the memory after what it uses. So the groups
// and their logs are kept a page apart, or the cores would keep taking each other's state.
type Group {
  first: Size,
  bank: Bank,
  silences: SilenceFinder,
  detector: Detector,
  meter: Meter = Meter(),
  logs: List<TrackLog>,
  gap: [u8; 4096] = [0; 4096],
}

// Takes a scene a block at a time, and keeps none of its audio. `timeline` covers what it has
// heard.
pub type Listener { timeline: Timeline, track_count: Size, groups: List<Group> }
  claim tracks_in(@groups) == @track_count

spec fn tracks_in(groups: [Group]) -> Int { groups.sum(group => group.logs.size) }

// A track that stays under -85 dB is taken to have dropped out, unless `silence` says otherwise.
pub fn Listener.new(
  track_count: Size,
  sample_rate: SampleRate,
  silence: Silence = usual_silence,
) -> Listener {
  claim result.track_count == track_count and result.timeline == Timeline { sample_rate, length: 0 }

  // The groups are about the same size, so that each has as much audio to fetch.
  count = track_count.ceil_div(lanes)
  groups = List.filled_by(count, i => {
    (first, end) = (i * track_count / count, (i + 1) * track_count / count)
    var logs = List.filled_by(end - first, lane => TrackLog(first + lane))
    logs.reserve_exact(lanes)  // This is their gap.
    silences = SilenceFinder(sample_rate, silence)
    Group { first, bank: Bank(sample_rate), silences, detector: Detector(sample_rate), logs }
  })

  prove every i in 0..count + 1 {
    count == 0 or tracks_in(groups[..i]) == i * track_count / count
  }

  Listener { timeline: Timeline { sample_rate, length: 0 }, track_count, groups }
}

// A shorter block takes less time to filter than to hand to other cores.
const shortest_shared_block = 512

// Takes the next block, which has one list of samples for each track. A block that's refused
// changes nothing.
pub fn Listener.push(edit self, block: [List<F32>]) fails BlockError {
  claim succeeds == (block.size == @track_count and block.all(track => track.size == block[0].size))
  claim if fails { identical(self, old self) }
  claim @track_count == old @track_count and @timeline.sample_rate == old @timeline.sample_rate
  claim if succeeds {
    every track in block { @timeline.length == old @timeline.length + track.size }
  }

  length = blocks.length_of(block, @track_count)
  heard = @timeline
  if @groups.size > 1 and length >= shortest_shared_block {
    @groups.parallel_each((_, edit group) => group.push(block, length, heard))
  } else {
    for edit group in @groups { group.push(block, length, heard) }
  }

  @timeline.length += length
}

simd fn Group.push(edit self, block: [List<F32>], length: Size, heard: Timeline) {
  claim @logs.size == old @logs.size

  tracks = block[@first..@first + @logs.size]
  var done: Size = 0, frame_end = heard.frame_size() - heard.length % heard.frame_size()
  while frame_end <= length {
    decreases length - frame_end

    @bank.feed(tracks, done, frame_end)
    @end_frame(heard)
    (done, frame_end) = (frame_end, frame_end + heard.frame_size())
  }

  @bank.feed(tracks, done, length)
}

inline fn Group.end_frame(edit self, timeline: Timeline) {
  claim @logs.size == old @logs.size

  @silences.push(@bank.end_frame())
  if @silences.is_full() { @read_frame(timeline) }
}

// Reads the oldest frame that has been held back. Inlining this makes listening a tenth slower.
simd fn Group.read_frame(edit self, timeline: Timeline) {
  claim @logs.size == old @logs.size

  (measures, is_silent) = @silences.pop()
  @meter.push(measures)
  if @meter.is_full() {
    for lane in 0..@logs.size { @logs[lane].push_spell(@meter.level(lane)) }
    @meter = Meter()
  }

  readings = @detector.read(measures, is_silent, @bank.damage.near_thick(@silences.held))
  for lane in 0..@logs.size { @logs[lane].push(readings[lane], timeline) }
}

fn Group.finish(edit self, timeline: Timeline) {
  claim @logs.size == old @logs.size

  if timeline.length % timeline.frame_size() != 0 { @end_frame(timeline) }
  while not @silences.is_empty() { @read_frame(timeline) }
}

// Ends the scene.
pub fn Listener.finish(take self) -> Scene {
  claim result.timeline == old @timeline and result.track_count() == old @track_count

  var logs = List<TrackLog>()
  for i, edit group in @groups {
    invariant @groups.size == old @groups.size and logs.size == tracks_in((old @groups)[..i])

    group.finish(@timeline)
    logs.append(group.logs.take())
  }

  Scene(@timeline, logs)
}

// Listens to a whole scene that's in memory.
pub fn listen(
  tracks: [List<F32>],
  sample_rate: SampleRate,
  silence: Silence = usual_silence,
) -> Scene fails BlockError {
  claim succeeds == tracks.all(track => track.size == tracks[0].size)
  claim if succeeds {
    result.track_count() == tracks.size
      and result.timeline == Timeline { sample_rate, length: tracks.first()?.size else 0 }
  }

  claim if succeeds {
    every track in tracks { result.timeline.length == track.size }
  }

  var listener = Listener(tracks.size, sample_rate, silence)
  listener.push(tracks)
  listener.finish()
}
