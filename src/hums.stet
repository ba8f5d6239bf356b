// Finds where a microphone has a loud, steady hum or hiss, whatever else is wrong with it.
//
// A line or a dropout breaks a hum's steadiness, so it's put together from stretches. They belong
// to one sound if they're at one level, and the track never gets softer than that between them.

import masks { bitmask_x64 }
import ./books { Book }
import ./faults { Fault }
import ./pages { mask_of, page_size }
import ./readings {
  Reading, level_of, loudness_of, no_symptom, phase_code, phase_code_of, reading_of, shows_steady,
}
import ./timeline { Timeline }

// A hum's stretches add up to at least this. An actor can hold a note for a while.
const shortest_hum = 3s

// The middle of a vowel is steady too, but not for as long as this.
const shortest_stretch = 400ms

// Hums that are no further apart than this are listed as one passage.
const longest_gap = 5s

// A hum isn't steady for this long as it starts and stops.
pub const settling = 200ms

// A hum is taken to go on through a dropout, if it's back within this time.
const longest_dropout = 500ms

// A sound takes in stretches that are up to `rise` dB louder than its first, and it ends when the
// track is over `sag` dB softer. A hiss wavers by chance, so it has `hiss_sag` instead. That's at
// most `rise` more, so that a louder sound always ends before a softer one.
data Tolerance { rise: F64, sag: F64, hiss_sag: F64 } where sag <= hiss_sag <= sag + rise

// This tells whether there's a hum. A crowd's babble can be steady too, but it keeps sagging.
const strict = Tolerance { rise: 1.0, sag: 2.0, hiss_sag: 3.0 }

// This tells how long a hum goes on. A voice at the same pitch can cancel it for a moment.
const loose = Tolerance { rise: 2.0, sag: 9.0, hiss_sag: 9.0 }

// A voice that's over this many dB louder than a hum is never taken for it.
const voice_margin = 6

// A hiss is at least this many dB louder than its voice band alone, and a voice isn't.
pub const hiss_margin = 2

// A run of steady frames.
data Stretch {
  first: Size,
  end: Size,
  loudness_sum: Int,
  level_sum: Int,
  // The track's least loudness from the start of the stretch before to the start of this.
  dip: Int,
  is_hum: Bool = false,
  resumes: Size? = none,  // Where the next stretch of its hum starts.
}

fn Stretch.size(self) -> Int { @end - @first }
fn Stretch.loudness(self) -> F64 { F64(@loudness_sum) / F64(@size()) }
fn Stretch.is_hiss(self) -> Bool { @loudness_sum - @level_sum >= hiss_margin * @size() }

// Collects one track's stretches. `run` is the one that the last frame is in, however short.
pub type HumFinder {
  track: Size,
  stretches: List<Stretch> = [],
  run: Stretch? = none,
  dip: Int = Int.max_value(),
  previous: Reading = reading_of(phase_code(:quiet), no_symptom, false, 0, 0, 0),
  dropout_end: Size = 0,
}

pub fn HumFinder.new(track: Size) -> HumFinder { HumFinder { track } }

inline fn is_dead(reading: Reading) -> Bool { phase_code_of(reading) == phase_code(:dead) }

// Takes the next frame's reading. Only the timeline's rate is used.
pub inline fn HumFinder.read(edit self, reading: Reading, frame: Size, timeline: Timeline) {
  // A dropout isn't a dip. It starts partway through the frame before the first dead one.
  previous = replace(edit @previous, reading)
  if is_dead(reading) and not is_dead(previous) {
    @dropout_end = frame + timeline.frames_in(longest_dropout)
  }

  if frame >= @dropout_end { @dip = min(@dip, loudness_of(previous)) }

  if not shows_steady(reading) {
    @end_run(timeline)
  } else if edit @run is some(run) {
    run.end = frame + 1
    run.loudness_sum += loudness_of(reading)
    run.level_sum += level_of(reading)
  } else {
    dip = replace(edit @dip, Int.max_value())
    (loudness_sum, level_sum) = (loudness_of(reading), level_of(reading))
    @run = Stretch { first: frame, end: frame + 1, loudness_sum, level_sum, dip }
  }
}

inline fn HumFinder.end_run(edit self, timeline: Timeline) {
  run = @run.take() else return
  if run.size() >= timeline.frames_in(shortest_stretch) {
    @stretches.push(run)
  } else {
    @dip = min(@dip, run.dip)
  }
}

// The positions of the stretches that make up one sound, and the loudness and sag of the first.
data Sound { loudness: F64, sag: F64, members: List<Size> }

fn sounds_of(stretches: [Stretch], tolerance: Tolerance) -> List<Sound> {
  // A note can be held over a hum, so several sounds may be going on. The loudest is last.
  var going = List<Sound>(), ended = List<Sound>()
  for i, stretch in stretches {
    // A stretch belongs to the softest sound that it fits, and shows that the louder ones are over.
    fit = going.partition_point(sound => sound.loudness + tolerance.rise < stretch.loudness())
    lasting = going.partition_point(sound => sound.loudness <= F64(stretch.dip) + sound.sag)
    ended.append(going.split_off(min(fit + 1, lasting)))
    if edit going.get(fit) is some(sound) {
      sound.members.push(i)
    } else {
      sag = if stretch.is_hiss() { tolerance.hiss_sag } else { tolerance.sag }
      going.push(Sound { loudness: stretch.loudness(), sag, members: [i] })
    }
  }

  ended + going
}

// A track's stretches, once it's known which of them are hums.
pub type Hums { track: Size, stretches: List<Stretch> }

// Ends the track.
pub fn HumFinder.finish(take self, timeline: Timeline) -> Hums {
  @end_run(timeline)
  for sound in sounds_of(@stretches, strict) {
    if sound.members.sum(i => @stretches[i].size()) >= timeline.frames_in(shortest_hum) {
      for i in sound.members { @stretches[i].is_hum = true }
    }
  }

  for sound in sounds_of(@stretches, loose) {
    if not sound.members.any(i => @stretches[i].is_hum) { continue }
    for k, i in sound.members {
      @stretches[i].is_hum = true
      if sound.members.get(k + 1) is some(next) { @stretches[i].resumes = @stretches[next].first }
    }
  }

  Hums { track: @track, stretches: take @stretches }
}

pub fn Hums.faults(self, timeline: Timeline) -> List<Fault> {
  @passages(timeline).map(((first, end)) => {
    (from, to) = (first * timeline.frame_size(), min(end * timeline.frame_size(), timeline.length))
    Fault { track: @track, kind: :noisy, from, to }
  })
}

// A hum passes for a vowel until the noise estimate has caught up with it. This marks it as rustle,
// so that only speech over it opens the microphone.
pub fn Hums.mark_in(self, edit book: Book, timeline: Timeline) {
  for (first, end) in @passages(timeline) {
    mark_passage(edit book, @stretches[@count_before(first)..@count_before(end)], timeline)
  }
}

// Returns the frames where each passage starts and ends.
fn Hums.passages(self, timeline: Timeline) -> List<(Size, Size)> {
  var passages = List<(Size, Size)>()
  for stretch in @stretches {
    if not stretch.is_hum { continue }
    end = stretch.resumes else stretch.end
    if edit passages.last() is some(last)
        and stretch.first - last.1 <= timeline.frames_in(longest_gap) {
      last.1 = max(last.1, end)
    } else {
      passages.push((stretch.first, end))
    }
  }

  passages
}

fn Hums.count_before(self, frame: Size) -> Int {
  @stretches.partition_point(stretch => stretch.first < frame)
}

// A passage starts with a stretch of a hum.
fn mark_passage(edit book: Book, stretches: [Stretch], timeline: Timeline) {
  (margin, edge) = (timeline.frames_in(settling), timeline.frames_in(shortest_stretch))
  var ceiling = 0
  for stretch in stretches {
    Stretch { first, end, .. } = stretch
    if not stretch.is_hum {
      mark_as_rustle(edit book, first, end, ceiling)
      continue
    }

    // A hum can swell or fade, so what's beside it is compared with its nearest end.
    ceiling = ceiling_of(book, first, first + edge)
    mark_as_rustle(edit book, max(first - margin, 0), first, ceiling)
    mark_as_rustle(edit book, first, end)
    ceiling = ceiling_of(book, end - edge, end)
    until = stretch.resumes else min(end + margin, timeline.frame_count())
    mark_as_rustle(edit book, end, until, ceiling)
  }
}

// Returns the highest level of the voice band that may only be the hum in these frames.
fn ceiling_of(book: Book, first: Size, end: Size) -> Int {
  var lowest = i8.max_value()
  for frame in first..end {
    lowest = min(lowest, book.page(frame / page_size).levels[frame % page_size])
  }

  Int(lowest) + voice_margin
}

// Marks these frames, apart from those that are dead or whose voice band is over the ceiling.
fn mark_as_rustle(edit book: Book, first: Size, end: Size, ceiling: Int = Int.max_value()) {
  for i in first / page_size..end.ceil_div(page_size) {
    edit page = book.page(i)
    soft = bitmask_x64(slot => page.levels[slot] <= ceiling)
    page.relabel(soft & ~page.dead() & mask_of(first - i * page_size, end - i * page_size), :rustle)
  }
}
