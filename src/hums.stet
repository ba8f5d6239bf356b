// Finds where a microphone has a loud, steady hum or hiss, whatever else is wrong with it.

import masks { bitmask_x64 }
import ./books { Book }
import ./faults { Fault }
import ./pages { mask_of, page_size }
import ./timeline { Timeline }

// An actor can hold a note for a while.
const shortest_hum = 3s

// The middle of a vowel is steady too, but not for as long as this.
const shortest_stretch = 400ms

// Hums that are no further apart than this are listed as one passage. A line can hide a hum.
const longest_gap = 5s

// A hum isn't steady for this long as it starts and stops.
const settling = 200ms

// A voice that's over this many dB louder than a hum is never taken for it.
const voice_margin = 6

// A run of frames.
data Stretch { first: Size, end: Size }

fn Stretch.is_hum(self, timeline: Timeline) -> Bool {
  @end - @first >= timeline.frames_in(shortest_hum)
}

// Collects one track's steady stretches. If it's in one, that began at frame `since`.
pub type HumFinder { track: Size, since: Size? = none, stretches: List<Stretch> = [] }

pub fn HumFinder.new(track: Size) -> HumFinder { HumFinder { track } }

// Starts or ends a run of steady frames.
pub fn HumFinder.change_to(edit self, is_steady: Bool, frame: Size, timeline: Timeline) {
  if @since is some(first) and frame - first >= timeline.frames_in(shortest_stretch) {
    @stretches.push(Stretch { first, end: frame })
  }

  @since = if is_steady { frame } else { none }
}

fn HumFinder.passages(self, timeline: Timeline) -> List<Stretch> {
  var passages = List<Stretch>()
  for stretch in @stretches {
    if not stretch.is_hum(timeline) { continue }
    if edit passages.last() is some(last)
        and stretch.first - last.end <= timeline.frames_in(longest_gap) {
      last.end = stretch.end
    } else {
      passages.push(stretch)
    }
  }

  passages
}

// Returns the faults of a finished scene, whose last frame may be short.
pub fn HumFinder.faults(self, timeline: Timeline) -> List<Fault> {
  size = timeline.frame_size()
  @passages(timeline).map(passage => {
    (from, to) = (passage.first * size, min(passage.end * size, timeline.length))
    Fault { track: @track, kind: :noisy, from, to }
  })
}

// A hum passes for a vowel until the noise estimate has caught up with it. This marks it as rustle,
// so that only speech over it opens the microphone.
pub fn HumFinder.mark(self, edit book: Book, timeline: Timeline) {
  (margin, edge) = (timeline.frames_in(settling), timeline.frames_in(shortest_stretch))
  for passage in @passages(timeline) {
    // A hum can swell or fade, so what's beside it is compared with its nearest end.
    var ceiling = ceiling_of(book, passage.first, passage.first + edge)
    mark_as_rustle(edit book, max(passage.first - margin, 0), passage.first, ceiling)
    for stretch in @stretches[@count_before(passage.first)..@count_before(passage.end)] {
      if stretch.is_hum(timeline) {
        mark_as_rustle(edit book, stretch.first, stretch.end)
        ceiling = ceiling_of(book, stretch.end - edge, stretch.end)
      } else {
        mark_as_rustle(edit book, stretch.first, stretch.end, ceiling)
      }
    }

    end = min(passage.end + margin, timeline.frame_count())
    mark_as_rustle(edit book, passage.end, end, ceiling)
  }
}

fn HumFinder.count_before(self, frame: Size) -> Int {
  @stretches.partition_point(stretch => stretch.first < frame)
}

// Returns the highest level of the voice band that may only be the hum in these frames.
fn ceiling_of(book: Book, first: Size, end: Size) -> Int {
  var lowest = i8.max_value()
  for frame in first..end {
    lowest = min(lowest, book.page(frame / page_size).levels[frame % page_size])
  }

  Int(lowest) + voice_margin
}

// Marks these frames, apart from those whose voice band is over the ceiling.
fn mark_as_rustle(edit book: Book, first: Size, end: Size, ceiling: Int = Int.max_value()) {
  for i in first / page_size..end.ceil_div(page_size) {
    edit page = book.page(i)
    soft = bitmask_x64(slot => page.levels[slot] <= ceiling)
    page.mark_as_rustle(soft & mask_of(first - i * page_size, end - i * page_size))
  }
}
