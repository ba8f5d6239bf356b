// Collects one track's readings as they're made.

import masks
import ./backgrounds { PageNotes, spells_in_a_page }
import ./books { Book }
import ./faults { Fault, FaultFinder }
import ./hums { HumFinder }
import ./metering { FineLevel, frames_in_a_spell }
import ./pages { Page, Slot, page_size, with_frames_before }
import ./readings {
  Reading, loudness_of, noise_of, phase_code, reading_of, symptom_code_of, symptom_of,
}
import ./rustles { RustleFinder, loudest_room }
import ./starts { discount_first_noise }
import ./timeline { Timeline }

// `latest` has the last reading of the last page, and then the `waiting` ones that came after it.
pub type TrackLog {
  latest: [Reading; page_size + 1] = [0; page_size + 1],
  waiting: Slot = 0,
  spells: [FineLevel; spells_in_a_page] = [0; spells_in_a_page],
  book: Book = Book(),
  notes: List<PageNotes> = [],
  rustles: RustleFinder = RustleFinder(),
  finder: FaultFinder,
  hums: HumFinder,
}

pub fn TrackLog.new(track: Size) -> TrackLog {
  TrackLog { finder: FaultFinder(track), hums: HumFinder(track) }
}

// Takes the next frame's reading. Only the timeline's rate is used.
pub inline fn TrackLog.push(edit self, reading: Reading, timeline: Timeline) {
  @latest[@waiting + 1] = reading
  if @waiting + 1 < page_size { @waiting += 1 } else { @turn_page(page_size, timeline) }
}

// Takes a spell's level, just before the reading of its last frame.
pub inline fn TrackLog.push_spell(edit self, level: FineLevel) {
  @spells[@waiting / frames_in_a_spell] = level
}

// `size` is how many of the page's frames are in the scene.
simd fn TrackLog.turn_page(edit self, size: Size, timeline: Timeline) {
  var changes =
    masks.bitmask_x64(i => symptom_code_of(@latest[i + 1]) != symptom_code_of(@latest[i]))
  while changes != 0 {
    slot = masks.first_set_bit(changes)
    @finder.change_to(symptom_of(@latest[slot + 1]), @book.size * page_size + slot, timeline)
    changes = masks.clear_first_set_bit(changes)
  }

  for slot in 0..page_size {
    @hums.read(@latest[slot + 1], @book.size * page_size + slot, timeline)
  }

  @notes.push(PageNotes {
    spells: @spells,
    hidden: @rustles.read(@latest[1..], size, timeline),
    loud: masks.bitmask_x64(i => loudness_of(@latest[i + 1]) > loudest_room),
  })

  // A line's first consonant sounds like a rustle until the vowel comes, so it's marked as the
  // onset afterward. Otherwise the actor's own microphone would seem to be rustling just as the
  // others began to hear speech, and they'd be opened in its place.
  var page = Page(@latest)
  if page.speech() != 0 {
    longest = timeline.frames_in(180ms)
    page.mark_as_onset(with_frames_before(page.speech(), 0, longest))
    if @book.size > 0 {
      @book.page(@book.size - 1).mark_as_onset(with_frames_before(0, page.speech(), longest))
    }
  }

  @book.push(page)
  @latest[0] = @latest[page_size]
  @waiting = 0
}

// Ends the track, and returns its pages, their notes and its faults. The last page is filled up
// with quiet.
pub fn TrackLog.finish(take self, timeline: Timeline) -> (Book, List<PageNotes>, List<Fault>) {
  if @waiting > 0 {
    noise = noise_of(@latest[@waiting])
    quiet = reading_of(phase_code(:quiet), readings.no_symptom, false, 0, 0, noise)
    @latest[@waiting + 1..].fill(quiet)
    @turn_page(@waiting, timeline)
  }

  // A hidden rustle is only marked now, so that it isn't taken for a line's first consonant. A
  // hidden vowel counts as an onset, or its bleed would pass for another actor's voice.
  for page, notes in @notes {
    @book.page(page).mark_as_rustle(notes.hidden.alone | notes.hidden.vowels)
    @book.page(page).mark_as_onset(notes.hidden.vowels)
  }

  discount_first_noise(edit @book, timeline)
  @finder.change_to(none, timeline.frame_count(), timeline)
  hums = (take @hums).finish(edit @book, timeline)
  (take @book, take @notes, @finder.faults(timeline) + hums)
}
