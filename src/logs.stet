// Collects one track's readings as they're made.

import masks
import ./backgrounds { PageNotes, spells_in_a_page }
import ./books { Book }
import ./corrections { Unheard, correct }
import ./faults { Fault, FaultFinder }
import ./hums { HumFinder }
import ./metering { FineLevel, frames_in_a_spell }
import ./pages { Page, Slot, page_size }
import ./readings { Reading, noise_of, phase_code, reading_of, symptom_code_of, symptom_of }
import ./rustles { LongRustleFinder, MaskedRustleFinder }
import ./sounds { Sounds }
import ./timeline { Timeline }

// `latest` has the last reading of the last page, and then the `waiting` ones that came after it.
pub type TrackLog {
  latest: [Reading; page_size + 1] = [0; page_size + 1],
  waiting: Slot = 0,
  spells: [FineLevel; spells_in_a_page] = [0; spells_in_a_page],
  book: Book = Book(),
  notes: List<PageNotes> = [],
  unheard: List<Unheard> = [],
  long_rustles: LongRustleFinder = LongRustleFinder(),
  masked_rustles: MaskedRustleFinder = MaskedRustleFinder(),
  finder: FaultFinder,
  hums: HumFinder,
}

pub fn TrackLog.new(track: Size) -> TrackLog {
  TrackLog { finder: FaultFinder(track), hums: HumFinder(track) }
}

// Takes the next frame's reading. Only the timeline's rate is used.
pub inline fn TrackLog.push(edit self, reading: Reading, timeline: Timeline) {
  @latest[@waiting + 1] = reading
  if @waiting + 1 < page_size { @waiting += 1 } else { @turn_page(page_size, timeline) }
}

// Takes a spell's level, just before the reading of its last frame.
pub inline fn TrackLog.push_spell(edit self, level: FineLevel) {
  @spells[@waiting / frames_in_a_spell] = level
}

// `size` is how many of the page's frames are in the scene.
simd fn TrackLog.turn_page(edit self, size: Size, timeline: Timeline) {
  var changes =
    masks.bitmask_x64(i => symptom_code_of(@latest[i + 1]) != symptom_code_of(@latest[i]))
  while changes != 0 {
    slot = masks.first_set_bit(changes)
    @finder.change_to(symptom_of(@latest[slot + 1]), @book.size * page_size + slot, timeline)
    changes = masks.clear_first_set_bit(changes)
  }

  for slot in 0..page_size {
    @hums.read(@latest[slot + 1], @book.size * page_size + slot, timeline)
  }

  sounds = Sounds(@latest[1..])
  rise = @long_rustles.read(@latest[1..=size], sounds, timeline)
  @unheard.push(Unheard(sounds, rise))
  @notes.push(PageNotes {
    spells: @spells,
    loud: sounds.loud,
    masked_rustle: @masked_rustles.read(@latest[1..], sounds),
    long_rustle: rise.by_rustle,
  })

  @book.push(Page(@latest))
  @latest[0] = @latest[page_size]
  @waiting = 0
}

// Ends the track, and returns its pages, their notes and its faults. The last page is filled up
// with quiet.
pub fn TrackLog.finish(take self, timeline: Timeline) -> (Book, List<PageNotes>, List<Fault>) {
  if @waiting > 0 {
    noise = noise_of(@latest[@waiting])
    quiet = reading_of(phase_code(:quiet), readings.no_symptom, false, 0, 0, noise)
    @latest[@waiting + 1..].fill(quiet)
    @turn_page(@waiting, timeline)
  }

  @finder.change_to(none, timeline.frame_count(), timeline)
  hums = (take @hums).finish(timeline)
  correct(edit @book, @unheard, hums, timeline)
  (take @book, take @notes, @finder.faults(timeline) + hums.faults(timeline))
}
