// Says where a microphone has failed, for each of the jobs that a failure rules it out of. They
// differ on purpose, and all the differences are here.
//
//                      Dead frames   `silent` passages   `noisy` passages   Other passages
//   Suggesting trims   out                               out
//   Filling            out           out                 out
//   Resting            out           out                 out
//   Its noise figure   out           out                 out                out
//
// A frame is dead if it's silent or near thick damage. A `silent` passage also takes in the short
// gaps between its dropouts, where the microphone works. The other passages are `clipping` and
// `damaged`. Only a dead frame keeps a microphone from opening for its own actor.

import ./books { Book }
import ./fades { fade_out }
import ./faults { Fault }
import ./hums { settling }
import ./sets { Frames, Points }
import ./timeline { Timeline }

// One track's failures.
pub type Failures { timeline: Timeline, dead: Frames, silent: Frames, noisy: Frames, other: Frames }

pub fn Failures.new(book: Book, faults: [Fault], timeline: Timeline) -> Failures {
  var silent = Frames(timeline), noisy = Frames(timeline), other = Frames(timeline)
  for fault in faults {
    (first, end) = (fault.from / timeline.frame_size(), fault.to.ceil_div(timeline.frame_size()))
    match fault.kind {
      :silent => silent.add(first, end)
      :noisy => noisy.add(first, end)
      :clipping | :damaged => other.add(first, end)
    }
  }

  dead = Frames.by_page(timeline, page => book.page(page).dead())
  Failures { timeline, dead, silent, noisy, other }
}

// A hum is no actor's voice, and no rival to one. What's heard between two dropouts is real.
pub fn Failures.no_suggesting(self) -> Frames { @dead.union(@noisy) }

// Fill needs time to fade out before a failure, and comes back a frame after it. It could be taken
// from another microphone, so it doesn't go back to this one between two dropouts.
pub fn Failures.no_filling(self) -> Points {
  failed = @dead.union(@silent).union(@noisy)
  fade = @timeline.frames_in(fade_out)
  Points.by_page(@timeline, page => failed.points_near(page, fade, 2))
}

// A rest is left in one frame, so it needs no time to fade. But a hum is heard a little before its
// passage starts, and after it ends.
pub fn Failures.no_resting(self) -> Points {
  (lost, margin) = (@dead.union(@silent), @timeline.frames_in(settling))
  Points.by_page(@timeline, page => {
    lost.points_near(page, 0, 1) | @noisy.points_near(page, margin, margin + 1)
  })
}

// Clipping and thin damage leave a microphone in use, but what it has there isn't its usual noise.
pub fn Failures.no_measuring(self) -> Frames { @dead.union(@silent).union(@noisy).union(@other) }
