// The engineer's mutes and overrides. What they ask for is specified in specs/edits.stet, and
// layouts.stet carries that out.

part specs/edits, proofs/edits

import ./curves { Point }
import ./sharing { Gain }
import ./timeline { Timeline }

// Silences a track from sample `from` up to `to`, or to the scene's end if `to` is none.
pub data Mute { track: Size, from: Size = 0, to: Size? = none }

// Draws a track's gain by hand, from the first of these points to the last.
pub data Override { track: Size, points: List<Point> }

// Holds a track at one gain between two samples.
pub fn Override.steady(track: Size, from: Size, to: Size, gain: Gain) -> Override {
  Override { track, points: [Point { at: from, gain }, Point { at: to, gain }] }
}

// A mute beats an override, and an override beats those before it in the list.
pub data Edits { mutes: List<Mute> = [], overrides: List<Override> = [] }

pub type EditError =
  | no_such_track(Size)
  | not_in_order(Size)   // An edit of this track is empty, or its positions don't increase.
  | after_the_end(Size)  // An edit of this track starts after the scene has ended.
  | over_total(Size)     // At this sample, the overrides add up to more than the total.

EditError is Shown {
  fn text(self) -> Text {
    match self {
      :no_such_track(track) => "there's no track {track}"
      :not_in_order(track) => "an edit of track {track} is empty or out of order"
      :after_the_end(track) => "an edit of track {track} starts after the scene's end"
      :over_total(sample) => "the overrides add up to more than the total at sample {sample}"
    }
  }
}
