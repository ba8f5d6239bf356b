// Mixes a made-up scene, and draws each microphone's gain.

import automix { Curves, Edits, Mute, Override }
import ./studio { Cue, Studio }

const cast = ["Helena", "Otavio", "Bia", "Nando", "Celeste", "Rui"]
const stage = Studio { track_count: cast.size, seconds: 12.0, sample_rate: 48_000 }

fn record_scene() -> List<List<F32>> {
  var tracks = stage.record([
    Cue { track: 0, action: :speak, from: 0.5, to: 2.5 },
    Cue { track: 2, action: :rustle, from: 1.0, to: 3.0 },
    Cue { track: 1, action: :speak, from: 3.2, to: 6.0 },
    Cue { track: 2, action: :speak, from: 4.8, to: 7.0 },
    Cue { track: 4, action: :hum, from: 5.0, to: 12.0 },
    Cue { track: 5, action: :speak, from: 7.5, to: 8.5 },
    Cue { track: 0, action: :speak, from: 9.0, to: 10.2, decibels: 10.0 },
  ])

  // Nando's transmitter drops out.
  tracks[3][stage.sample_at(2.0)..stage.sample_at(4.5)].fill(0.0)
  tracks
}

const bars = ["·", "▁", "▂", "▃", "▄", "▅", "▆", "▇", "█"]

// Draws five bars for each second.
fn draw(curves: Curves, track: Size) -> Text {
  step = stage.sample_at(0.2)
  List
    .filled_by(curves.timeline.length / step, i => {
      gain = curves.gains_at(i * step + step / 2)[track]
      bars[(8.0 * gain).ceil().to_int_clamped(0, 8)]
    })
    .join("")
}

fn seconds(sample: Size) -> Text { (F64(sample) / F64(stage.sample_rate)).to_fixed(1) }

fn main() {
  // Nando has no lines once he has left the room, and the director wants Bia's sigh at the end.
  edits = Edits {
    mutes: [Mute { track: 3, from: stage.sample_at(6.0) }],
    overrides: [Override.steady(2, stage.sample_at(11.0), stage.sample_at(12.0), automix.unity)],
  }

  mix = automix.mix(record_scene(), stage.sample_rate, edits)

  Console.print("Mixed {seconds(mix.samples.size)} s.")
  for track, name in cast { Console.print("{name.pad_end(8)} {draw(mix.curves, track)}") }
  for fault in mix.faults {
    passage = "from {seconds(fault.from)} s to {seconds(fault.to)} s"
    Console.print("{cast[fault.track]}'s microphone is {fault.kind.name} {passage}.")
  }
}
