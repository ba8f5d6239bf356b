import random
import ../demo/studio { Cue, Studio }
import ../tests/checks { has_gains, rows_in, stays, stays_open }
import ../tests/generated { any_balance, any_depth, any_edits, any_readings, one_of, sample_rates }
import ../tests/plain_levels
import ../tests/plain_listening
import ../tests/plain_planning
import ../tests/takes { speak }
import ./edits { Mute, Override }
import ./logs { TrackLog }
import ./readings { Phase, no_symptom, phase_code, reading_of, symptom_code }
import ./timeline { Timeline, frame_size_at }

const rate = 8000

fn record(cues: [Cue], seed: Int = 1, track_count: Size = 4) -> List<List<F32>> {
  Studio { track_count, seconds: 5.0, sample_rate: rate, seed }.record(cues)
}

fn curves_of(
  tracks: [List<F32>],
  edits: Edits = Edits {},
  settings: Settings = Settings {},
) -> Curves {
  plan(listening.listen(tracks, rate), edits, settings)
}

// Says whether the gains' squares add up to unity's throughout, to within 0.05 dB.
fn Curves.has_steady_power(self) -> Bool {
  @rows.all(row => (row.sum(gain => (F64(gain) / 1024.0).powi(2)) - 1.0).abs() < 0.01)
}

test "each line is open from its first sound to its last, and bleed and echo open nothing" {
  curves =
    curves_of(record([speak(1, 1.0, 2.0), speak(2, 2.8, 4.0, each(-10.0, 0.0, 12.0))], each(0..8)))
  expect has_gains(curves, 1.0, 2.4, [0, 1024, 0, 0])
  expect has_gains(curves, 2.8, 5.0, [0, 0, 1024, 0])
  expect curves.has_steady_power()
}

test "a soft reply straight after a shout is heard" {
  curves = curves_of(record([speak(0, 1.0, 2.0, 12.0), speak(3, 2.1, 3.0, -8.0)], each(0..8)))
  expect stays_open(curves, 3, 2.1, 3.0, 700)
}

test "two actors at once share the gain, even if one is softer" {
  curves = curves_of(record([speak(0, 1.0, 4.0), speak(2, 1.0, 4.0, each(0.0, -6.0))], each(0..8)))
  expect has_gains(curves, 1.2, 3.9, [724, 0, 724, 0])
  expect curves.has_steady_power()
}

test "a crowd is held to the total" {
  curves = curves_of(record(List.filled_by(8, track => speak(track, 1.0, 4.0)), 1, 8))
  expect has_gains(curves, 1.3, 3.8, List.filled(8, 256))
}

test "with the solo gain at the total, all of the total is always handed out" {
  tracks = record([speak(0, 1.0, 3.0), speak(2, 2.0, 4.0)])
  curves = curves_of(tracks, settings: Settings { total_gain: unity, solo_gain: unity })
  expect curves.rows.all(row => 1021 <= row.sum(gain => Int(gain)) <= 1024)
}

test "rustle stays out, and the room moves away from it, even on the last speaker's microphone" {
  noise = Cue { track: each(1, 2), action: each(:rustle, :knock), from: 3.0, to: 3.5 }
  curves = curves_of(record([speak(1, 1.0, 2.0), noise], each(0..4)))
  expect stays(curves, noise.track, 3.0, 3.5, 0)
  expect curves.has_steady_power()
}

test "the room moves to the microphone whose noise is most alike" {
  var tracks = record([speak(0, 1.0, 2.0), Cue { track: 0, action: :rustle, from: 3.5, to: 4.0 }])
  for edit sample in tracks[1] { sample *= 0.3 }
  for edit sample in tracks[2] { sample *= 3.0 }
  expect has_gains(curves_of(tracks), 3.5, 5.0, [0, 0, 0, 1024])
}

test "when a microphone dies in the middle of a line, the others take over" {
  var tracks = record([speak(0, 1.0, 4.0)])
  tracks[0][2 * rate..3 * rate].fill(0.0)
  curves = curves_of(tracks)
  expect stays(curves, 0, 2.0, 3.0, 0) and stays(curves, 0, 3.4, 4.0, 1024)
  expect curves.has_steady_power()
}

test "a humming microphone is closed, and doesn't shut out a softer actor" {
  curves = curves_of(record([
    Cue { track: 0, action: :hum, from: 0.5, to: each(4.0, 5.0) },
    speak(2, 2.0, 3.0, -10.0),
  ]))
  expect stays(curves, 0, 0.5, 5.0, 0) and stays(curves, 2, 2.0, 3.0, 1024)
}

test "the room stays steady around a mute or an override" {
  edits = each(
    Edits { mutes: [Mute { track: 1, from: 3 * rate }] },
    Edits { overrides: [Override.steady(3, rate / 2, 4 * rate, 600)] },
  )

  curves = curves_of(record([speak(1, 1.0, 2.0)]), edits)
  expect rows_in(curves, 3.0, 3.9)
    .all(row => (row.sum(gain => Int(gain) * Int(gain)).isqrt() - 1024).abs() <= 2)
}

test "overrides that come to more than the total are refused, with the place" {
  overrides = [Override.steady(0, 0, 2000, 1500), Override.steady(1, 1280, 3000, 600)]
  expect curves_of(record([]), Edits { overrides }) fails :over_total(1280)
}

test "a line is heard even if the scene starts in the middle of it" {
  tracks = record([speak(2, 0.0, 3.0)], each(0..4)).map(track => copy track[rate / 2..])
  expect stays(curves_of(tracks), 2, 0.0, 2.5, 1024)
}

test "the recording's level doesn't change the choice" {
  level = F32(each(0.1, 4.0))
  tracks = record([speak(1, 1.0, 2.0), speak(3, 3.0, 4.0)], each(0..4))
  curves = curves_of(tracks.map(track => track.map(sample => level * sample)))
  expect stays(curves, 1, 1.0, 2.0, 1024) and stays(curves, 3, 3.0, 4.0, 1024)
}

test "an actor whose clothes rustle as they speak is still heard" {
  rustle = Cue { track: 1, action: :rustle, from: 0.5, to: 4.0, decibels: -10.0 }
  expect stays_open(curves_of(record([speak(1, 1.0, 3.0), rustle], each(0..8))), 1, 1.0, 3.0, 500)
}

test "a bystander's rustle stays out while someone else speaks" {
  rustle = Cue {
    track: 2,
    action: :rustle,
    from: 1.5,
    to: 3.0,
    decibels: each(-20.0, -10.0, 0.0, 10.0),
  }

  expect stays(curves_of(record([speak(1, 1.0, 4.0), rustle], each(0..8))), 2, 1.0, 4.0, 0)
}

fn scene_of(tracks: [List<plain_listening.Reading>], timeline: Timeline) -> Scene {
  Scene(timeline, List.filled_by(tracks.size, track => {
    var log = TrackLog(track)
    for frame, each in tracks[track] {
      if frame % 8 == 7 { log.push_spell(each.spell_level) }
      symptom = each.symptom.map(symptom_code) else no_symptom
      log.push(
        reading_of(
          phase_code(each.phase),
          symptom,
          each.is_steady,
          each.loudness,
          each.level,
          each.noise,
        ),
        timeline,
      )
    }

    log
  }))
}

fn refusal_of(
  scene: Scene,
  edits: Edits,
  settings: Settings,
  balance: Balance,
  depth: Depth?,
) -> EditError? {
  _ = plan(scene, edits, settings, balance, depth) catch refusal { return refusal }
  none
}

test "any readings and edits give the plain version's faults, suggestions, figures and gains" (
  seed: u32,
) {
  var rng = random.new(seed)
  for _ in 0..4 {
    sample_rate = one_of(edit rng, sample_rates)
    frame_count = one_of(edit rng, [0, 1, 63, 64, 128, 500, 1000, 1500, rng.below(2000)])
    length = max(frame_count * frame_size_at(sample_rate) - rng.below(2) * rng.below(64), 0)
    timeline = Timeline { sample_rate, length }
    tracks = List.filled_by(rng.below(7), _ => any_readings(edit rng, frame_count))
    (scene, plain) = (scene_of(tracks, timeline), plain_listening.finish(tracks, timeline))
    expect scene.faults == plain.faults
    expect scene.suggested_trims == plain_levels.suggested_trims(plain)
    all = List.filled_by(tracks.size, track => Size(track))
    unedited = List.filled(frame_count, List.filled(tracks.size, Control.automatic))
    expect scene.figures == plain_levels.figures(plain, all, unedited)

    edits = any_edits(edit rng, timeline, tracks.size)
    settings = Settings {
      total_gain: Gain(one_of(edit rng, [0, 1024, 1024, 2048, 2048, 8192])),
      solo_gain: Gain(one_of(edit rng, [0, 500, 1024, 1024, 1024, 8192])),
    }

    balance = any_balance(edit rng, tracks.size)
    for depth in [none, some(any_depth(edit rng))] {
      rows = plain_planning.plan(plain, edits, settings, balance, depth) catch refusal {
        expect refusal_of(scene, edits, settings, balance, depth) == refusal
        continue
      }

      expect plan(scene, edits, settings, balance, depth).rows == rows
    }
  }
}

// This has enough points for its rows to be shared among the cores, and fills a volume of pages.
test "a long scene's gains are the plain version's" {
  var rng = random.new(1)
  timeline = Timeline { sample_rate: 48_000, length: 17_000 * 512 }
  tracks = List.filled_by(3, _ => any_readings(edit rng, 17_000))
  (edits, settings) = (any_edits(edit rng, timeline, 3), Settings { total_gain: 8 * unity })
  expect plan(scene_of(tracks, timeline), edits, settings).rows
    == plain_planning.plan(plain_listening.finish(tracks, timeline), edits, settings)
}

// A quiet track of 200 frames, apart from single frames that each have a phase and a level.
fn blips(noise: i8, frames: [(Int, Phase, Int)]) -> List<plain_listening.Reading> {
  quiet = plain_listening.Reading {
    phase: :quiet,
    loudness: -70,
    level: -70,
    noise,
    symptom: none,
    is_steady: false,
  }

  var readings = List.filled(200, quiet)
  for (frame, phase, level) in frames {
    readings[frame] = plain_listening.Reading { ..quiet, phase, level: i8(level) }
  }

  readings
}

fn plans_plainly(tracks: List<List<plain_listening.Reading>>) -> Bool {
  timeline = Timeline { sample_rate: 48_000, length: 200 * 512 }
  plan(scene_of(tracks, timeline), Edits {}, Settings {}).rows
    == plain_planning.plan(plain_listening.finish(tracks, timeline), Edits {}, Settings {})
}

test "an actor who has just spoken is trusted for exactly as long as in the plain version" {
  first = each(0, 5, 6, 7, 40)
  second = first + each(55..60)
  expect plans_plainly([
    blips(-60, [(first, :speech, -30), (second, :speech, -38)]),
    blips(-60, [(second, :speech, -30)]),
  ])
}

test "when two actors stop together, the room goes where it does in the plain version" {
  (first, second) = (each(38..42), each(38..42))
  expect plans_plainly([blips(-60, [(first, :speech, -30)]), blips(-61, [(second, :speech, -30)])])
}

test "when a microphone dies as it opens, the room goes where it does in the plain version" {
  stop = each(39, 40, 60)
  (death, speech) = (stop + each(24..27), stop + each(50..53))
  expect plans_plainly([
    blips(-60, [(stop, :speech, -30)]),
    blips(-60, [(death, :dead, -120), (speech, :speech, -30)]),
    blips(-65, []),
  ])
}

// The proofs only cover calls that return, so this looks for a panic with edits of any kind.
test "any edits and trims at all are taken or refused as in the plain version" (
  edits: Edits,
  settings: Settings,
  balance: Balance,
  depth: Depth?,
) {
  timeline = Timeline { sample_rate: 8000, length: 200 * 64 - 1 }
  tracks = [blips(-60, [(40, :speech, -30)]), blips(-61, [(50, :speech, -30)]), blips(-65, [])]
  (scene, plain) = (scene_of(tracks, timeline), plain_listening.finish(tracks, timeline))

  // One edit that makes no sense has them all refused, so each is tried alone too.
  var tries = List.filled(1, edits)
  for mute in edits.mutes {
    tries.push(Edits { mutes: [Mute { ..mute, track: mute.track % 3 }] })
  }

  for override in edits.overrides {
    points = override.points.sorted_by(point => point.at)
    tries.push(Edits { overrides: [Override { track: override.track % 3, points }] })
  }

  trims = balance.trims.map(trim => Trim { ..trim, track: trim.track % 3 })
  for tried in tries {
    for balanced in [Balance {}, balance, Balance { ..balance, trims }] {
      rows = plain_planning.plan(plain, tried, settings, balanced, depth) catch refusal {
        expect refusal_of(scene, tried, settings, balanced, depth) == refusal
        continue
      }

      expect plan(scene, tried, settings, balanced, depth).rows == rows
    }
  }
}
