// Listening suggests the trims that would bring the voices to one level.

import automix { Balance, Settings, Trim }
import random
import ../demo/studio { Cue }
import ./checks { rows_in }
import ./generated { Remains, replace_with }
import ./takes { Stage, Take, five_actors, speak }

fn suggestions(scene: Take) -> List<Trim> {
  automix.listen(scene.tracks, scene.set.sample_rate).suggested_trims
}

// Says whether just the first tracks have suggestions, and they're within 2 dB of these.
fn are_near(trims: [Trim], levels: [F64]) -> Bool {
  trims.size == levels.size and every track, trim in trims {
    trim.track == track and (trim.decibels - levels[track]).abs() <= 2.0
  }
}

test "the suggestions undo a hot track and a low one, but only if they're asked for" {
  scene = five_actors()
  trims = suggestions(scene)
  expect are_near(trims, [0.0, -6.0, 6.0, 0.0, 0.0])

  curves = scene.curves(Balance { trims }, settings: Settings { total_gain: 4096 })
  for actor in 0..5 {
    for row in rows_in(curves, 1.0 + 4.0 * F64(actor), 4.0 + 4.0 * F64(actor)) {
      expect row[actor] > 0 and row.count(gain => gain > 0) == 1
    }
  }

  expect rows_in(scene.curves(), 9.0, 12.0).any(row => row[1] > 0)
}

test "the lower of two middles is the median, and a suggestion stops at the end of the range" {
  decibels = each(-8.0, 8.0, 22.0)
  scene = Stage { seconds: 6.0, noises: [-62.0, -62.0] }.record([
    speak(0, 0.5, 2.5),
    speak(1, 3.5, 5.5, decibels),
  ])
  trims = suggestions(scene)
  expect are_near(trims, [min(decibels, 0.0), -decibels.clamp(0.0, 18.0)])
  expect trims.any(trim => trim.decibels == 0.0)
}

test "a track with under a second of speech gets none, and rustle isn't speech" {
  cues = [speak(0, 0.5, 2.5), speak(1, 3.0, 3.8), takes.rustle(2, 4.0, 6.0)]
  expect suggestions(Stage { seconds: 6.0 }.record(cues)) == [Trim { track: 0, decibels: 0.0 }]
  expect suggestions(Stage { seconds: 2.0 }.record([])) == []
  expect automix.listen([], 8000).suggested_trims == []
}

test "a hum that's louder than the voices doesn't spoil their suggestions" {
  hum = Cue { track: 2, action: :hum, from: 0.0, to: 6.0, decibels: 20.0 }
  var scene = Stage { seconds: 6.0 }.record([speak(0, 0.5, 2.5), speak(1, 3.5, 5.5), hum])
  scene.scale(1, 6.0)
  expect are_near(suggestions(scene), [0.0, -6.0])
}

test "microphones that are up to 12 dB apart are brought within 3 dB of each other" (seed: u32) {
  var rng = random.new(seed)
  stage = Stage { seconds: 11.0, noises: List.filled(4, -62.0), sample_rate: 8000, seed }
  var scene = stage.record(List.filled_by(3, i => speak(i, 0.5 + 3.5 * F64(i), 3.5 + 3.5 * F64(i))))
  errors = List.filled_by(4, _ => 12.0 * rng.float() - 6.0)
  for track, error in errors { scene.scale(track, error) }

  levels = suggestions(scene).map(trim => errors[trim.track] + trim.decibels).sorted()
  expect levels.size == 3 and levels[2] - levels[0] < 3.0
}

// Actor 3 has the longest line, and their microphone drops out in it, is dead or hums.
fn failed_speaker(failure: Int) -> Take {
  hum = Cue { track: 3, action: :hum, from: 0.0, to: 20.0, decibels: -2.0 }
  lines = [speak(3, 1.0, 11.0), speak(1, 12.0, 15.0), speak(0, 16.0, 19.0)]
  var scene = Stage { seconds: 20.0 }.record(if failure == 2 { lines + [hum] } else { lines })
  if failure == 0 { scene.tracks[3][32_000..160_000].fill(0.0) }
  if failure == 1 { scene.tracks[3].fill(0.0) }
  scene
}

test "the bleed of an actor whose microphone has failed is nobody else's voice" {
  trims = suggestions(failed_speaker(each(0..3)))
  expect trims.map(trim => trim.track).filter(track => track != 3) == [0, 1]
  expect trims.all(trim => trim.decibels.abs() <= if trim.track == 3 { 6.0 } else { 3.0 })
}

test "a failed microphone leaves the same suggestions in blocks of any size" {
  expect failed_speaker(each(0, 2)).sounds_the_same_in_blocks(each(1, 127, 4800))
}

test "however a speaker's microphone fails, the others are told what they'd be without it" (
  seed: u32,
) {
  var rng = random.new(seed)
  stage = Stage {
    seconds: 10.0,
    noises: List.filled(3 + rng.below(4), -62.0),
    sample_rate: 8000,
    seed,
    has_echo: rng.below(2) == 0,
  }

  var seats = List.filled_by(stage.noises.size, track => Size(track))
  rng.shuffle(edit seats)
  (failed, failure) = (seats[0], rng.below(4))
  lines = [speak(seats[1], 0.5, 2.5), speak(seats[2], 3.0, 5.0), speak(failed, 6.0, 9.5)]
  hum = Cue { track: failed, action: :hum, from: 0.0, to: 10.0, decibels: 20.0 * rng.float() - 4.0 }
  var scene = stage.record(if failure == 0 { lines + [hum] } else { lines })
  var without = stage.record(lines[..2])
  from = rng.below(2) * rng.below(52_000)
  if failure > 0 {
    replace_with(edit rng, edit scene.tracks[failed][from..], Remains.all[failure - 1])
  }

  // One of the others is hot or low, which the suggestions still have to undo. With an echo, a near
  // microphone also has more of the bleed, so it comes to the limit in README.md sooner.
  error = (2.0 * rng.float() - 1.0) * if stage.has_echo { 2.0 } else { 4.0 }
  scene.scale(seats[1], error)
  without.scale(seats[1], error)
  (trims, right) = (suggestions(scene).filter(trim => trim.track != failed), suggestions(without))
  expect trims.map(trim => trim.track) == seats[1..3].sorted()
  expect ((trims[0].decibels - trims[1].decibels) - (right[0].decibels - right[1].decibels)).abs()
    < 1.5
}

test "a spare microphone that's dead throughout leaves a hot track and a low one their suggestions" {
  var scene = five_actors()
  scene.tracks[5].fill(0.0)
  expect are_near(suggestions(scene), [0.0, -6.0, 6.0, 0.0, 0.0])
}
