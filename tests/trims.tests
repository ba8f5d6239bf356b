// A trim makes up for a microphone that's set too hot or too low.

import automix { Balance, EditError, Edits, Gain, Override, Settings, Trim, TrimLevel, unity }
import random
import ../demo/studio { Cue }
import ./checks { has_gains, rows_in }
import ./takes { Stage, Take, amplitude, hot_track, speak }

fn trimmed(track: Size, decibels: TrimLevel) -> Balance {
  Balance { trims: [Trim { track, decibels }] }
}

fn low_track() -> Take {
  var scene = Stage { seconds: 10.0 }.record([speak(2, 2.0, 5.0)])
  scene.scale(2, -12.0)
  scene
}

test "a hot track that's trimmed opens for its own line alone, and the noise holds" {
  scene = hot_track()
  curves = scene.curves(trimmed(4, -12.0))
  expect has_gains(curves, 1.0, 4.0, [0, 1024, 0, 0, 0, 0])
  expect has_gains(curves, 6.0, 9.0, [0, 0, 0, 0, 257, 0])
  expect scene.holds_noise(curves, 0.0, 10.0, -62.0)
  expect rows_in(scene.curves(), 1.0, 4.0).all(row => row[4] > 0)
}

test "a low track that's trimmed gets as much of its gain as the total allows" {
  (scene, balance) = (low_track(), trimmed(2, 12.0))
  expect has_gains(scene.curves(balance), 2.0, 5.0, [0, 0, 2048, 0, 0, 0])

  roomy = scene.curves(balance, settings: Settings { total_gain: 4096 })
  expect has_gains(roomy, 2.0, 5.0, [0, 0, 4077, 0, 0, 0])
  expect has_gains(scene.curves(), 2.2, 4.8, [341; 6])
}

test "an override isn't trimmed" {
  edits = Edits { overrides: [Override.steady(2, 32_000, 80_000, 512)] }
  expect rows_in(low_track().curves(trimmed(2, 12.0), edits), 2.0, 5.0).all(row => row[2] == 512)
}

test "a speaker makes room for the noise that an override really brings" {
  edits = Edits { overrides: [Override.steady(4, 0, 80_000, 257)] }
  curves = hot_track().curves(trimmed(4, -12.0), edits)
  expect has_gains(curves, 1.0, 4.0, [0, 724, 0, 0, 257, 0])
}

test "trimmed speakers are turned down in proportion, even from past the highest gain" {
  var scene = Stage { seconds: 3.0 }.record([speak(0, 0.5, 2.5), speak(1, 0.5, 2.5)])
  scene.scale(0, -18.0)

  // They wish for 5751 and 724, or 46015 and 5793, and each share is rounded down.
  (solo_gain, gains) = each<(Gain, List<Gain>)>((unity, [1819, 228]), (8 * unity, [1818, 229]))
  curves = scene.curves(trimmed(0, 18.0), settings: Settings { solo_gain })
  expect has_gains(curves, 0.5, 2.5, gains + [0, 0, 0, 0])
}

test "of two trims for one track, the later wins" {
  (scene, trims) =
    (hot_track(), [Trim { track: 4, decibels: 5.0 }, Trim { track: 4, decibels: -12.0 }])
  expect scene.curves(Balance { trims }).rows == scene.curves(trimmed(4, -12.0)).rows
}

test "a trim has to be from -18 to +18 dB, and name a track" {
  expect TrimLevel.of(each(-18.0, 0.0, 18.0)) is not none
  expect TrimLevel.of(each(-18.5, 18.01, 18.5, F64.nan())) is none

  scene = Stage { seconds: 0.1 }.record([])
  expect scene.curves(trimmed(5, 18.0)) succeeds and scene.curves(trimmed(0, -18.0)) succeeds
  expect scene.curves(trimmed(6, 0.0)) fails EditError.no_such_track(6)
}

test "trims change no fault" {
  var scene = Stage { seconds: 5.0, noises: [-78.0, -50.0, -62.0] }.record([
    Cue { track: 2, action: :hum, from: 0.5, to: 4.5 },
  ])
  scene.tracks[0][8000..16_000].fill(0.0)
  trims = List.filled_by(3, track => Trim { track, decibels: [-18.0, 18.0, -18.0][track] })
  faults = automix.mix(scene.tracks, 16_000, balance: Balance { trims }).faults
  expect faults.size == 2 and faults == automix.mix(scene.tracks, 16_000).faults
}

test "however the microphones are set, with the right trims each line opens just its own" (
  seed: u32,
) {
  var rng = random.new(seed)
  lines = [speak(rng.below(4), 1.0, 2.0), speak(rng.below(4), 3.0, 4.0)]
  stage = Stage { seconds: 4.5, noises: List.filled(4, -62.0), sample_rate: 8000, seed }
  var scene = stage.record(lines)
  trims = List.filled_by(4, track => Trim { track, decibels: 36.0 * rng.float() - 18.0 })
  for trim in trims { scene.scale(trim.track, -trim.decibels) }

  curves = scene.curves(Balance { trims }, settings: Settings { total_gain: 8 * unity })
  for line in lines {
    gain = 1024.0 * amplitude(trims[line.track].decibels)
    for row in rows_in(curves, line.from, line.to) {
      expect (F64(row[line.track]) - gain).abs() <= 1.0 and row.count(each => each > 0) == 1
    }
  }
}
