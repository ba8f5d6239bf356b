// The mix's noise holds at the room level, though the microphones' own noise differs.

import automix { Balance, Curves, Edits, Mute, Override, Settings, Trim, unity }
import random
import ../demo/studio { Cue }
import ./generated { one_of }
import ./takes { Stage, Take, amplitude, rows_in, rustle, speak }

const uneven = [-68.0, -62.0, -52.0, -62.0, -60.0, -64.0]
const three_lines = [speak(0, 1.0, 3.0), speak(5, 5.0, 7.0), speak(2, 9.0, 11.0)]
const noisiest = Balance { evening: :to_noisiest }

fn stays(curves: Curves, track: Size, from: F64, to: F64, gain: Int) -> Bool {
  rows_in(curves, from, to).all(row => row[track] == gain)
}

fn three_actors(seed: Int, is_white: Bool = false) -> Take {
  Stage { seconds: 14.0, noises: uneven, seed, is_white }.record(three_lines)
}

test "the noise holds at the median, apart from a noisier microphone's line" {
  scene = three_actors(each(0..3), each(false, true))
  curves = scene.curves()
  expect three_lines.all(line => stays(curves, line.track, line.from, line.to, 1024))
  expect scene.holds_noise(curves, 0.0, 8.5, -62.0) and scene.holds_noise(curves, 12.0, 14.0, -62.0)
  expect scene.noise(curves, 9.0, 11.0).all(level => (level + 52.0).abs() <= 1.0)
}

test "it can be held at the noisiest instead" {
  scene = three_actors(each(0..3), each(false, true))
  curves = scene.curves(noisiest)
  expect three_lines.all(line => stays(curves, line.track, line.from, line.to, 1024))
  expect scene.holds_noise(curves, 0.0, 14.0, -52.0)
}

test "a noisy track that's muted throughout changes no bit of the mix" {
  (tracks, balance) = (three_actors(1).tracks, each(Balance {}, noisiest))
  seventh = Stage { seconds: 14.0, noises: [-45.0], seed: 7 }.record([]).tracks
  edits = Edits { mutes: [Mute { track: 6 }] }
  expect automix.mix(tracks + seventh, 16_000, edits, balance: balance).samples.map(x => x.bits())
    == automix.mix(tracks, 16_000, balance: balance).samples.map(x => x.bits())
}

test "fill keeps off a microphone that rustles, drops out or is muted" {
  (scene, edits) = takes.three_troubles(each(0..6))
  curves = scene.curves(edits: edits)
  expect stays(curves, 1, 3.0, 4.0, 0)
    and stays(curves, 3, 5.0, 6.0, 0)
    and stays(curves, 4, 7.0, 8.0, 0)
  expect stays(curves, 0, 1.0, 9.0, 1024) and scene.holds_noise(curves, 0.0, 12.0, -62.0)
}

test "a low microphone that would need more than the total doesn't carry the pauses" {
  var scene = Stage { seconds: 10.0 }.record([speak(2, 2.0, 5.0)])
  scene.scale(2, -12.0)
  curves = scene.curves(Balance { trims: [Trim { track: 2, decibels: 12.0 }] })
  expect scene.holds_noise(curves, 0.0, 1.5, -62.0) and scene.holds_noise(curves, 6.0, 10.0, -62.0)
}

// Track 1 is the only one that can fill.
test "fill keeps clear of a rustle, however short or long, in a line or a pause" (seed: u32) {
  var rng = random.new(seed)
  (from, length) = (1.5 + 2.0 * rng.float(), one_of(edit rng, [0.15, 0.25, 0.5, 6.0]))
  noise = Cue { ..rustle(1, from, from + length), decibels: -10.0 * rng.float() }
  stage = Stage { seconds: noise.to + 2.0, noises: [-70.0, -62.0], sample_rate: 8000, seed }
  curves = stage.record([speak(0, 1.0, 2.5), noise]).curves(noisiest)
  expect stays(curves, 1, noise.from, noise.to, 0)
  expect rows_in(curves, 1.0, 1.1).all(row => row[1] > 0)
  expect rows_in(curves, noise.to + 1.0, noise.to + 2.0).all(row => row[1] > 0)
}

test "where every microphone that could fill is rustling, the noise dips" {
  decibels = each(0.0, -10.0)
  rustles = List.filled_by(5, i => Cue { ..rustle(i + 1, 2.0, 3.0), decibels })
  scene = Stage { seconds: 6.0, noises: uneven }.record(rustles + [speak(0, 1.0, each(1.2, 4.0))])
  expect rows_in(scene.curves(), 2.0, 3.0).all(row => row == [1024, 0, 0, 0, 0, 0])
}
