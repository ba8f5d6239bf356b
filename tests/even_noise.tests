// The mix's noise holds at the room level, though the microphones' own noise differs.

import automix { Balance, Edits, Gain, Mute, Override, Settings, Trim, unity }
import random
import ../demo/studio { Cue }
import ./checks { checksum, level_of, rows_in, stays }
import ./cutting { bits_of }
import ./generated { one_of }
import ./takes { Stage, Take, amplitude, rustle, speak, uneven }

const three_lines = [speak(0, 1.0, 3.0), speak(5, 5.0, 7.0), speak(2, 9.0, 11.0)]
const noisiest = Balance { evening: :to_noisiest }

fn three_actors(seed: Int, is_white: Bool = false) -> Take {
  Stage { seconds: 14.0, noises: uneven, seed, is_white }.record(three_lines)
}

test "the noise holds at the median, apart from a noisier microphone's line" {
  scene = three_actors(each(0..3), each(false, true))
  curves = scene.curves()
  expect three_lines.all(line => stays(curves, line.track, line.from, line.to, 1024))
  expect scene.holds_noise(curves, 0.0, 8.5, -62.0) and scene.holds_noise(curves, 12.0, 14.0, -62.0)
  expect scene.noise(curves, 9.0, 11.0).all(level => (level + 52.0).abs() <= 1.0)
}

test "the noise holds at the noisiest microphone's level, if the caller asks" {
  scene = three_actors(each(0..3), each(false, true))
  curves = scene.curves(noisiest)
  expect three_lines.all(line => stays(curves, line.track, line.from, line.to, 1024))
  expect scene.holds_noise(curves, 0.0, 14.0, -52.0)
}

test "a noisy track that's muted throughout changes no bit of the mix" {
  (tracks, balance) = (three_actors(1).tracks, each(Balance {}, noisiest))
  seventh = Stage { seconds: 14.0, noises: [-45.0], seed: 7 }.record([]).tracks
  edits = Edits { mutes: [Mute { track: 6 }] }
  expect bits_of(automix.mix(tracks + seventh, 16_000, edits, balance: balance).samples)
    == bits_of(automix.mix(tracks, 16_000, balance: balance).samples)
}

test "fill keeps off a microphone that rustles, drops out or is muted" {
  (scene, edits) = takes.three_troubles(each(0..6))
  curves = scene.curves(edits: edits)
  expect stays(curves, 1, 3.0, 4.0, 0)
    and stays(curves, 3, 5.0, 6.0, 0)
    and stays(curves, 4, 7.0, 8.0, 0)
  expect stays(curves, 0, 1.0, 9.0, 1024) and scene.holds_noise(curves, 0.0, 12.0, -62.0)
}

test "a low microphone that would need more than the total doesn't carry the pauses" {
  var scene = Stage { seconds: 10.0 }.record([speak(2, 2.0, 5.0)])
  scene.scale(2, -12.0)
  curves = scene.curves(Balance { trims: [Trim { track: 2, decibels: 12.0 }] })
  expect scene.holds_noise(curves, 0.0, 1.5, -62.0) and scene.holds_noise(curves, 6.0, 10.0, -62.0)
}

// Track 1 is the only one that can fill.
test "fill keeps clear of a rustle, however short or long, in a line or a pause" (seed: u32) {
  var rng = random.new(seed)
  (from, length) = (1.5 + 2.0 * rng.float(), one_of(edit rng, [0.15, 0.25, 0.5, 6.0]))
  noise = rustle(1, from, from + length, -10.0 * rng.float())
  stage = Stage { seconds: noise.to + 2.0, noises: [-70.0, -62.0], sample_rate: 8000, seed }
  curves = stage.record([speak(0, 1.0, 2.5), noise]).curves(noisiest)
  expect stays(curves, 1, noise.from, noise.to, 0)
  expect rows_in(curves, 1.0, 1.1).all(row => row[1] > 0)
  expect rows_in(curves, noise.to + 1.0, noise.to + 1.9).all(row => row[1] > 0)
}

test "where every microphone that could fill is rustling, the noise dips" {
  decibels = each(0.0, -10.0)
  rustles = List.filled_by(5, i => rustle(i + 1, 2.0, 3.0, decibels))
  scene = Stage { seconds: 6.0, noises: uneven }.record(rustles + [speak(0, 1.0, each(1.2, 4.0))])
  expect rows_in(scene.curves(), 2.0, 3.0).all(row => row == [1024, 0, 0, 0, 0, 0])
}

// Makes all the room noise louder from one time on, over this many seconds.
fn swell(edit scene: Take, from: F64, seconds: F64, decibels: F64) {
  for track, edit noise in scene.room {
    for i in scene.set.sample_at(from)..noise.size {
      part = min((F64(i) / F64(scene.set.sample_rate) - from) / seconds, 1.0)
      louder = noise[i] * F32(amplitude(part * decibels))
      scene.tracks[track][i] += louder - noise[i]
      noise[i] = louder
    }
  }
}

// A sudden hiss sounds like a rustle, but it's in all the microphones at once.
test "if the whole room gets louder, the mix follows it, in a line or a pause" {
  var scene = Stage { seconds: 9.0, noises: uneven, sample_rate: 8000, is_white: true }.record([
    speak(0, 1.0, 4.0),
  ])
  (from, seconds) = each((2.0, 0.001), (6.0, 0.001), (3.0, 3.0))
  decibels = each(6.0, 10.0)
  swell(edit scene, from, seconds, decibels)
  curves = scene.curves(each(Balance {}, noisiest))
  noise = scene.noise(curves, 0.0, 9.0)
  rises = scene.room[1].chunks(4000).map(part => level_of(part) + 62.0)
  expect noise[0] > -64.0 and every i, level in noise { level - noise[0] - rises[i] >= -2.0 }
  expect every i, level in noise { level - noise[0] - rises[i] <= 2.0 }
  expect stays(scene.curves(Balance { evening: :off }), 2, 6.0, 6.1, 0)
}

test "a room that gets far louder during a line isn't taken for a long rustle" {
  noises = uneven.map(noise => noise - 8.0)
  var scene = Stage { seconds: 9.0, noises, sample_rate: 8000, is_white: true }.record([
    speak(0, 1.0, 4.0),
    speak(0, 6.0, 8.0),
  ])
  swell(edit scene, 2.0, 1.0, 15.0)
  expect scene.holds_noise(scene.curves(), 3.0, 9.0, -55.0)
}

test "a hiss that ends a line doesn't stop the fill, though every microphone hears it" {
  var scene = Stage { seconds: 5.0, noises: uneven }.record([speak(0, 1.0, 3.0)])
  var rng = random.new(1)
  level = each(0.01, 0.04)
  hiss = List.filled_by(4800, _ => level * rng.normal())
  for track, edit samples in scene.tracks {
    studio.add(edit samples, hiss, 48_000, if track == 0 { 1.0 } else { amplitude(-15.0) })
  }

  expect scene.holds_noise(scene.curves(), 0.0, 5.0, -62.0)
  expect scene.holds_noise(scene.curves(noisiest), 0.0, 5.0, -52.0)
}

test "fill fades in and out, even when it has to give way" {
  (scene, edits) = takes.three_troubles(each(0..3))
  rows = scene.curves(each(Balance {}, noisiest), edits).rows
  for track in 1..6 {
    peak = rows.map(row => Int(row[track])).max() else panic("there are rows")
    expect every i in 1..rows.size {
      4 * (Int(rows[i][track]) - Int(rows[i - 1][track])).abs() <= peak
    }
  }
}

test "an override's noise counts toward the level, unless its microphone is dead" {
  (track, gain) = each<(Size, Gain)>((2, 200), (2, 300), (5, 512), (3, 900))
  var scene = Stage { seconds: 6.0, noises: uneven }.record([speak(0, 1.0, 3.0)])
  scene.tracks[3].fill(0.0)
  scene.room[3].fill(0.0)
  edits = Edits { overrides: [Override.steady(track, 0, 96_000, gain)] }
  var curves = scene.curves(edits: edits)
  if track == 3 {
    // The actor isn't turned down for a dead one, so filling their line takes a larger total.
    expect scene.holds_noise(curves, 0.0, 0.5, -62.0) and scene.holds_noise(curves, 4.0, 6.0, -62.0)
    expect rows_in(curves, 1.0, 3.0).all(row => row == [1024, 0, 124, 900, 0, 0])
    curves = scene.curves(edits: edits, settings: Settings { total_gain: 3 * unity })
  }

  expect stays(curves, track, 0.0, 6.0, gain) and scene.holds_noise(curves, 0.0, 6.0, -62.0)
}

test "with none of the total left, the noise dips in a quiet line, but not in the pauses" {
  scene = Stage { seconds: 6.0, noises: uneven }.record([speak(0, 1.0, 3.0)])
  curves = scene.curves(settings: Settings { total_gain: unity })
  expect stays(curves, 0, 1.0, 3.0, 1024) and scene.holds_noise(curves, 1.0, 3.0, -68.0)
  expect scene.holds_noise(curves, 0.0, 0.5, -62.0) and scene.holds_noise(curves, 4.0, 6.0, -62.0)
}

test "several quiet microphones fill together, if no one of them can" {
  scene = Stage { seconds: 4.0, noises: [-66.0, -66.0, -66.0, -62.0] }.record([])
  edits = Edits { mutes: [Mute { track: 3, from: 32_000 }] }
  curves = scene.curves(noisiest, edits, Settings { total_gain: 3 * unity })
  expect scene.noise(curves, 0.0, 4.0).all(level => (level + 62.0).abs() < 1.0)
}

test "a microphone that can't be measured counts as being at the room level" {
  scene = Stage { seconds: 6.0, noises: uneven }.record([
    speak(0, 2.0, 4.0),
    rustle(0, 0.0, 2.0, -5.0),
    rustle(0, 4.0, 6.0, -5.0),
  ])

  expect rows_in(scene.curves(), 2.5, 3.5).all(row => row == [1024, 0, 0, 0, 0, 0])
}

test "a microphone doesn't fill anywhere in its noisy or silent passage" {
  hums = [0.0, 5.0].map(from => Cue { track: 1, action: :hum, from, to: from + 3.5 })
  var scene = Stage { seconds: 12.0, noises: [-68.0, -62.0, -62.0] }.record(hums)
  for from in [16_000, 24_000, 32_000] { scene.tracks[2][from..from + 2000].fill(0.0) }
  mix = automix.mix(scene.tracks, 16_000, Edits { mutes: [Mute { track: 2, from: 48_000 }] })
  expect mix.faults.map(fault => fault.kind) == [:noisy, :silent]
  for fault in mix.faults {
    expect stays(mix.curves, fault.track, F64(fault.from) / 16_000.0, F64(fault.to) / 16_000.0, 0)
  }
}

test "a lone microphone carries its pauses through a rustle, as it does without evening" {
  scene = Stage { seconds: 3.0, noises: [-62.0] }.record([rustle(0, 1.0, 2.0)])
  expect stays(
    scene.curves(Balance { trims: [Trim { track: 0, decibels: -6.0 }] }),
    0,
    0.0,
    3.0,
    513,
  )
}

// The checksums should only change along with the mixer's rules.
test "with evening off, or with matched noise, the mix has its checksum" {
  off = automix.mix(three_actors(1).tracks, 16_000, balance: Balance { evening: :off })
  expect checksum(off.samples) == 15_738_831_338_377_479_582

  matched = Stage { seconds: 10.0 }.record([speak(1, 1.0, 4.0), speak(4, 6.0, 9.0)])
  expect checksum(automix.mix(matched.tracks, 16_000).samples) == 11_046_241_376_094_695_906
}
