// Corrupt data is kept out of the mix, as a dropout is.

import automix { Curves, Depth, Edits, Fault, FaultKind, Mix, Mute, Override }
import random
import ./checks { has_gains, is_passage, level_of, stays }
import ./generated { any_balance, any_depth, corrupt, one_of, sample_rates }
import ./takes { Stage, Take, speak }

fn one_line() -> Take { Stage { seconds: 8.0 }.record([speak(1, 1.0, 7.0)]) }

fn is_off(curves: Curves, track: Size, from: Size, to: Size) -> Bool {
  every sample in from..to { curves.gains_at(sample)[track] == 0.0 }
}

fn is_in_scale(samples: [F32]) -> Bool { samples.all(sample => sample.abs() <= 1.0) }

test "a bystander's random bits are reported and kept out, at any depth" {
  var scene = one_line()
  depth = each<Depth?>(none, 20.0, 48.0)
  intact = automix.mix(scene.tracks, 16_000, depth: depth).samples
  corrupt(edit scene.tracks[3][32_000..80_000], 1)
  mix = automix.mix(scene.tracks, 16_000, depth: depth)
  expect is_off(mix.curves, 3, 32_000, 80_000) and stays(mix.curves, 1, 1.0, 7.0, 1024)
  expect (level_of(mix.samples[32_000..80_000]) - level_of(intact[32_000..80_000])).abs() <= 1.0
  expect is_in_scale(mix.samples)
  expect mix.faults == [Fault { track: 3, kind: :damaged, from: 32_000, to: 80_000 }]
}

// These start on a frame's first sample, leave one sample in a frame, and are split in half.
test "a speaker's random bits are kept out, and the line goes on after them" {
  (size, from) = (each(64, 1024), each(32_000, 36_095, 40_001, 44_897, 47_968, 48_000))
  var scene = one_line()
  corrupt(edit scene.tracks[1][from..from + size], from)
  mix = automix.mix(scene.tracks, 16_000)
  expect is_off(mix.curves, 1, from, from + size) and stays(mix.curves, 1, 4.0, 7.0, 1024)
  expect is_in_scale(mix.samples)
  expect mix.faults.map(fault => (fault.track, fault.kind)) == [(1, FaultKind.damaged)]
}

test "an override wins over random bits" {
  var scene = one_line()
  corrupt(edit scene.tracks[1][32_000..32_000 + each(64, 1024)], 1)
  edits = Edits { overrides: [Override.steady(1, 0, 128_000, 512)] }
  expect scene.curves(edits: edits).rows.all(row => row[1] == 512)
}

test "a lone damaged sample is played as silence, and closes nothing" {
  var scene = one_line()
  scene.tracks[1][32_000] = F32.nan()
  mix = automix.mix(scene.tracks, 16_000)
  expect stays(mix.curves, 1, 1.0, 7.0, 1024) and mix.samples[32_000] == 0.0
}

test "damage sounds the same in blocks of any size" {
  var scene = one_line()
  corrupt(edit scene.tracks[3][32_000..80_000], 1)
  corrupt(edit scene.tracks[1][33_570..33_634], 2)
  corrupt(edit scene.tracks[1][44_897..45_921], 3)
  scene.tracks[1][64_000] = F32.nan()
  expect scene.sounds_the_same_in_blocks(each(1, 127, 4800))
}

test "64 or more samples of random bits are never heard, wherever they are" (seed: u32) {
  var rng = random.new(seed)
  (sample_rate, count) = (one_of(edit rng, sample_rates), 1 + rng.below(3))
  stage = Stage { seconds: 0.6, noises: List.filled(count, -62.0), sample_rate, seed }
  var scene = stage.record([speak(0, 0.0, 0.6 * rng.float())])
  length = scene.tracks[0].size
  stretches = List.filled_by(1 + rng.below(3), _ => {
    (size, track) = (64 + rng.below(one_of(edit rng, [1, 64, 4000])), rng.below(count))
    anywhere = rng.below(length - size)
    from = one_of(edit rng, [0, anywhere, anywhere, length - size])
    (track, from, from + size)
  })

  for (track, from, to) in stretches {
    corrupt(edit scene.tracks[track][from..to], rng.below(1 << 32))
  }

  (balance, depth) = (any_balance(edit rng, count), any_depth(edit rng))
  for rested in [none, some(depth)] {
    mix = automix.mix(scene.tracks, sample_rate, balance: balance, depth: rested)
    expect stretches.all(((track, from, to)) => is_off(mix.curves, track, from, to))
    expect mix.faults.all(fault => fault.kind is :damaged)
  }
}

test "a bystander's random bits leave the room and the next line as they were" (seed: u32) {
  var rng = random.new(seed)
  noises = [one_of(edit rng, [-62.5, -62.0, -68.0]), -62.0, -62.0]
  stage = Stage { seconds: 5.0, noises, sample_rate: one_of(edit rng, [8000, 11_999]), seed }
  var scene = stage.record([speak(2, 3.0, 4.0)])
  (track, from) = (rng.below(2), scene.set.sample_at(3.5 * rng.float()))
  size = 64 + rng.below(one_of(edit rng, [1, 1000, 10_000]))
  corrupt(edit scene.tracks[track][from..from + size], seed)

  for depth in [none, some(any_depth(edit rng))] {
    curves = scene.curves(depth: depth)
    expect stays(curves, 2, 3.0, 4.0, 1024) and scene.mix_holds(curves, 0.0, 2.5, -62.0)
  }
}

test "damage is thick from ten samples in 64, wherever the frames fall" {
  (count, step, is_thick) = each((10, 7, true), (9, 1, false), (100, 8, false))
  var scene = Stage { seconds: 0.5, noises: [-62.0], sample_rate: each(8000, 48_000) }.record([])
  from = each(1000, 1024)
  for i in 0..count { scene.tracks[0][from + i * step] = F32.nan() }
  curves = scene.curves()
  expect is_off(curves, 0, from, from + 64) == is_thick
  expect curves.rows.all(row => row == [1024]) != is_thick
}

// Its noise estimate has stood still, so it can hear a soft vowel that the speaker's own misses.
fn stays_shut_on_return(seed: Int, is_corrupt: Bool) -> Bool {
  var scene =
    Stage { seconds: 8.0, seed, noises: List.filled(3, -62.0) }.record([speak(1, 1.0, 7.0)])
  edit stretch = scene.tracks[2][32_000..80_000]
  if is_corrupt { corrupt(edit stretch, seed) } else { stretch.fill(0.0) }
  stays(scene.curves(), 1, 1.0, 7.0, 1024)
}

test "a bystander's microphone that comes back in a long line takes nothing from the speaker" {
  expect stays_shut_on_return(each(7, 21, 32, 39), each(true, false))
}

test "with any voice, a microphone that comes back in a line takes nothing from the speaker" (
  seed: u32,
  is_corrupt: Bool,
) {
  expect stays_shut_on_return(seed, is_corrupt)
}

test "a dropout that turns into random bits is listed as both, and has no rest in either" {
  var scene = one_line()
  scene.tracks[3][32_000..48_000].fill(0.0)
  corrupt(edit scene.tracks[3][48_000..64_000], 1)
  Mix { curves, faults, .. } = automix.mix(scene.tracks, 16_000, depth: 20.0)
  expect faults.size == 2
  expect is_passage(curves, faults[0], 3, :silent, 2.0, 3.0)
  expect is_passage(curves, faults[1], 3, :damaged, 3.0, 4.0)
  expect has_gains(curves, 2.0, 4.0, [102, 1024, 102, 0, 102, 102])
  for (from, to) in [(1.0, 1.9), (4.1, 7.0)] {
    expect has_gains(curves, from, to, [102, 1024, 102, 102, 102, 102])
  }
}

test "where every track has random bits the mix is silence, and the room comes back after them" {
  var scene = Stage { seconds: 5.0 }.record([])
  for track, edit samples in scene.tracks { corrupt(edit samples[32_000..48_000], track) }
  Mix { samples, curves, faults } =
    automix.mix(scene.tracks, 16_000, depth: each<Depth?>(none, 20.0))
  expect faults
    == List.filled_by(6, track => Fault { track, kind: :damaged, from: 32_000, to: 48_000 })
  expect has_gains(curves, 2.0, 3.0, [0, 0, 0, 0, 0, 0])
  expect samples[32_000..48_000].all(sample => sample == 0.0)
  expect scene.mix_holds(curves, 0.0, 1.5, -62.0) and scene.mix_holds(curves, 3.5, 5.0, -62.0)
}

test "a mute keeps an overridden track's random bits out, and they're still reported" {
  var scene = one_line()
  corrupt(edit scene.tracks[3][32_000..80_000], 1)
  edits = Edits {
    mutes: [Mute { track: 3, from: 24_000, to: 88_000 }],
    overrides: [Override.steady(3, 0, 128_000, 512)],
  }

  Mix { samples, curves, faults } = automix.mix(scene.tracks, 16_000, edits)
  expect stays(curves, 3, 1.5, 5.5, 0)
  expect stays(curves, 3, 0.0, 1.48, 512) and stays(curves, 3, 5.52, 8.0, 512)
  expect is_in_scale(samples)
  expect faults == [Fault { track: 3, kind: :damaged, from: 32_000, to: 80_000 }]
}
