// With a depth, a closed microphone is turned down and not off.

import automix { Balance, Curves, Depth, Edits, Evening, Gain, Mute, Override, Settings, Trim }
import random
import ../demo/studio { Cue }
import ./checks { checksum, has_gains, level_of, rows_in }
import ./cutting { bits_of, listen_in_blocks, render_in_blocks }
import ./takes { Stage, Take, amplitude, hot_track, roomy, rustle, speak }

fn two_lines(track_count: Size = 6) -> Take {
  lines = [speak(1, 1.0, 4.0), speak(4, 6.0, 9.0)].filter(line => line.track < track_count)
  Stage { seconds: 10.0, noises: List.filled(track_count, -62.0) }.record(lines)
}

fn quiet_speaker() -> Take {
  Stage { seconds: 10.0, noises: [-65.0, -62.0, -62.0, -62.0, -60.0, -64.0] }.record([
    speak(0, 1.0, 4.0),
  ])
}

const cooled = Balance { trims: [Trim { track: 4, decibels: -12.0 }] }

test "closed microphones rest through lines and pauses, and no fade dips under the rest" {
  curves = two_lines().curves(depth: 20.0)
  expect has_gains(curves, 1.0, 5.5, [102, 1024, 102, 102, 102, 102])
  expect has_gains(curves, 6.0, 9.0, [102, 102, 102, 102, 1024, 102])
  expect curves.rows.all(row => row.all(gain => gain >= 102))
  expect curves.points(4).first()?.gain == 102 and curves.gains_at(32_000)[4] == 102.0 / 1024.0
}

test "a breathy hiss and a rustle leave their microphones at rest, and are heard that far down" {
  stage = Stage { seconds: 10.0 }
  var scene = stage.record([speak(1, 1.0, 9.0), rustle(5, 6.0, 7.0)]), rng = random.new(1)
  hiss = List.filled_by(16_000, _ => rng.normal())
  studio.add(edit scene.tracks[3], hiss, 64_000, amplitude(-36.0))
  curves = scene.curves(depth: 20.0)
  expect has_gains(curves, 1.0, 9.0, [102, 1024, 102, 102, 102, 102])
  expect has_gains(scene.curves(), 1.0, 9.0, [0, 1024, 0, 0, 0, 0])

  (track, from) = each((3, 64_000), (5, 96_000))
  var alone = List.filled(6, List.filled(16_000, F32(0)))
  alone[track] = copy scene.tracks[track][from..from + 16_000]
  expect (level_of(automix.render(curves, alone, from)) - level_of(alone[track]) + 20.0).abs() < 0.1
}

test "two speakers keep their gains, and the others rest under a lone speaker's" {
  scene = Stage { seconds: 10.0 }.record([speak(0, 2.0, 7.0), speak(5, 2.0, 7.0)])
  expect has_gains(scene.curves(depth: 30.0), 2.2, 6.8, [724, 32, 32, 32, 32, 724])
}

test "a rest takes in the trim" {
  curves = hot_track().curves(cooled, depth: 20.0)
  expect has_gains(curves, 1.0, 4.0, [102, 1024, 102, 102, 26, 102])
  expect has_gains(curves, 6.0, 9.0, [102, 102, 102, 102, 257, 102])
}

test "where the total holds a trimmed actor back, the rest is under what they'd really get" {
  var scene = two_lines()
  scene.scale(2, -12.0)
  curves = scene.curves(Balance { trims: [Trim { track: 2, decibels: 12.0 }] }, depth: 20.0)
  expect has_gains(curves, 1.0, 4.0, [102, 1024, 205, 102, 102, 102])
}

test "one microphone fills in while the others rest" {
  for row in rows_in(quiet_speaker().curves(depth: 40.0), 1.0, 4.0) {
    expect row[0] == 1024 and row.count(gain => gain == 10) == 4
    expect row.count(gain => 550 <= gain <= 800) == 1
  }
}

test "a depth can be from 12 to 48 dB, and is under whatever a lone speaker gets" {
  expect has_gains(two_lines().curves(depth: 48.0), 1.0, 4.0, [4, 1024, 4, 4, 4, 4])
  halved = two_lines().curves(settings: Settings { solo_gain: 512 }, depth: 30.0)
  expect has_gains(halved, 1.0, 4.0, [16, 512, 16, 16, 16, 16])
  expect has_gains(two_lines(3).curves(depth: 12.0), 1.0, 4.0, [257, 1024, 257])
  expect Depth.of(each(11.5, 48.5, -20.0, F64.nan())) is none
}

test "a mute or an override beats a rest, for just as long as it lasts" {
  edits = Edits {
    mutes: [Mute { track: 0, from: 32_000, to: 48_000 }],
    overrides: [Override.steady(2, 32_000, 48_000, 0), Override.steady(3, 32_000, 48_000, 20)],
  }

  curves = two_lines().curves(edits: edits, depth: 20.0)
  expect has_gains(curves, 2.0, 3.0, [0, 1024, 0, 20, 102, 102])
  for (from, to) in [(1.0, 1.99), (3.01, 4.0)] {
    expect has_gains(curves, from, to, [102, 1024, 102, 102, 102, 102])
  }
}

test "a hum is kept right out, but its microphone rests before and after it" {
  hum = Cue { track: 3, action: :hum, from: 2.0, to: 7.0, decibels: each(0.0, 12.0) }
  curves = Stage { seconds: 10.0 }.record([speak(1, 1.0, 9.0), hum]).curves(depth: 20.0)
  expect has_gains(curves, 2.0, 7.0, [102, 1024, 102, 0, 102, 102])
  for (from, to) in [(1.0, 1.7), (7.4, 9.0)] {
    expect has_gains(curves, from, to, [102, 1024, 102, 102, 102, 102])
  }
}

test "a microphone that keeps dropping out is off for its whole passage" {
  var scene = two_lines()
  for from in [32_000, 38_000, 44_000] { scene.tracks[2][from..from + 4000].fill(0.0) }
  curves = scene.curves(depth: 20.0)
  expect has_gains(curves, 2.0, 3.0, [102, 1024, 0, 102, 102, 102])
  expect has_gains(curves, 3.05, 4.0, [102, 1024, 102, 102, 102, 102])
}

test "a microphone that clips or has damaged samples still rests" {
  var scene = two_lines()
  scene.tracks[2][32_000] = F32.nan()
  scene.tracks[3][40_000..40_008].fill(1.0)
  mix = automix.mix(scene.tracks, 16_000, depth: 20.0)
  expect mix.faults.map(fault => fault.kind) == [:damaged, :clipping]
  expect mix.curves.rows.all(row => row.all(gain => gain >= 102))
  expect mix.samples.all(sample => sample.is_finite())
}

test "a large cast rests on what the speakers leave of the total" {
  (count, gain, rest) = each<(Int, Gain, Gain)>((1, 1024, 26), (2, 724, 15), (4, 512, 0))
  stage = Stage { seconds: 3.0, noises: List.filled(40, -62.0), sample_rate: 8000 }
  scene = stage.record(List.filled_by(count, track => speak(track, 1.0, 2.0)))
  gains = List.filled(count, gain) + List.filled(40 - count, rest)
  expect has_gains(scene.curves(Balance { evening: :off }, depth: 20.0), 1.2, 1.9, gains)
}

test "many microphones rest lower than the depth, if their noise would be too much" {
  (count, evening) = (each(6, 24), each(Evening.all))
  scene = two_lines(count)
  curves = scene.curves(Balance { evening }, settings: roomy, depth: 12.0)
  expect scene.holds_noise(curves, 0.0, 10.0, -62.0)
  for row in rows_in(curves, 1.0, 4.0) {
    expect row[1] == 1024 and row.count(gain => gain == row[0]) == count - 1
    expect if count == 6 { row[0] == 257 } else { 110 <= row[0] <= 140 }
  }
}

test "a noisy microphone rests lower than the depth, and the others are left as they are" {
  scene = Stage { seconds: 6.0, noises: [-70.0, -70.0, -50.0, -70.0] }.record([speak(1, 1.0, 4.0)])
  curves = scene.curves(depth: 20.0)
  expect scene.holds_noise(curves, 0.0, 6.0, -70.0)
  for row in rows_in(curves, 1.0, 4.0) {
    expect row == [102, 1024, row[2], 102] and 55 <= row[2] <= 65
  }

  // With evening off, there's no level for such a set to keep to.
  off = scene.curves(Balance { evening: :off }, depth: 20.0)
  expect has_gains(off, 1.0, 4.0, [102, 1024, 102, 102])
}

test "in a noisier microphone's line, the others rest in full" {
  scene = Stage { seconds: 6.0, noises: [-62.0, each(-60.5, -52.0), -62.0, -62.0] }.record([
    speak(1, 1.0, 4.0),
  ])
  expect has_gains(scene.curves(depth: 12.0), 1.0, 4.0, [257, 1024, 257, 257])
}

test "rests count an override's noise, but a fully open one doesn't shut them" {
  scene = two_lines(12)
  half = Edits { overrides: [Override.steady(0, 0, 160_000, 724)] }
  balance = each(Balance {}, Balance { trims: [Trim { track: 2, decibels: 0.1 }] })
  expect scene.holds_noise(scene.curves(balance, half, roomy, 12.0), 0.0, 10.0, -62.0)

  open = Edits { overrides: [Override.steady(0, 0, 160_000, 1024)] }
  curves = two_lines().curves(balance, open, roomy, 20.0)
  expect rows_in(curves, 1.0, 4.0).all(row => row[..2] == [1024, 724] and row[3..] == [102; 3])
}

test "fill gives up some of the total, so that the others can rest in full" {
  scene = quiet_speaker()
  curves = scene.curves(depth: 20.0)
  for row in rows_in(curves, 1.0, 4.0) {
    expect row[0] == 1024 and row.count(gain => gain == 102) == 4
  }

  expect curves.rows.all(row => row.all(gain => gain >= 102))
  expect scene.holds_noise(curves, 0.0, 10.0, -62.0)
}

test "the rests can't take so much of the total from fill that the noise dips" {
  noises = [-68.0, -56.0] + List.filled(22, -62.0)
  scene = Stage { seconds: 6.0, noises }.record([speak(0, 1.0, 4.0)])
  curves = scene.curves(depth: each(12.0, 20.0, 30.0))
  expect rows_in(curves, 1.0, 4.0).all(row => row[0] == 1024 and row.all(gain => gain >= 10))
  expect scene.holds_noise(curves, 0.0, 6.0, -62.0)
}

test "fill makes room for a noisy microphone's rest" {
  scene = Stage { seconds: 6.0, noises: [-68.0, -62.0, -52.0, -62.0] }.record([speak(0, 1.0, 4.0)])
  curves = scene.curves(settings: roomy, depth: 12.0)
  for (from, to) in [(1.0, 4.0), (5.0, 6.0)] {
    expect rows_in(curves, from, to).all(row => row[2] == 257 and row.all(gain => gain >= 257))
  }

  expect scene.holds_noise(curves, 0.0, 6.0, -62.0)
}

test "no rest dips as fill moves from one microphone to another" {
  (scene, edits) = takes.three_troubles(each(0..3))
  curves = scene.curves(edits: edits, depth: 30.0)
  expect curves.rows.all(row => [0, 1, 2, 5].all(track => row[track] >= 32))
}

test "a fade runs straight from the rest and back, even where the total holds the rests down" {
  curves = two_lines(each(6, 11, 24)).curves(depth: each(12.0, 20.0))
  (rising, falling) =
    (rows_in(curves, 5.0, 6.0).map(row => row[4]), rows_in(curves, 5.0, 6.0).map(row => row[1]))
  expect rising.is_sorted() and falling.reversed().is_sorted()
  expect rising[0] > 0 and rising.last() == 1024 and falling.reversed()[0] == rising[0]
}

// The checksums should only change along with the mixer's rules.
test "a mix with no depth has its checksum, and a depth changes no fault and suits any blocks" {
  (scene, balance, depth, plain_sum): (Take, Balance, Depth, u64) = match each(0..3) {
    0 => (two_lines(), Balance {}, 20.0, 11_046_241_376_094_695_906)
    1 => (hot_track(), cooled, 20.0, 10_880_247_860_336_145_105)
    else => (quiet_speaker(), Balance {}, 40.0, 11_878_439_927_328_608_491)
  }

  plain = automix.mix(scene.tracks, 16_000, balance: balance)
  whole = automix.mix(scene.tracks, 16_000, balance: balance, depth: depth)
  expect checksum(plain.samples) == plain_sum and whole.faults == plain.faults

  size = each(1, 127, 4800)
  heard = listen_in_blocks(scene.tracks, 16_000, size)
  curves = automix.plan(heard, balance: balance, depth: depth)
  expect heard.suggested_trims == automix.listen(scene.tracks, 16_000).suggested_trims
  expect bits_of(render_in_blocks(curves, scene.tracks, size)) == bits_of(whole.samples)
}
