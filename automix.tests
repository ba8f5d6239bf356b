import random
import ./demo/studio { Cue, Studio }
import ./tests/cutting { listen_in_blocks, render_in_blocks }

const rate = 8000
const length = 12_001

// Two actors overlap, and a third one's clothes rustle.
fn quarrel(seed: Int) -> List<List<F32>> {
  Studio { track_count: 3, seconds: F64(length) / F64(rate), sample_rate: rate, seed }.record([
    Cue { track: 0, action: :speak, from: 0.1, to: 0.9 },
    Cue { track: 1, action: :speak, from: 0.7, to: 1.4 },
    Cue { track: 2, action: :rustle, from: 0.3, to: 0.6 },
  ])
}

data Passage { track: Size, from: Size, to: Size }

fn any_passage(edit rng: random.Rng) -> Passage {
  from = rng.below(length)
  Passage { track: rng.below(3), from, to: from + 1 + rng.below(length - from) }
}

test "at every sample the gains keep within the total, and the edits hold" (
  seed: u32,
  total_gain: Gain,
  solo_gain: Gain,
) {
  var rng = random.new(seed)
  (muted, held) = (any_passage(edit rng), any_passage(edit rng))
  gain = Gain(rng.below(Int(total_gain) + 1))
  edits = Edits {
    mutes: [Mute { track: muted.track, from: muted.from, to: muted.to }],
    overrides: [Override.steady(held.track, held.from, held.to, gain)],
  }

  tracks = quarrel(seed)
  Mix { samples, curves, .. } = mix(tracks, rate, edits, Settings { total_gain, solo_gain })
  for at in 0..length {
    gains = curves.gains_at(at)
    expect gains.sum(each => F64(each)) <= F64(total_gain) / 1024.0
    expect samples[at]
      == gains[0] * tracks[0][at] + gains[1] * tracks[1][at] + gains[2] * tracks[2][at]
    if muted.from <= at < muted.to { expect gains[muted.track] == 0.0 }

    // A mute beats an override, and reaches up to two frames beyond its own samples as it fades.
    is_near_mute = held.track == muted.track and muted.from - 128 < at < muted.to + 128
    if held.from <= at < held.to and not is_near_mute {
      expect gains[held.track] == F32(gain) / 1024.0
    }
  }
}

test "a track that's muted throughout might as well not be there" (seed: u32, junk: List<F32>) {
  var tracks = quarrel(seed)
  without = mix(tracks[1..], rate).samples
  for i, sample in junk { tracks[0][i * 97 % length] = sample }
  expect mix(tracks, rate, Edits { mutes: [Mute { track: 0 }] }).samples == without
}

test "a muted track that's under the silence level is reported, and doesn't change the mix" {
  var tracks = quarrel(1)
  without = mix(tracks[1..], rate).samples
  for edit sample in tracks[0][each(0, 4000)..] { sample *= 1e-4 }
  Mix { samples, faults, .. } = mix(tracks, rate, Edits { mutes: [Mute { track: 0 }] })
  expect samples == without
    and faults.map(fault => (fault.track, fault.kind)) == [(0, FaultKind.silent)]
}

test "with every track muted, the mix is silence" {
  mutes = List.filled_by(3, track => Mute { track })
  expect mix(quarrel(1), rate, Edits { mutes }).samples == List.filled(length, 0.0)
}

test "an override opens a rustling or dead microphone, and closes a speaking one" {
  var tracks = quarrel(1)
  tracks[2][6000..].fill(0.125)
  overrides = [Override.steady(0, 0, length, 0), Override.steady(2, 0, length, 2 * unity)]
  expect mix(tracks, rate, Edits { overrides }).samples == tracks[2].map(sample => 2.0 * sample)
}

test "curves that are handed back as overrides give the same mix" (seed: u32) {
  tracks = quarrel(seed)
  first = mix(tracks, rate)
  overrides = List.filled_by(3, track => Override { track, points: first.curves.points(track) })
  expect mix(tracks, rate, Edits { overrides }, Settings { solo_gain: 0 }).samples == first.samples
}

test "a lone track comes out as it went in, sample for sample" {
  track = copy quarrel(1)[0][..each(0, 1, 63, 64, 65, length)]
  expect mix([track], each(8000, 44_100, 192_000)).samples == track
}

test "any block size gives the same mix, curves and faults" {
  var tracks = quarrel(1)
  tracks[0][3000..5000].fill(0.0)
  whole = mix(tracks, rate)

  size = each(1, 63, 64, 1000, length + 1)
  scene = listen_in_blocks(tracks, rate, size)
  curves = plan(scene)
  expect render_in_blocks(curves, tracks, size) == whole.samples
    and curves.rows == whole.curves.rows
  expect scene.faults == whole.faults and scene.faults.size == 1
}

test "the noise in the mix is steady as the speakers change" {
  stage = Studio { track_count: 12, seconds: 6.0, sample_rate: rate }
  tracks = stage.record([
    Cue { track: 1, action: :speak, from: 1.0, to: 4.0 },
    Cue { track: 5, action: :speak, from: 2.0, to: 4.5 },
    Cue { track: 9, action: :speak, from: 3.0, to: 4.0 },
  ])

  // The same curves are applied to the same room, with nobody speaking.
  room = stage.record([])
  one_microphone = room[0].sum(x => F64(x * x)) / F64(room[0].size)
  for part in render(mix(tracks, rate).curves, room, 0).chunks(rate / 2) {
    power = part.sum(x => F64(x * x)) / F64(part.size)
    expect (10.0 * (power / one_microphone).log10()).abs() < 1.0
  }
}

test "any samples at all give a finite mix" (samples: List<F32>, sample_rate: SampleRate) {
  track =
    samples.flat_map(sample => List.filled_by(50, i => if i % 2 == 0 { sample } else { -sample }))
  expect mix([track, track.reversed()], sample_rate).samples.all(sample => sample.is_finite())
}

test "a scene with no tracks is empty, and uneven tracks are refused" {
  expect mix([], rate).samples == []
  expect mix([[0.0], []], rate) fails BlockError.uneven_track(1)
}

test "a line over a hum is heard, and doesn't split the hum's passage" {
  tracks = Studio { track_count: 2, seconds: 11.0, sample_rate: rate }.record([
    Cue { track: 1, action: :hum, from: 0.5, to: 11.0, decibels: -6.0 },
    Cue { track: 1, action: :speak, from: 5.0, to: 7.0, decibels: 6.0 },
  ])

  Mix { curves, faults, .. } = mix(tracks, rate)
  expect faults.map(fault => (fault.track, fault.kind, fault.from / rate, fault.to / rate))
    == [(1, FaultKind.noisy, 0, 11)]

  // Soft syllables sink under the hum, so the neighbor's microphone may open too, and take a share.
  for at in 5 * rate..7 * rate by 64 { expect curves.gains_at(at)[1] >= 0.7 }
  expect curves.gains_at(9 * rate) == [1.0, 0.0]
}

test "a refusal says what's wrong" {
  expect "{BlockError.wrong_track_count(3)}" == "the block should have 3 tracks"
  expect "{EditError.over_total(64)}" == "the overrides add up to more than the total at sample 64"
}

test "edits that run to the last possible sample are accepted" {
  last: Size = 1 << 56
  fade = [Point { at: 0, gain: 8 * unity }, Point { at: last, gain: 0 }]
  edits = Edits {
    mutes: [Mute { track: 0, to: last }],
    overrides: [Override { track: 1, points: fade }, Override.steady(2, length, last, 0)],
  }

  curves = mix(quarrel(1), rate, edits, Settings { total_gain: 8 * unity }).curves
  expect curves.rows[0] == [0, 8192, 0] and curves.rows[curves.rows.size - 1][..2] == [0, 8191]
}

test "overrides may use the whole total, and a mute frees what its override would take" {
  tracks = quarrel(1)
  halves = [Override.steady(0, 0, length, unity), Override.steady(1, 0, length, unity)]
  expect mix(tracks, rate, Edits { overrides: halves }).curves.rows
    .all(row => row == [1024, 1024, 0])

  overrides = halves[..] + [Override.steady(2, 640, length, 2 * unity)]
  expect mix(tracks, rate, Edits { overrides }) fails EditError.over_total(640)
  expect mix(tracks, rate, Edits { overrides, mutes: [Mute { track: 2 }] }) succeeds
}

test "overrides that hand the whole total from one track to another need a frame between them" {
  first = Override.steady(0, 0, 640, 2 * unity)
  expect mix(quarrel(1), rate, Edits {
    overrides: [first, Override.steady(1, 703, length, 2 * unity)],
  }) fails EditError.over_total(640)

  overrides = [first, Override.steady(1, 704, length, 2 * unity)]
  curves = mix(quarrel(1), rate, Edits { overrides }).curves
  expect curves.gains_at(672) == [1.0, 1.0, 0.0] and curves.gains_at(704) == [0.0, 2.0, 0.0]
}

test "a microphone that has failed throughout is reported, and leaves the mix as it was" {
  (sample, kind) =
    each<(F32, FaultKind)>((0.0, :silent), (0.5, :silent), (F32.nan(), :damaged), (1e30, :damaged))
  var tracks = quarrel(1)
  without = mix(tracks, rate).samples
  track = each(0..4)
  tracks.insert(track, List.filled(length, sample))
  Mix { samples, faults, .. } = mix(tracks, rate)
  expect samples == without and faults == [Fault { track, kind, from: 0, to: length }]
}
