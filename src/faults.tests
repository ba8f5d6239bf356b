import ../demo/studio { Cue, Studio }
import ../tests/unpacking { unpack }
import ./listening

const set = Studio { track_count: 2, seconds: 8.0, sample_rate: 8000 }

// Lists a scene's faults, with times to a tenth of a second.
fn report(tracks: [List<F32>]) -> List<Text> {
  listening.listen(tracks, 8000).faults.map(fault => {
    (from, to) = (F64(fault.from) / 8000.0, F64(fault.to) / 8000.0)
    "{fault.track} {fault.kind.name} {from.to_fixed(1)} {to.to_fixed(1)}"
  })
}

test "working microphones aren't reported, even in a long, loud speech" {
  tracks = set.record([
    Cue { track: 0, action: :speak, from: 0.0, to: 8.0, decibels: 8.0 },
    Cue { track: 1, action: :rustle, from: 1.0, to: 6.0 },
  ])

  expect report(tracks) == []
}

test "a dropout is reported, whether it's zeros, dither or a stuck value" {
  (level, dither) = each((0.0, 0.0), (0.0, 1.0 / 32_768.0), (0.3, 0.0), (1.0, 0.0))
  var tracks = set.record([])
  for i in 16_000..24_000 { tracks[1][i] = F32(level + dither * F64(i % 3 - 1)) }
  expect report(tracks) == ["1 silent 2.0 3.0"]
}

test "dropouts that are close together are one passage, and faults are listed by their start" {
  var tracks = set.record([])
  for start in [8000, 10_400, 12_800, 40_000] { tracks[1][start..start + 800].fill(0.0) }
  tracks[0][24_000] = F32.nan()
  expect report(tracks) == ["1 silent 1.0 1.7", "0 damaged 3.0 3.0", "1 silent 5.0 5.1"]
}

test "a clipped shout is reported" {
  var tracks = set.record([Cue { track: 0, action: :speak, from: 2.0, to: 4.0, decibels: 26.0 }])
  for edit sample in tracks[0] { sample = sample.clamp(-1.0, 1.0) }
  expect report(tracks) == ["0 clipping 2.1 4.0"]
}

test "a long hum is reported and isn't speech, and a held note isn't reported" {
  hum = set.record([Cue { track: 1, action: :hum, from: 2.0, to: 7.0 }])
  expect report(hum) == ["1 noisy 2.1 7.0"]
  readings = unpack(listening.listen(hum, 8000).books[1], 1000)
  expect readings[270..870].all(reading => reading.phase is :rustle)
  expect report(set.record([Cue { track: 1, action: :hum, from: 2.0, to: 4.5 }])) == []
}

test "a passage ends with the scene, and a last frame of one sample isn't a dropout" {
  expect listening.listen([List.filled(100, 0.0)], 8000).faults
    == [Fault { track: 0, kind: :silent, from: 0, to: 100 }]
  expect report(set.record([]).map(track => copy track[..641])) == []
}
