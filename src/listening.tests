import random
import ../demo/studio { Cue, Studio }
import ../tests/cutting { block_of }
import ../tests/generated
import ../tests/plain_listening
import ../tests/unpacking { Unpacked, unpack }
import ./readings { Phase }

// The part of the time between two moments that a track spends in a phase.
fn Scene.time_in(self, phase: Phase, track: Size, from: F64, to: F64) -> F64 {
  frames_a_second = F64(@timeline.sample_rate) / F64(@timeline.frame_size())
  first = (from * frames_a_second).to_int_clamped()
  frames = unpack(@books[track], (to * frames_a_second).to_int_clamped()).split_off(first)
  F64(frames.count(reading => reading.phase == phase)) / F64(frames.size)
}

test "speech and rustle are told apart at every common sample rate" {
  sample_rate = each(8000, 22_050, 44_100, 48_000, 96_000, 192_000)
  tracks = Studio { track_count: 1, seconds: 3.0, sample_rate }.record([
    Cue { track: 0, action: :rustle, from: 0.5, to: 1.0 },
    Cue { track: 0, action: :knock, from: 1.2, to: 1.5 },
    Cue { track: 0, action: :speak, from: 1.9, to: 2.9 },
  ])

  scene = listen(tracks, sample_rate)
  expect scene.time_in(:speech, 0, 0.0, 1.9) == 0.0
  expect scene.time_in(:rustle, 0, 0.52, 1.0) == 1.0
  expect scene.time_in(:speech, 0, 2.05, 2.9) + scene.time_in(:trailing, 0, 2.05, 2.9) > 0.99
}

// This is more tracks than one group has lanes, and it ends partway through a frame.
fn crowd() -> List<List<F32>> {
  Studio { track_count: 19, seconds: 0.301, sample_rate: 8000 }.record([
    Cue { track: 2, action: :speak, from: 0.0, to: 0.3 },
    Cue { track: 17, action: :rustle, from: 0.1, to: 0.2 },
  ])
}

test "a track reads the same in any lane as it does alone" {
  tracks = crowd()
  scene = listen(tracks, 8000)
  for i, track in tracks {
    expect scene.books[i].size == scene.timeline.frame_count().ceil_div(64)
    expect scene.books[i] == listen([track], 8000).books[0]
  }
}

test "the sizes of the blocks make no difference" (sizes: List<u8>) {
  tracks = crowd()
  var listener = Listener(tracks.size, 8000), start = 0
  for size in sizes {
    end = min(start + size, tracks[0].size)
    listener.push(block_of(tracks, start, end))
    start = end
  }

  listener.push(block_of(tracks, start, tracks[0].size))
  expect listener.finish() == listen(tracks, 8000)
}

test "a block of the wrong shape is refused" {
  var listener = Listener(2, 48_000)
  expect listener.push([[0.0]]) fails :wrong_track_count(2)
  expect listener.push([[0.0], []]) fails :uneven_track(1)
  expect listener.finish().timeline.length == 0
}

test "every reading and fault is the plain version's" (seed: u32) {
  var rng = random.new(seed)
  sample_rate = generated.one_of(edit rng, generated.sample_rates)
  timeline = Timeline { sample_rate, length: rng.below(150_000) }
  tracks = List.filled_by(2, _ => generated.any_track(edit rng, timeline))
  silence = generated.any_silence(edit rng)
  scene = listen(tracks, sample_rate, silence)
  plain = plain_listening.listen(tracks, timeline, silence)
  expect scene.faults == plain.faults
  for track, readings in plain.readings {
    expect unpack(scene.books[track], timeline.frame_count())
      == readings.map(each => Unpacked { phase: each.phase, level: each.level, noise: each.noise })
    for spell, level in scene.backgrounds[track].levels {
      expect level is none or level == readings[8 * spell + 7].spell_level
    }
  }
}

test "a page can hold the noise estimate's fastest fall" {
  timeline = Timeline { sample_rate: 40_000, length: 150 * 512 }
  track = List.filled_by(timeline.length, i => F32(i % 2) * 1e-4)
  silence = Silence.under(-100.0)
  noises = unpack(listen([track], 40_000, silence).books[0], 150).map(reading => reading.noise)
  expect noises
    == plain_listening.listen([track], timeline, silence).readings[0].map(each => Int(each.noise))
  expect any i in 1..150 { noises[i] == noises[i - 1] - 2 }
}
