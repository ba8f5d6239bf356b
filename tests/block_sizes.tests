// A crowded, edited scene comes out the same to the last bit, however it's cut into blocks.

import automix {
  Balance, Edits, Listener, Mix, Mute, Override, Point, Silence, Timeline, Trim, unity,
}
import random { Rng }
import ../demo/studio { Cue, Studio }
import ./cutting { bits_of, block_of, listen_in_blocks, render_in_blocks }
import ./generated { any_balance, any_edits, any_silence, any_track, one_of, sample_rates }
import ./takes { Take, roomy }

// These are on both sides of a vector, of the shortest block that's heard on several cores, and of
// the longest that's rendered on one.
const block_sizes = [0, 1, 15, 16, 17, 511, 512, 513, 4800, 8192, 8193]

// Returns where each block starts and ends. Some end at or beside the end of a frame.
fn any_cuts(edit rng: Rng, timeline: Timeline) -> List<(Size, Size)> {
  var cuts = List<(Size, Size)>(), start = 0
  while start < timeline.length {
    rest_of_frame = timeline.frame_size() - start % timeline.frame_size()
    size = if rng.below(3) == 0 {
      rest_of_frame + rng.below(3) - 1
    } else {
      one_of(edit rng, block_sizes)
    }

    end = min(start + size, timeline.length)
    cuts.push((start, end))
    start = end
  }

  cuts
}

// Listens in one set of blocks, and renders in another and out of order.
fn mix_in_blocks(
  edit rng: Rng,
  tracks: [List<F32>],
  timeline: Timeline,
  edits: Edits,
  silence: Silence = :under(-85.0),
  balance: Balance = Balance {},
) -> Mix {
  var listener = Listener(tracks.size, timeline.sample_rate, silence)
  for (start, end) in any_cuts(edit rng, timeline) { listener.push(block_of(tracks, start, end)) }

  scene = listener.finish()
  curves = automix.plan(scene, edits, roomy, balance)
  var samples = List.filled(timeline.length, F32.nan()), cuts = any_cuts(edit rng, timeline)
  rng.shuffle(edit cuts)
  for (start, end) in cuts {
    block = block_of(tracks, start, end)
    samples[start..end].copy_from(automix.render(curves, block, start))
  }

  Mix { samples, curves, faults: scene.faults }
}

test "a recorded scene of three groups, with faults and edits, is the same in any blocks" {
  rate = each(22_050, 48_000)
  var tracks = Studio { track_count: 35, seconds: 1.501, sample_rate: rate }.record([
    Cue { track: 2, action: :speak, from: 0.0, to: 0.7 },
    Cue { track: 17, action: :speak, from: 0.4, to: 1.2 },
    Cue { track: 34, action: :speak, from: 1.0, to: 1.5, decibels: 26.0 },
    Cue { track: 12, action: :rustle, from: 0.2, to: 0.5 },
  ])

  tracks[2][rate / 3] = F32.nan()
  tracks[20][rate / 2..rate].fill(0.0)
  for edit sample in tracks[34] { sample = sample.clamp(-1.0, 1.0) }
  fade = [Point { at: 777, gain: 0 }, Point { at: rate + 1, gain: unity }]
  edits = Edits {
    mutes: [Mute { track: 17, from: rate * 3 / 5, to: rate * 3 / 4 }, Mute { track: 30 }],
    overrides: [Override { track: 25, points: fade }, Override.steady(2, 0, rate / 5, 300)],
  }

  // Every group is heard in the mix, and has a fault.
  whole = automix.mix(tracks, rate, edits, roomy)
  expect [2, 17, 25, 34].all(track => whole.curves.rows.any(row => row[track] > unity / 2))
  expect whole.faults.map(fault => "{fault.track} {fault.kind.name}")
    == ["2 damaged", "20 silent", "34 clipping"]

  var rng = random.new(rate)
  for _ in 0..4 {
    cut = mix_in_blocks(edit rng, tracks, whole.curves.timeline, edits)
    expect cut.faults == whole.faults and cut.curves.rows == whole.curves.rows
    expect bits_of(cut.samples) == bits_of(whole.samples)
  }
}

test "generated tracks and edits are the same in any blocks" (seed: u32) {
  var rng = random.new(seed)
  track_count = one_of(edit rng, [17, 32, 33, 40, 70])
  timeline = Timeline {
    sample_rate: one_of(edit rng, sample_rates),
    length: rng.below(400_000 / track_count),
  }

  tracks = List.filled_by(track_count, _ => any_track(edit rng, timeline))
  edits = any_edits(edit rng, timeline, track_count)
  silence = any_silence(edit rng)
  balance = any_balance(edit rng, track_count)

  whole = automix.mix(tracks, timeline.sample_rate, edits, roomy, silence, balance)
  cut = mix_in_blocks(edit rng, tracks, timeline, edits, silence, balance)
  expect cut.faults == whole.faults and cut.curves.rows == whole.curves.rows
  expect bits_of(cut.samples) == bits_of(whole.samples)
}

test "unmatched microphones give the same suggestions, faults and mix in any blocks" {
  (scene, edits, trims): (Take, Edits, List<Trim>) = match each(0..3) {
    0 => (takes.hot_track(), Edits {}, [Trim { track: 4, decibels: -12.0 }])
    1 => {
      (troubled, mutes) = takes.three_troubles(1)
      (troubled, mutes, [])
    }
    else => (takes.five_actors(), Edits {}, [Trim { track: 1, decibels: -6.0 }])
  }

  size = each(1, 127, 4800)
  heard = listen_in_blocks(scene.tracks, 16_000, size)
  curves = automix.plan(heard, edits, balance: Balance { trims })
  whole = automix.mix(scene.tracks, 16_000, edits, balance: Balance { trims })
  expect heard.suggested_trims == automix.listen(scene.tracks, 16_000).suggested_trims
  expect heard.suggested_trims.size > 0 and heard.faults == whole.faults
  expect bits_of(render_in_blocks(curves, scene.tracks, size)) == bits_of(whole.samples)
}
