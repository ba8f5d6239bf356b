// What has to hold with any trims, evening and depth, on made-up scenes.

import automix { Balance, Curves, Edits, Evening, Gain, Mute, Override, Settings, Trim, unity }
import random { Rng }
import ../demo/studio { Cue }
import ./checks { rows_in }
import ./cutting { bits_of }
import ./generated { any_balance, any_depth, any_edits, between, one_of }
import ./takes { Stage, Take, amplitude, rustle, speak }

// Two to five microphones, whose noises are up to `spread` dB apart.
fn any_stage(edit rng: Rng, spread: F64) -> Stage {
  quietest = between(edit rng, -72.0, -52.0 - spread)
  Stage {
    seconds: 6.0,
    noises: List.filled_by(2 + rng.below(4), _ => {
      part = rng.float()
      quietest + spread * one_of(edit rng, [0.0, 1.0, part])
    }),
    sample_rate: one_of(edit rng, [8000, 8000, 11_999]),
    seed: rng.below(1_000_000),
    is_white: rng.below(2) == 0,
    has_echo: rng.below(2) == 0,
  }
}

// Two lines with a pause between them.
fn any_lines(edit rng: Rng, track_count: Size) -> List<Cue> {
  List.filled_by(2, i => {
    from = 1.0 + 2.5 * F64(i)
    speak(rng.below(track_count), from, from + between(edit rng, 0.5, 1.5))
  })
}

// Adds a line that may overlap the others, a rustle and a dropout, on any tracks.
fn any_troubled_take(edit rng: Rng, stage: Stage, lines: [Cue]) -> Take {
  count = stage.noises.size
  (at, from) = (between(edit rng, 1.0, 5.0), between(edit rng, 0.0, 5.0))
  var scene = stage.record(
    lines + [speak(rng.below(count), at, at + 0.5), rustle(rng.below(count), from, from + 1.0)]
  )
  start = scene.set.sample_at(between(edit rng, 0.0, 5.0))
  scene.tracks[rng.below(count)][start..start + rng.below(stage.sample_rate)].fill(0.0)
  scene
}

fn any_settings(edit rng: Rng) -> Settings {
  Settings {
    total_gain: Gain(one_of(edit rng, [1200, 2048, 2048, 8192])),
    solo_gain: Gain(one_of(edit rng, [500, 1024, 1024, 2048])),
  }
}

// These have one override at most, so they're within any of those totals.
fn some_edits(edit rng: Rng, scene: Take) -> Edits {
  timeline = automix.Timeline { sample_rate: scene.set.sample_rate, length: scene.tracks[0].size }
  edits = any_edits(edit rng, timeline, scene.tracks.size)
  Edits { ..edits, overrides: copy edits.overrides.first_items(1) }
}

// This allows nothing for an echo that opens a much quieter microphone, which is a rare exception
// to rule 6 in NOTES.md. A long search finds one with seed 868928, where the noise is 2.3 dB low.
test "the noise holds at the room level, except around a noisier microphone's line" (seed: u32) {
  var rng = random.new(seed)
  stage = any_stage(edit rng, between(edit rng, 0.0, 20.0))
  (count, evening) = (stage.noises.size, one_of(edit rng, [Evening.to_median, :to_noisiest]))
  lines = any_lines(edit rng, count)
  var scene = stage.record(lines)
  trims = List.filled_by(count * rng.below(2), track => Trim {
    track,
    decibels: between(edit rng, -9.0, 6.0),
  })

  for trim in trims { scene.scale(trim.track, -trim.decibels) }

  curves = scene.curves(Balance { trims, evening }, settings: Settings { total_gain: 4 * unity })
  room = stage.noises.sorted()[if evening is :to_median { (count - 1) / 2 } else { count - 1 }]
  for i, level in scene.noise(curves, 0.0, 5.5) {
    from = 0.5 * F64(i)
    may_rise =
      lines.any(line => stage.noises[line.track] > room and line.from - 1.0 < from < line.to + 1.0)
    expect level >= room - 2.0 and (level <= room + 2.0 or may_rise)
  }
}

fn takes_no_gain(seed: u32) -> Bool {
  var rng = random.new(seed)
  stage = any_stage(edit rng, 20.0)
  lines = any_lines(edit rng, stage.noises.size)
  scene = stage.record(lines + [Cue { ..lines[0], track: rng.below(stage.noises.size) }])
  (edits, settings) = (some_edits(edit rng, scene), any_settings(edit rng))

  // A larger trim would be a wrong one, that hides an actor behind a neighbor's bleed.
  trims = [Trim { track: 0, decibels: between(edit rng, -2.0, 2.0) }]
  evening = one_of(edit rng, [Evening.to_median, :to_noisiest])
  evened = scene.curves(Balance { trims, evening }, edits, settings)
  plain = scene.curves(Balance { trims, evening: :off }, edits, settings)
  for line in lines {
    // A mute can keep the start of a line from being recognized, with evening or without. Until it
    // is, that's a pause, which another microphone may carry.
    var from = line.from
    for mute in edits.mutes.sorted_by(mute => mute.from) {
      end = F64(mute.to else scene.tracks[0].size) / F64(stage.sample_rate)
      if mute.from < scene.set.sample_at(from + 0.2) and end > line.from {
        from = max(from, (if mute.track == line.track { end } else { line.from }) + 0.2)
      }
    }

    if from >= line.to { continue }
    for i, row in rows_in(plain, from, line.to) {
      if rows_in(evened, from, line.to)[i][line.track] < row[line.track] { return false }
    }
  }

  true
}

test "evening takes no gain from an actor during their line" (seed: u32) {
  expect takes_no_gain(seed)
}

test "evening takes no gain from an actor whose mute ends just before their line does" {
  expect takes_no_gain(each<u32>(32_439, 68_013))
}

test "with no trims, evening changes nothing for noises within 1 dB of one another" (seed: u32) {
  var rng = random.new(seed)
  stage = any_stage(edit rng, 1.0)
  scene = any_troubled_take(edit rng, stage, any_lines(edit rng, stage.noises.size))
  (edits, settings) = (some_edits(edit rng, scene), any_settings(edit rng))
  evening = one_of(edit rng, [Evening.to_median, :to_noisiest])
  heard = automix.listen(scene.tracks, stage.sample_rate)
  for depth in [none, some(any_depth(edit rng))] {
    expect automix.plan(heard, edits, settings, Balance { evening }, depth).rows
      == automix.plan(heard, edits, settings, Balance { evening: :off }, depth).rows
  }
}

test "no microphone gets more than its actor would alone, and overrides keep their gains" (
  seed: u32,
) {
  var rng = random.new(seed)
  stage = any_stage(edit rng, 20.0)
  scene = any_troubled_take(edit rng, stage, any_lines(edit rng, stage.noises.size))
  (balance, settings) = (any_balance(edit rng, stage.noises.size), any_settings(edit rng))
  held = Override.steady(0, 0, scene.set.sample_at(3.0), Gain(rng.below(1200)))
  curves = scene.curves(balance, Edits { overrides: [held] }, settings)
  expect rows_in(curves, 0.0, 3.0).all(row => row[0] == held.points[0].gain)
  for track in 0..stage.noises.size {
    trim = balance.trims.last_where(each => each.track == track)?.decibels else 0.0
    alone = F64(settings.solo_gain) * amplitude(trim)
    expect rows_in(curves, if track == 0 { 3.1 } else { 0.0 }, 5.9)
      .all(row => F64(row[track]) <= alone + 1.0)
  }
}

test "a track that's muted throughout has no effect, whatever its sound and its trim" (seed: u32) {
  var rng = random.new(seed)
  stage = any_stage(edit rng, one_of(edit rng, [0.0, 20.0]))
  var scene = any_troubled_take(edit rng, stage, any_lines(edit rng, stage.noises.size))
  last = stage.noises.size - 1
  scene.scale(last, between(edit rng, -15.0, 15.0))
  balance = any_balance(edit rng, last)
  trims = balance.trims + [Trim { track: last, decibels: between(edit rng, -18.0, 18.0) }]

  // Two mutes can cover the scene between them.
  middle = 1 + rng.below(scene.tracks[0].size)
  edits = Edits { mutes: [Mute { track: last, to: middle }, Mute { track: last, from: middle }] }
  (all, others) = (scene.tracks, scene.tracks[..last])
  (heard, fewer) =
    (automix.listen(all, stage.sample_rate), automix.listen(others, stage.sample_rate))
  for depth in [none, some(any_depth(edit rng))] {
    with_it = automix.plan(heard, edits, balance: Balance { ..balance, trims }, depth: depth)
    without = automix.plan(fewer, balance: balance, depth: depth)
    expect bits_of(automix.render(with_it, all, 0)) == bits_of(automix.render(without, others, 0))
  }
}

// Returns the power of the noise that gets through at each point, in parts of the room level's.
fn noise_through(rows: [List<Gain>], noises: [F64], room: F64) -> List<F64> {
  factors = noises.map(noise => amplitude(noise - room) / F64(unity))
  rows.map(row => List.filled_by(row.size, i => (F64(row[i]) * factors[i]).powi(2)).sum())
}

fn holds_noise_at_a_depth(seed: u32) -> Bool {
  var rng = random.new(seed)
  spread = one_of(edit rng, [0.0, 1.0, 6.0, 20.0])
  var stage = any_stage(edit rng, spread)
  stage.noises = stage.noises.flat_map(noise => List.filled(1 + rng.below(3), noise))
  (count, evening) = (stage.noises.size, one_of(edit rng, [Evening.to_median, :to_noisiest]))
  lines = any_lines(edit rng, count)
  heard = automix.listen(stage.record(lines).tracks, stage.sample_rate)
  settings = Settings { total_gain: Gain(one_of(edit rng, [1200, 2048, 8192])) }
  plain = automix.plan(heard, Edits {}, settings, Balance { evening })
  rested = automix.plan(heard, Edits {}, settings, Balance { evening }, any_depth(edit rng))
  room = stage.noises.sorted()[if evening is :to_median { (count - 1) / 2 } else { count - 1 }]
  (least, most) = (amplitude(-2.0).powi(2), amplitude(2.0).powi(2))
  for i in 0..11 {
    from = 0.5 * F64(i)
    rows = rows_in(rested, from, from + 0.5)
    before = noise_through(rows_in(plain, from, from + 0.5), stage.noises, room)
    after = noise_through(rows, stage.noises, room)
    mean = after.sum() / F64(after.size)
    may_rise =
      lines.any(line => stage.noises[line.track] > room and line.from - 1.0 < from < line.to + 1.0)
    may_dip = before.any(power => power < least)  // Too little is left to fill it.
    if (mean > most and not may_rise) or (mean < least and not may_dip) { return false }

    // Even then, only a fade can make it worse.
    for k in 1..rows.size - 1 {
      if rows[k - 1] == rows[k] == rows[k + 1] and after[k] < min(before[k], least) { return false }
    }
  }

  true
}

test "at any depth, the noise holds wherever it does with none" (seed: u32) {
  expect holds_noise_at_a_depth(seed)
}

test "the noise holds where fill has given way to the rests, beside a line that it can't fill" {
  expect holds_noise_at_a_depth(each<u32>(964_857_185, 3862, 3988))
}

test "a depth takes no gain from an actor during their line, and fades them in no later" (
  seed: u32,
) {
  var rng = random.new(seed)
  stage = any_stage(edit rng, one_of(edit rng, [0.0, 20.0]))
  lines = any_lines(edit rng, stage.noises.size)
  scene = stage.record(lines + [Cue { ..lines[0], track: rng.below(stage.noises.size) }])
  heard = automix.listen(scene.tracks, stage.sample_rate)
  edits = Edits { overrides: some_edits(edit rng, scene).overrides }
  trims = [Trim { track: 0, decibels: between(edit rng, -2.0, 2.0) }]
  (settings, balance) =
    (any_settings(edit rng), Balance { trims, evening: one_of(edit rng, Evening.all) })
  plain = automix.plan(heard, edits, settings, balance)
  rested = automix.plan(heard, edits, settings, balance, any_depth(edit rng))
  for line in lines {
    for i, row in rows_in(plain, line.from, line.to) {
      expect rows_in(rested, line.from, line.to)[i][line.track] >= row[line.track]
    }
  }
}

test "with room for the rests, a depth only raises each gain to its rest" (seed: u32) {
  var rng = random.new(seed)
  stage = any_stage(edit rng, one_of(edit rng, [0.0, 6.0]))
  (count, from) = (stage.noises.size, between(edit rng, 0.0, 5.0))
  scene = stage.record(any_lines(edit rng, count) + [rustle(rng.below(count), from, from + 1.0)])
  heard = automix.listen(scene.tracks, stage.sample_rate)
  (settings, balance) =
    (Settings { total_gain: 8 * unity }, Balance { evening: one_of(edit rng, Evening.all) })
  depth = between(edit rng, 24.0, 48.0)
  rest = Gain((1024.0 * amplitude(-depth)).round().to_int_clamped())
  expect automix.plan(heard, Edits {}, settings, balance, depth).rows
    == automix.plan(heard, Edits {}, settings, balance).rows
      .map(row => row.map(gain => Gain(max(gain, rest))))
}
