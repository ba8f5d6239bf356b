// A scene starts on a quiet microphone, however hissy another is.

import automix { Balance }
import random
import ./checks { stays }
import ./generated { one_of }
import ./takes { Stage, speak }

fn hissy(noise: F64, is_white: Bool = false) -> Stage {
  Stage { seconds: 10.0, noises: [noise] + List.filled(5, -62.0), is_white }
}

test "a hissy microphone doesn't open at the start, though it may not be noisy enough to report" {
  noise = each(-45.0, -43.0, -41.0, -40.0, -39.0, -38.0, -37.0, -35.0)
  scene = hissy(noise, each(false, true)).record([speak(1, 6.0, 9.0)])
  for balance in [Balance {}, Balance { evening: :off }] {
    curves = scene.curves(balance)
    expect stays(curves, 0, 0.0, 10.0, 0) and scene.mix_holds(curves, 0.0, 5.5, -62.0)
  }
}

test "an actor who speaks from the first sample is heard from it, on that microphone or another" {
  actor = each(0, 1)
  scene = hissy(-39.0, each(false, true)).record([speak(actor, 0.0, 3.0)])
  expect stays(scene.curves(each(Balance {}, Balance { evening: :off })), actor, 0.0, 3.0, 1024)
}

test "a hissy start sounds the same in blocks of any size" {
  expect hissy(-39.0).record([speak(1, 6.0, 9.0)]).sounds_the_same_in_blocks(each(1, 127, 4800))
}

test "steady noise at any level opens no microphone, even one that only comes on later" (
  seed: u32,
) {
  var rng = random.new(seed)
  var noises = List.filled_by(1 + rng.below(3), _ => -50.0 + 17.0 * rng.float())
  quiet = rng.below(noises.size + 1)
  noises.insert(quiet, -62.0)
  sample_rate = one_of(edit rng, [8000, 11_999, 16_000, 40_000])
  stage = Stage { seconds: 4.0, noises, sample_rate, seed, is_white: rng.below(2) == 0 }
  var scene = stage.record([])

  // Some are dead at first, or drop out soon after the start.
  for track in 0..noises.size {
    if track == quiet or rng.below(2) == 0 { continue }
    from = scene.set.sample_at(F64(rng.below(2)) * rng.float())
    scene.tracks[track][from..from + scene.set.sample_at(0.1 + 2.0 * rng.float())].fill(0.0)
  }

  expect stays(scene.curves(Balance { evening: :off }), quiet, 0.0, 3.9, 1024)
}
