// A long rustle stays out of the mix, though its actor speaks during it.

import automix { Balance, Trim }
import random
import ./checks { rows_in, stays }
import ./generated { between, one_of }
import ./takes { Stage, Take, speak }

fn walking_line(scrapes: F64) -> Take {
  var scene = Stage { seconds: 20.0 }.record([speak(2, 5.0, 8.0)])
  scene.walk(2, 1.0, 20.0, scrapes)
  scene
}

const balances = [
  Balance {},
  Balance { evening: :off },
  Balance { trims: [Trim { track: 0, decibels: 0.1 }] },
]

test "an actor who walks on after their line is closed, and another carries the pause" {
  scene = walking_line(each(7.0, 3.0))
  for balance in balances {
    curves = scene.curves(balance)
    expect stays(curves, 2, 1.0, 4.5, 0) and stays(curves, 2, 5.2, 8.0, 1024)
    expect stays(curves, 2, 9.5, 20.0, 0) and scene.mix_holds(curves, 9.5, 20.0, -62.0)

    rested = scene.curves(balance, depth: 20.0)
    expect stays(rested, 2, 5.2, 8.0, 1024) and scene.holds_noise(rested, 9.5, 20.0, -62.0)
    for (from, to) in [(1.0, 4.5), (9.5, 20.0)] {
      expect rows_in(rested, from, to).all(row => row[2] <= 102)
    }
  }
}

test "a long rustle sounds the same in blocks of any size" {
  expect walking_line(3.0).sounds_the_same_in_blocks(each(1, 127, 4800))
}

test "any long rustle is only heard in its actor's line, whether it starts before or during it" (
  seed: u32,
) {
  var rng = random.new(seed)
  stage = Stage {
    seconds: 10.0,
    noises: [-62.0, -62.0, one_of(edit rng, [-62.0, -63.5])],
    sample_rate: one_of(edit rng, [8000, 11_025, 16_000]),
    seed,
    is_white: rng.below(2) == 0,
  }

  (line, from) = (speak(1 + rng.below(2), 4.5, 7.0), between(edit rng, 0.5, 6.5))
  var scene = stage.record([line])
  scene.walk(line.track, from, 10.0, between(edit rng, 1.0, 12.0), between(edit rng, -41.0, -34.0))
  heard = automix.listen(scene.tracks, stage.sample_rate)
  for balance in balances {
    curves = automix.plan(heard, balance: balance)
    if from < 4.0 { expect stays(curves, line.track, from, 4.0, 0) }
    expect stays(curves, line.track, 4.7, 7.0, 1024) and stays(curves, line.track, 8.5, 10.0, 0)
    expect scene.mix_holds(curves, 8.5, 10.0, -62.0)
  }
}
