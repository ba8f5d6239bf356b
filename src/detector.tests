import ./readings { Phase, noise_of, phase_code_of }

fn phase_of(reading: Reading) -> Phase { Phase.all[phase_code_of(reading)] }

// The levels of a frame's three bands, in dB from full scale.
data Levels { thump: F32 = -70.0, voice: F32 = -65.0, scratch: F32 = -68.0 }

const room = Levels {}
const vowel = Levels { thump: -40.0, voice: -25.0, scratch: -42.0 }
const hiss = Levels { voice: -38.0, scratch: -30.0 }
const knock = Levels { thump: -15.0, voice: -22.0 }
const dropout = Levels { thump: -200.0, voice: -200.0, scratch: -200.0 }

// Plays a sound to every lane, in frames of 8 ms, and returns the first lane's readings.
fn Detector.hear(edit self, levels: Levels, ms: Int) -> List<Reading> {
  measures = Measures {
    thump: [64.0 * F32(10).pow(levels.thump / 10.0); lanes],
    voice: [64.0 * F32(10).pow(levels.voice / 10.0); lanes],
    scratch: [64.0 * F32(10).pow(levels.scratch / 10.0); lanes],
    lowest: [0.0; lanes],
    highest: [F32(10).pow(levels.voice / 20.0); lanes],
    size: 64,
  }

  List.filled_by(ms / 8, _ => @read(measures, [false; lanes], [false; lanes])[0])
}

// Lists the phases that a detector goes through, once it has settled in a quiet room.
fn phases(sounds: [(Levels, Int)]) -> List<Phase> {
  var detector = Detector(8000), seen = List<Phase>()
  _ = detector.hear(room, 1000)
  for (levels, ms) in sounds {
    seen.append(detector.hear(levels, ms).map(reading => phase_of(reading)))
  }

  seen.dedup()
  seen
}

test "a vowel is speech, and a hiss just after it is a consonant" {
  expect phases([(vowel, 200), (room, 500)]) == [:onset, :speech, :trailing, :quiet]
  expect phases([(vowel, 200), (hiss, 100), (vowel, 200)]) == [:onset, :speech, :trailing, :speech]
}

test "a hiss or a knock is rustle, however long or loud" {
  expect phases([(each(hiss, knock), 1000), (room, 500)]) == [:rustle, :quiet]
}

test "a moment of vowel in a rustle isn't speech, but a syllable is" {
  expect phases([(hiss, 200), (vowel, 40), (hiss, 200)]) == [:rustle]
  expect phases([(hiss, 200), (vowel, 120)]) == [:rustle, :speech]
}

test "the room isn't speech when it comes back after a dropout" {
  expect phases([(dropout, 3000), (room, 500)]) == [:dead, :quiet]
}

test "the noise estimate follows a room that slowly gets louder, and not an actor" {
  var detector = Detector(8000)
  _ = detector.hear(room, 1000)
  for step in 0..20 {
    louder = Levels { voice: -65.0 + F32(step), scratch: -68.0 + F32(step) }
    expect detector.hear(louder, 400).all(reading => phase_of(reading) is :quiet)
  }

  expect -46 <= noise_of(detector.hear(vowel, 8)[0]) <= -43
  expect detector.hear(vowel, 400).all(reading => noise_of(reading) <= -40)
}

test "decibels are right to within one" {
  level = each(-120..70)
  expect (Int(decibels(F32(10).pow(F32(level) / 10.0))) - level).abs() <= 1
}

type Sound = background | vowel | friction

// The state machine in its plain form. `ms` is how long the vowel has lasted, or else how long ago
// the last vowel and the last friction were.
fn plain_next_phase(phase: Phase, sound: Sound, ms: F32) -> Phase {
  match (phase, sound) {
    (:speech | :trailing, :vowel) => :speech
    (:speech | :trailing, _) if ms < 120.0 => :trailing
    (:rustle, :vowel) => if ms >= 50.0 { :speech } else { :rustle }
    (:rustle, :background) if ms < 100.0 => :rustle
    (_, :vowel) => if ms >= 30.0 { :speech } else { :onset }
    (_, :friction) => :rustle
    (_, :background) => :quiet
  }
}

test "the state machine in the lanes agrees with the plain one" {
  (phase, sound, ms) = (each(Phase.all), each(Sound.all), 10.0 * F32(each(1..14)))
  code = i32(Int(phase))
  next = match sound {
    :background => next_phase(code, 0.0, ms, ms)
    :vowel => next_phase(code, ms, 0.0, ms)
    :friction => next_phase(code, 0.0, ms, 0.0)
  }

  expect Phase.all[next] == plain_next_phase(phase, sound, ms)
}
