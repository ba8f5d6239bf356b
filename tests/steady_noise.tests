// The background noise in the mix, when the microphones' noise differs and when crowds speak.

import automix { Balance, Gain, Settings, Silence, unity }
import random
import ../demo/studio { Cue, Studio }
import ./takes { rustle, speak }

const rate = 8000

fn power_of(samples: [F32]) -> F64 { samples.sum(x => F64(x * x)) / F64(samples.size) }
fn decibels(power: F64) -> F64 { 10.0 * power.log10() }

// The noise that a scene's curves let through. `usual` is the power of an ordinary microphone's.
data Noise { samples: List<F32>, usual: F64 }

// Mixes a scene in which each microphone's noise is `floors` dB over the usual, and then applies
// the same curves to that noise alone.
fn noise_in(
  floors: [F64],
  cues: [Cue],
  seconds: F64,
  seed: Int,
  settings: Settings = Settings {},
  silence: Silence = :under(-85.0),
  balance: Balance = Balance {},
) -> Noise {
  stage = Studio { track_count: floors.size, seconds, sample_rate: rate, seed }
  var tracks = stage.record(cues), room = stage.record([])
  usual = room.sum(track => power_of(track)) / F64(room.size)
  for track, floor in floors {
    level = F32(10.0.pow(floor / 20.0))
    for i, edit sample in room[track] {
      tracks[track][i] += (level - 1.0) * sample
      sample *= level
    }
  }

  curves = automix.mix(tracks, rate, settings: settings, silence: silence, balance: balance).curves
  Noise { samples: automix.render(curves, room, 0), usual }
}

// Returns the noise in each half second between two times, in dB over the usual.
fn Noise.levels(self, from: F64, to: F64) -> List<F64> {
  passage = @samples[(from * F64(rate)).to_int_clamped()..(to * F64(rate)).to_int_clamped()]
  passage.chunks(rate / 2).map(part => decibels(power_of(part) / @usual))
}

fn Noise.stays_at(self, level: F64, from: F64, to: F64) -> Bool {
  @levels(from, to).all(each => (each - level).abs() < 1.0)
}

fn mean_of(floors: [F64]) -> F64 {
  decibels(floors.sum(floor => 10.0.pow(floor / 10.0)) / F64(floors.size))
}

const off = Balance { evening: :off }
const six_floors = [0.0, -6.0, 6.0, 3.0, -3.0, 9.0]

test "with evening off, each speaker's noise holds through the pause after the line" {
  cues = [speak(0, 1.5, 2.5), speak(2, 4.5, 5.5), speak(4, 7.5, 8.5)]
  noise = noise_in(six_floors, cues, 10.0, each(0..4), balance: off)
  expect noise.stays_at(-6.0, 0.0, 1.0)  // The scene starts on the quietest.
  expect noise.stays_at(0.0, 1.5, 4.0)
  expect noise.stays_at(6.0, 4.5, 7.0)
  expect noise.stays_at(-3.0, 7.5, 10.0)

  // A change of speaker neither swells nor leaves a hole.
  expect noise.levels(1.0, 1.5).all(level => -6.0 < level < 0.0)
  expect noise.levels(4.0, 4.5).all(level => 0.0 < level < 6.0)
  expect noise.levels(7.0, 7.5).all(level => -3.0 < level < 6.0)
}

test "when the last speaker rustles, the noise moves by the least that the others allow" {
  cues = [speak(1, 0.5, 1.5), rustle(1, 3.0, 3.5)]
  floor = each(-6.0, 6.0)
  noise = noise_in([0.0, floor, -10.0, 5.0, 12.0, -5.0], cues, 5.0, each(0..4), balance: off)
  expect noise.stays_at(floor, 0.5, 2.5) and noise.stays_at(floor * 5.0 / 6.0, 3.0, 5.0)
}

test "a hissy microphone adds no noise while its actor is silent" {
  cues = [speak(0, 1.0, 2.0), speak(2, 3.0, 4.0)]
  expect noise_in([0.0, each(10.0, 20.0), 0.0], cues, 5.0, each(0..4)).stays_at(0.0, 0.0, 5.0)
}

test "actors who speak at once carry the mean of their microphones' noise, and not the sum" {
  speakers: List<Size> = each([1, 2], [0, 3, 4], [0, 1, 3, 5])
  noise = noise_in(six_floors, speakers.map(track => speak(track, 0.5, 3.0)), 3.0, each(0..2))
  expect noise.stays_at(mean_of(speakers.map(track => six_floors[track])), 1.0, 3.0)
}

// The total lets (total / solo)² microphones carry the noise in full. Beyond that, it has to dip.
test "a crowd never swells the noise, and only dips it by what the total forces" {
  (count, times_solo) = (each(4, 5, 8, 16), each(2, 4))
  cues = List.filled_by(count, i => speak(i * 18 / count, 1.0 + 0.03 * F64(i), 3.5))
  settings = Settings { total_gain: Gain(times_solo * unity) }
  noise = noise_in(List.filled(18, 0.0), cues, 5.0, count, settings)

  dip = min(decibels(F64(times_solo * times_solo) / F64(count)), 0.0)
  expect noise.stays_at(0.0, 0.0, 0.5) and noise.stays_at(0.0, 4.0, 5.0)
  expect noise.stays_at(dip, 2.0, 3.0)
  expect noise.levels(0.0, 5.0).all(level => dip - 1.0 < level < 1.0)
}

test "a scene starts on the quietest microphone, even when they're all very quiet" {
  noise = noise_in([-12.0, -14.0, -22.0], [], 2.0, 1, silence: :under(-100.0), balance: off)
  expect noise.stays_at(-22.0, 0.0, 2.0)
}

test "a rustle in a scene's first moments doesn't hand the room to the noisiest microphone" {
  cues = [rustle(0, 0.35, 0.6)]
  expect noise_in([-3.0, 10.0, 0.0], cues, 3.0, 1).stays_at(0.0, 0.5, 3.0)
}

fn ends_on_the_quietest(seed: u32) -> Bool {
  var rng = random.new(seed)
  quietest = 34.0 * rng.float() - 24.0
  var floors = List.filled_by(4, i => quietest + 4.0 * F64(i))
  rng.shuffle(edit floors)

  (track, from) = (rng.below(4), 1.5 * rng.float())
  cues = [rustle(track, from, from + 0.3)]
  noise = noise_in(floors, cues, 3.0, seed, silence: :under(-100.0), balance: off)
  level = if floors[track] == quietest { quietest + 4.0 } else { quietest }
  noise.stays_at(level, 2.0, 3.0)
}

test "at any level, a rustle at any time leaves the room on the quietest of the others" (
  seed: u32,
) {
  expect ends_on_the_quietest(seed)
}

test "so it does if the noisiest is at about -41 dB" {
  expect ends_on_the_quietest(each<u32>(978, 3505, 4247))
}
