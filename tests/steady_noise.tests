// The background noise in the mix, when the microphones' noise differs and when crowds speak.

import automix { Balance, Curves, Gain, Settings, unity }
import random
import ./checks { level_of }
import ./takes { Stage, Take, rustle, speak, studio_noise }

// A stage whose microphones' noises are `floors` dB over a studio's own.
fn stage(floors: [F64], seconds: F64, seed: Int) -> Stage {
  noises = floors.map(floor => studio_noise + floor)
  Stage { seconds, noises, sample_rate: 8000, seed, has_echo: true, is_exact: false }
}

// Returns the noise that the curves let through in each half second, in dB over the studio's own.
fn Take.rises(self, curves: Curves, from: F64, to: F64) -> List<F64> {
  usual = level_of(@set.record([]).flatten())
  @noise(curves, from, to).map(level => level - usual)
}

// Says whether that's within 1 dB of a floor throughout.
fn Take.keeps_to_floor(self, curves: Curves, from: F64, to: F64, floor: F64) -> Bool {
  @rises(curves, from, to).all(rise => (rise - floor).abs() < 1.0)
}

// With this silence level, even the quietest of these microphones is working.
fn Take.quiet_curves(self) -> Curves {
  automix.mix(@tracks, @set.sample_rate, silence: :under(-100.0), balance: off).curves
}

fn decibels(power: F64) -> F64 { 10.0 * power.log10() }

fn mean_of(floors: [F64]) -> F64 {
  decibels(floors.sum(floor => 10.0.pow(floor / 10.0)) / F64(floors.size))
}

const off = Balance { evening: :off }
const six_floors = [0.0, -6.0, 6.0, 3.0, -3.0, 9.0]

test "with evening off, each speaker's noise holds through the pause after the line" {
  cues = [speak(0, 1.5, 2.5), speak(2, 4.5, 5.5), speak(4, 7.5, 8.5)]
  scene = stage(six_floors, 10.0, each(0..4)).record(cues)
  curves = scene.curves(off)
  expect scene.keeps_to_floor(curves, 0.0, 1.0, -6.0)  // The scene starts on the quietest.
  expect scene.keeps_to_floor(curves, 1.5, 4.0, 0.0)
  expect scene.keeps_to_floor(curves, 4.5, 7.0, 6.0)
  expect scene.keeps_to_floor(curves, 7.5, 10.0, -3.0)

  // A change of speaker neither swells nor leaves a hole.
  expect scene.rises(curves, 1.0, 1.5).all(level => -6.0 < level < 0.0)
  expect scene.rises(curves, 4.0, 4.5).all(level => 0.0 < level < 6.0)
  expect scene.rises(curves, 7.0, 7.5).all(level => -3.0 < level < 6.0)
}

test "when the last speaker rustles, the noise moves by the least that the others allow" {
  cues = [speak(1, 0.5, 1.5), rustle(1, 3.0, 3.5)]
  floor = each(-6.0, 6.0)
  scene = stage([0.0, floor, -10.0, 5.0, 12.0, -5.0], 5.0, each(0..4)).record(cues)
  curves = scene.curves(off)
  expect scene.keeps_to_floor(curves, 0.5, 2.5, floor)
    and scene.keeps_to_floor(curves, 3.0, 5.0, floor * 5.0 / 6.0)
}

test "a hissy microphone adds no noise while its actor is silent" {
  cues = [speak(0, 1.0, 2.0), speak(2, 3.0, 4.0)]
  scene = stage([0.0, each(10.0, 20.0), 0.0], 5.0, each(0..4)).record(cues)
  curves = scene.curves()
  expect scene.keeps_to_floor(curves, 0.0, 5.0, 0.0)
}

test "actors who speak at once carry the mean of their microphones' noise, and not the sum" {
  speakers: List<Size> = each([1, 2], [0, 3, 4], [0, 1, 3, 5])
  scene = stage(six_floors, 3.0, each(0..2)).record(speakers.map(track => speak(track, 0.5, 3.0)))
  curves = scene.curves()
  expect scene.keeps_to_floor(curves, 1.0, 3.0, mean_of(speakers.map(track => six_floors[track])))
}

// The total lets (total / solo)² microphones carry the noise in full. Beyond that, it has to dip.
test "a crowd never swells the noise, and only dips it by what the total forces" {
  (count, times_solo) = (each(4, 5, 8, 16), each(2, 4))
  cues = List.filled_by(count, i => speak(i * 18 / count, 1.0 + 0.03 * F64(i), 3.5))
  settings = Settings { total_gain: Gain(times_solo * unity) }
  scene = stage(List.filled(18, 0.0), 5.0, count).record(cues)
  curves = scene.curves(settings: settings)

  dip = min(decibels(F64(times_solo * times_solo) / F64(count)), 0.0)
  expect scene.keeps_to_floor(curves, 0.0, 0.5, 0.0) and scene.keeps_to_floor(curves, 4.0, 5.0, 0.0)
  expect scene.keeps_to_floor(curves, 2.0, 3.0, dip)
  expect scene.rises(curves, 0.0, 5.0).all(level => dip - 1.0 < level < 1.0)
}

test "a scene starts on the quietest microphone, even when they're all very quiet" {
  scene = stage([-12.0, -14.0, -22.0], 2.0, 1).record([])
  curves = scene.quiet_curves()
  expect scene.keeps_to_floor(curves, 0.0, 2.0, -22.0)
}

test "a rustle in a scene's first moments doesn't hand the room to the noisiest microphone" {
  cues = [rustle(0, 0.35, 0.6)]
  scene = stage([-3.0, 10.0, 0.0], 3.0, 1).record(cues)
  curves = scene.curves()
  expect scene.keeps_to_floor(curves, 0.5, 3.0, 0.0)
}

fn ends_on_the_quietest(seed: u32) -> Bool {
  var rng = random.new(seed)
  quietest = 34.0 * rng.float() - 24.0
  var floors = List.filled_by(4, i => quietest + 4.0 * F64(i))
  rng.shuffle(edit floors)

  (track, from) = (rng.below(4), 1.5 * rng.float())
  cues = [rustle(track, from, from + 0.3)]
  scene = stage(floors, 3.0, seed).record(cues)
  curves = scene.quiet_curves()
  level = if floors[track] == quietest { quietest + 4.0 } else { quietest }
  scene.keeps_to_floor(curves, 2.0, 3.0, level)
}

test "at any level, a rustle at any time leaves the room on the quietest of the others" (
  seed: u32,
) {
  expect ends_on_the_quietest(seed)
}

test "a rustle leaves the room on the quietest of the others, if the noisiest is at about -41 dB" {
  expect ends_on_the_quietest(each<u32>(978, 3505, 4247))
}
