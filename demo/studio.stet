// A made-up studio, so that the demo and the tests have recordings whose script is known. Each
// microphone hears its own actor, the others from further away, the room's echo and its own noise.

import math { pi, tau }
import random

pub type Action = speak | rustle | knock | hum

// Something that happens at one microphone. Times are in seconds, and `decibels` is how much louder
// than usual it is.
pub data Cue { track: Size, action: Action, from: F64, to: F64, decibels: F64 = 0.0 }

pub data Studio { track_count: Size, seconds: F64, sample_rate: Int = 16_000, seed: Int = 1 }

// These levels are amplitudes. An ordinary voice is about 0.05.
const noise_level = 0.0007
const bleed = 0.18
const echo_level = 0.08

pub fn Studio.sample_at(self, seconds: F64) -> Size {
  (seconds * F64(@sample_rate)).round().to_int() else panic("a time is a finite number")
}

// Returns one track for each microphone.
pub fn Studio.record(self, cues: [Cue]) -> List<List<F32>> {
  var rng = random.new(@seed)
  length = @sample_at(@seconds)
  var tracks = List.filled_by(@track_count, _ => @room_tone(edit rng, length))
  for cue in cues {
    sound = @sound(edit rng, cue)
    (start, level) = (@sample_at(cue.from), 10.0.pow(cue.decibels / 20.0))
    add(edit tracks[cue.track], sound, start, level)
    if cue.action is not :speak { continue }

    echo = @echo(sound)
    for track in 0..@track_count {
      delay = @sample_at(0.003 + 0.006 * rng.float())
      add(edit tracks[track], echo, start + delay, level * echo_level)
      if track != cue.track {
        distance = F64((track - cue.track).abs())
        add(edit tracks[track], sound, start + delay, level * bleed / distance.sqrt())
      }
    }
  }

  tracks
}

// Returns a cue's sound at its usual level, with no echo.
pub fn Studio.sound(self, edit rng: random.Rng, cue: Cue) -> List<F64> {
  size = @sample_at(cue.to - cue.from)
  match cue.action {
    :speak => @line(edit rng, size, 95.0 + 37.0 * F64(cue.track % 5))
    :rustle => @rustle(edit rng, size)
    :knock => @wave(size, t => 0.4 * (tau * 45.0 * t).sin() * (-25.0 * t).exp())
    :hum => @wave(size, t => 0.04 * (tau * 120.0 * t).sin() + 0.03 * (tau * 300.0 * t).sin())
  }
}

pub fn add(edit track: [F32], sound: [F64], start: Size, level: F64) {
  for i in 0..min(sound.size, track.size - start) { track[start + i] += F32(level * sound[i]) }
}

fn Studio.wave(self, size: Size, at: fn(F64) -> F64) -> List<F64> {
  List.filled_by(size, i => at(F64(i) / F64(@sample_rate)))
}

// Like a real room's, this noise is strongest at low pitches, where speech is.
fn Studio.room_tone(self, edit rng: random.Rng, length: Size) -> List<F32> {
  pole = (-tau * 500.0 / F64(@sample_rate)).exp()
  drive = noise_level * (1.0 - pole * pole).sqrt()
  var level = 0.0
  List.filled_by(length, _ => {
    level = pole * level + drive * rng.normal()
    F32(level)
  })
}

// The first two resonances of the vowels a, e, i, o and u, in hertz.
const vowels = [(750.0, 1300.0), (450.0, 1950.0), (300.0, 2200.0), (480.0, 900.0), (320.0, 800.0)]

// A line is a run of syllables, each a hissed consonant and then a vowel.
fn Studio.line(self, edit rng: random.Rng, size: Size, pitch: F64) -> List<F64> {
  var sound = List<F64>()
  while sound.size < size {
    sound.extend(@wave(@sample_at(0.03 + 0.06 * rng.float()), _ => 0.006 * rng.normal()))

    (first, second) = vowels[rng.below(vowels.size)]
    period = @sample_at(1.0 / (pitch * (0.9 + 0.3 * rng.float())))
    pulses = List.filled_by(@sample_at(0.09 + 0.12 * rng.float()), i => if i % period == 0 {
      1.0
    } else {
      0.0
    })

    vowel = @resonate(@resonate(pulses, first), second)
    scale = (0.04 + 0.05 * rng.float()) / (vowel.sum(x => x * x) / F64(vowel.size)).sqrt()
    for i, x in vowel {
      sound.push(scale * x * (pi * F64(i) / F64(vowel.size)).sin().sqrt())
    }
  }

  sound.truncate(size)
  sound
}

fn Studio.resonate(self, sound: [F64], hertz: F64) -> List<F64> {
  radius = (-pi * 100.0 / F64(@sample_rate)).exp()
  feedback = 2.0 * radius * (tau * hertz / F64(@sample_rate)).cos()
  var last = 0.0, before = 0.0
  sound.map(x => {
    (last, before) = (x + feedback * last - radius * radius * before, last)
    last
  })
}

// Broad noise that comes in scrapes, as loud as a voice.
fn Studio.rustle(self, edit rng: random.Rng, size: Size) -> List<F64> {
  @wave(size, t => 0.08 * rng.normal() * (0.2 + (tau * 3.3 * t).sin().abs()))
}

// The room's echo of a sound, which falls by 60 dB in half a second.
fn Studio.echo(self, sound: [F64]) -> List<F64> {
  var echo = List.filled(sound.size + @sample_at(0.5), 0.0)
  for seconds in [0.0297, 0.0371, 0.0437] {
    (delay, feedback) = (@sample_at(seconds), 10.0.pow(-6.0 * seconds))
    var wall = List.filled(echo.size, 0.0)
    for i in delay..echo.size {
      wall[i] = feedback * (wall[i - delay] + (sound.get(i - delay) else 0.0))
      echo[i] += 0.7 * wall[i]
    }
  }

  echo
}
