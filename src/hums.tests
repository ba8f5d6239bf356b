import ./logs { TrackLog }

// What a track carries for a while, with its loudness in dB.
type Part = steady(i32) | unsteady(i32) | dropout

// Returns where a track's noisy passages start and end. All times are in milliseconds.
fn passages_of(parts: [(Part, Int)]) -> List<(Int, Int)> {
  timeline = Timeline { sample_rate: 12_800, length: parts.sum(part => part.1) * 128 / 10 }
  var log = TrackLog(0)
  for (part, ms) in parts {
    reading = match part {
      :steady(level) => reading_of(phase_code(:quiet), no_symptom, true, level, level, -60)
      :unsteady(level) => reading_of(phase_code(:quiet), no_symptom, false, level, level, -60)
      :dropout => reading_of(phase_code(:dead), no_symptom, false, -120, -120, -60)
    }

    for _ in 0..ms / 10 { log.push(reading, timeline) }
  }

  log.finish(timeline).2.map(fault => (fault.from * 10 / 128, fault.to * 10 / 128))
}

const hum = Part.steady(-30)
const line = Part.unsteady(-20)

test "a hum's stretches have to add up to three seconds, however long the line between them" {
  expect passages_of([(hum, 1500), (line, 60_000), (hum, 1500)]) == [(0, 63_000)]
  expect passages_of([(hum, 1500), (line, 60_000), (hum, 1490)]) == []
}

test "a hum is counted through a dropout of half a second, and no more" {
  expect passages_of([(hum, 1500), (:dropout, 490), (hum, 1510)]) == [(0, 3500)]
  expect passages_of([(hum, 1500), (:dropout, 500), (hum, 1510)]) == []
}

test "a dip starts the count again, but doesn't end a hum that has been found" {
  dip = Part.unsteady(-33)
  expect passages_of([(hum, 2000), (dip, 10), (hum, 2000)]) == []
  expect passages_of([(hum, 500), (dip, 10), (hum, 3000), (dip, 10), (hum, 500)]) == [(0, 4020)]
}

test "a louder sound over a hum neither splits it nor takes its stretches" {
  parts = [(hum, 500), (line, 10), (:steady(-26), 500), (line, 10), (hum, 2500)]
  expect passages_of(parts) == [(0, 3520)]

  longer = [(hum, 2000), (line, 10), (:steady(-10), 3000), (line, 9000), (hum, 1000)]
  expect passages_of(longer) == [(0, 15_010)]
}

test "a hum is over once a softer sound that was under it is heard alone" {
  soft = Part.steady(-36)
  parts = [(soft, 500), (line, 10), (hum, 3000), (line, 10), (soft, 500), (line, 10), (hum, 500)]
  expect passages_of(parts) == [(510, 3510)]
}
