// This has points at samples 0, 64, 128, 192, 256 and 320.
const five_frames = Timeline { sample_rate: 8000, length: 300 }

// Describes the second of two tracks at each point, after checking that the first is left alone.
fn laid_out(edits: Edits) -> Text {
  layout = Layout(edits, five_frames, 2)
  rows = List.filled_by(6, point => [layout.control(point, 0), layout.control(point, 1)])
  if rows.any(row => row[0] is not :automatic) { panic("an edit reached another track") }
  rows
    .map(row => match row[1] {
      :automatic => "auto"
      :overridden(gain) => "{gain}"
      :muted => "mute"
    })
    .join(" ")
}

test "an edit takes in the points on both sides of it" {
  expect laid_out(Edits { mutes: [Mute { track: 1, from: 70, to: 130 }] })
    == "auto mute mute mute auto auto"
  expect laid_out(Edits { mutes: [Mute { track: 1, from: 64, to: 128 }] })
    == "auto mute mute auto auto auto"
  expect laid_out(Edits { mutes: [Mute { track: 1 }] }) == "mute mute mute mute mute mute"
  expect laid_out(Edits { overrides: [Override.steady(1, 200, 1 << 50, 7)] })
    == "auto auto auto 7 7 7"
}

test "a drawn curve is followed, and is level out to the points around it" {
  points = [Point { at: 32, gain: 0 }, Point { at: 160, gain: 1000 }, Point { at: 200, gain: 500 }]
  expect laid_out(Edits { overrides: [Override { track: 1, points }] }) == "0 250 750 600 500 auto"
}

test "a later override beats an earlier one, and a mute beats both" {
  overrides = [Override.steady(1, 0, 300, 1), Override.steady(1, 128, 256, 2)]
  expect laid_out(Edits { overrides, mutes: [Mute { track: 1, from: 256 }] }) == "1 1 2 2 mute mute"
}

test "an edit that makes no sense is refused" {
  expect laid_out(Edits { mutes: [Mute { track: 2 }] }) fails :no_such_track(2)
  expect laid_out(Edits { mutes: [Mute { track: 1, from: 9, to: 9 }] }) fails :not_in_order(1)
  expect laid_out(Edits { mutes: [Mute { track: 1, from: 301 }] }) fails :after_the_end(1)
  expect laid_out(Edits { overrides: [Override.steady(2, 0, 9, 0)] }) fails :no_such_track(2)
  expect laid_out(Edits { overrides: [Override.steady(1, 9, 0, 0)] }) fails :not_in_order(1)
  expect laid_out(Edits { overrides: [Override { track: 1, points: [] }] }) fails :not_in_order(1)
}
