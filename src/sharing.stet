// Shares a fixed total gain among the microphones, at one moment. Gains are whole numbers, so that
// no rounding can take their sum over the total.

// The gain that leaves a signal as it is.
pub const unity = 1024

// A gain in 1024ths. Up to this limit (+18 dB), an F32 holds every gain along a fade exactly.
pub type Gain = u16 where it <= 8 * unity

// The gain that a microphone would have if the total allowed. A trim can take it past any `Gain`.
pub type Wish = u16

// Says whether a list of tracks is in order, and has none twice.
pub spec fn is_rising(tracks: [Size]) -> Bool {
  every j in 0..tracks.size {
    every i in 0..j { tracks[i] < tracks[j] }
  }
}

// Who decides a microphone's gain.
pub type Control = automatic | overridden(Gain) | muted

// The part of the total that the engineer has taken for this microphone.
pub fn Control.reserved(self) -> Gain {
  match self {
    :overridden(gain) => gain
    :automatic | :muted => 0
  }
}

// Says whether a gain is one that the engineer's choice allows.
pub spec fn obeys(gain: Int, control: Control) -> Bool {
  match control {
    :automatic => true
    :overridden(chosen) => gain == chosen
    :muted => gain == 0
  }
}

// Returns each microphone's gain. Overrides are served first. The automatic microphones get what
// they wish for if there's enough left, and are otherwise all turned down in proportion. Returns
// none if the overrides alone come to more than the total.
pub fn share(wishes: [Wish], controls: [Control], total: Gain) -> List<Gain>? {
  require wishes.size == controls.size

  claim (result is none) == (controls.sum(control => Int(control.reserved())) > total)
  claim if result is some(gains) { gains.size == controls.size and gains.sum() <= total }
  claim if result is some(gains) {
    every i in 0..gains.size { obeys(gains[i], controls[i]) }
  }

  var reserved = 0, wished = 0
  for i, control in controls {
    invariant reserved == controls[..i].sum(each => Int(each.reserved()))
    invariant wished == wished_by(wishes, controls, i)

    reserved += control.reserved()
    if control is :automatic { wished += wishes[i] }
  }

  if reserved > total { return none }

  left = Int(total) - reserved
  demand = max(wished, max(left, 1))
  var gains = List<Gain>()
  for i, control in controls {
    invariant gains.size == i and every j in 0..i { obeys(gains[j], controls[j]) }
    invariant (gains.sum() - controls[..i].sum(each => Int(each.reserved()))) * demand
      <= wished_by(wishes, controls, i) * left

    gains.push(
      if control is :automatic { Gain(Int(wishes[i]) * left / demand) } else { control.reserved() }
    )
  }

  gains
}

// The sum of the automatic wishes among the first `count` microphones.
spec fn wished_by(wishes: [Wish], controls: [Control], count: Int) -> Int {
  claim result >= 0

  if not 0 < count <= min(wishes.size, controls.size) { return 0 }
  wish = if controls[count - 1] is :automatic { Int(wishes[count - 1]) } else { 0 }
  wished_by(wishes, controls, count - 1) + wish
}
