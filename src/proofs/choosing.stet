// Terms and lemmas for the proofs that the chooser skips no edit.

part of choosing

// Says whether each microphone knows where its strip is, if it has one.
spec fn are_linked(microphones: [Microphone], strips: [Strip]) -> Bool {
  (every i, strip in strips {
    strip.track < microphones.size and microphones[strip.track].strip == i
  })
    and every track, microphone in microphones {
      if microphone.strip is some(i) { i < strips.size and strips[i].track == track }
    }
}

spec fn have_same_strips(a: [Microphone], b: [Microphone]) -> Bool {
  a.size == b.size and every track in 0..a.size { a[track].strip == b[track].strip }
}

proof fn control_holds_between_changes(strip: Strip, changes: u64, slot: Slot, next: Size) {
  require strip.only_changes_at(changes), next <= page_size
  require every later in slot + 1..next { not has_slot(changes, later) }

  claim every later in slot..next { strip.control(later) == strip.control(slot) }
}
