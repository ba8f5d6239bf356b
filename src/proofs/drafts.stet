// Terms and lemmas for the proofs that a draft's rows have the gains that were set.

part of drafts

// Counts a page's changes after its first point, up to and including `slot`.
spec fn changes_up_to(changes: u64, slot: Slot) -> Int {
  opaque

  claim result >= 0

  (changes & mask_of(1, slot + 1)).count_ones()
}

spec fn gain_in(shares: [Share], track: Int) -> Int {
  last = shares.last() else return 0
  if last.track == track { last.gain } else { gain_in(shares[..shares.size - 1], track) }
}

// A change after all the others is counted from its own point on.
proof fn later_change_is_counted(changes: u64, slot: Slot) {
  require changes & mask_from(slot) == 0

  claim every at in 0..page_size {
    changes_up_to(changes | (u64(1) <<% slot), at)
      == if at < slot {
        changes_up_to(changes, at)
      } else if slot == 0 {
        0
      } else {
        changes_up_to(changes, page_size - 1) + 1
      }
  } by {
    later_change_is_counted_at(changes, slot, at)
  }
}

proof fn later_change_is_counted_at(changes: u64, slot: Slot, at: Slot) {
  require changes & mask_from(slot) == 0

  spec after = changes | (u64(1) <<% slot)
  claim if at < slot { changes_up_to(after, at) == changes_up_to(changes, at) }
  claim if slot == 0 { changes_up_to(after, at) == 0 }
  claim if 0 < slot <= at {
    changes_up_to(after, at) == changes_up_to(changes, page_size - 1) + 1
  }

  (counted, all) = (mask_of(1, at + 1), changes & mask_of(1, page_size))
  prove if at < slot { after & counted == changes & counted } by bits
  prove if slot == 0 { after & counted == 0 } by bits
  prove if 0 < slot <= at { after & counted == all | (u64(1) <<% slot) } by bits
  higher_bit_adds_one(all, slot)
}

proof fn higher_bit_adds_one(mask: u64, slot: Slot) {
  require mask >> slot == 0

  claim (mask | (u64(1) <<% slot)).count_ones() == mask.count_ones() + 1
}
