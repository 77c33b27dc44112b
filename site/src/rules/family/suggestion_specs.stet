// The terms in which the claims in suggestions.stet are made. None of this runs.
part of family

// Everyone has the habits that she had, and has come just as far toward new ones.
spec fn has_same_learning(before: [Whale], after: [Whale]) -> Bool {
  after.size == before.size and every i, whale in after {
    every watch, slot in whale.routine {
      slot == Slot { ..before[i].routine[watch], suggestion: slot.suggestion }
    }
  }
}

// Nobody has moved, and no time has passed.
spec fn differs_only_in_routines(before: Family, after: Family) -> Bool {
  identical(after.calf, before.calf)
    and identical(after.logbook, before.logbook)
    and after.companion == before.companion
    and after.whales.size == before.whales.size
    and every i, whale in after.whales {
      identical(whale, Whale { ..before.whales[i], routine: whale.routine })
    }
}

spec fn is_over(watch: Int, minute: Minute) -> Bool { minute >= (watch + 1) * 180 }

// What was tried is suggested again, unless another suggestion stands or the watch is over.
spec fn repeated(slot: Slot, watch: Int, minute: Minute) -> Slot {
  is_open = slot.suggestion is none and not is_over(watch, minute)
  if is_open { Slot { ..slot, suggestion: slot.tried } } else { slot }
}
