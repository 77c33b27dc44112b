// What the player can ask of the family.
part of family

// Makes or withdraws a suggestion for one of today's watches. It's too late for one that's over.
pub fn Family.suggest(edit self, id: WhaleId, watch: Watch, task: Task?) {
  // A suggestion moves nobody. It's only there to be weighed.
  claim differs_only_in_routines(old self, self) and has_same_learning(old @whales, @whales)

  // It's recorded for that whale and that watch, and every other suggestion stands.
  claim every i, whale in @whales {
    every other, slot in whale.routine {
      if whale.id == id and other == watch and not is_over(watch, @minute()) {
        slot.suggestion == task
      } else {
        slot.suggestion == old @whales[i].routine[other].suggestion
      }
    }
  }

  if watch < @watch() { return }
  position = @whales.find_where(whale => whale.id == id) else return
  @whales[position].routine[watch].suggest(task)
}

// How many of today's remaining watches have an arrangement that's been tried once, and could be
// suggested again.
pub fn Family.count_repeatable(self) -> Int {
  // The offer to repeat is made just when it would change something.
  claim (result > 0) == any whale in @whales {
    any watch, slot in whale.routine { repeated(slot, watch, @minute()) != slot }
  }

  @whales.sum(whale => whale.routine[@watch()..].count(slot => slot.is_repeatable()))
}

pub fn Family.repeat_tried(edit self) {
  claim differs_only_in_routines(old self, self) and has_same_learning(old @whales, @whales)
  claim every i, whale in @whales {
    every watch, slot in whale.routine {
      slot == repeated(old @whales[i].routine[watch], watch, @minute())
    }
  }

  now = @watch()
  for edit whale in @whales {
    spec before = whale.routine
    for watch in now..watches_a_day {
      invariant every at in 0..watch {
        whale.routine[at] == repeated(before[at], at, old @minute())
      }

      invariant every at in watch..watches_a_day { whale.routine[at] == before[at] }

      edit slot = whale.routine[watch]
      if slot.is_repeatable() { slot.suggest(copy slot.tried) }
    }
  }
}
