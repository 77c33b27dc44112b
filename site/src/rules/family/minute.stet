// What happens to the family in a minute.
part of family

// The next babysitter sets off this long before her watch, which is time enough from any depth.
const minutes_of_notice = 20

// Lives through one minute, and returns the companion that it was credited to. The terms of its
// claims are in minute_specs.stet.
pub fn Family.pass_minute(edit self) -> WhaleId? {
  claim @whales.size == old @whales.size and @calf.id == old @calf.id
  claim has_breathed_honestly(old self, self)
  claim has_practiced_when_due(old self, self)
  claim has_acted_on_choices(old self, self)
  claim has_put_first_things_first(old self, self)
  claim has_learned_from_deeds(old self, self)
  claim has_kept_to_timetable(old self, self)
  claim has_faced_orcas(old self, self)
  claim has_guarded_safely(old self, self)

  // The calf is never left alone by a whale who could have stayed, and was willing to.
  claim if old @whales.any(is_fresh) { result is not none }
  claim every i, whale in old @whales {
    if has_last_word(i, old self) and is_willing_to_stay(whale, old self) { result is not none }
  }

  // The minute is credited to the companion who's due it, or marked as alone, and to nobody else.
  claim @companion == result and is_due_credit(result, @whales, @calf.body.depth, old @companion)
  claim @logbook.length() == old @logbook.length() + 1
  claim @logbook.minutes_with(result) == old @logbook.minutes_with(result) + 1
  claim every other: WhaleId? {
    other == result or @logbook.minutes_with(other) == old @logbook.minutes_with(other)
  }

  claim @logbook.minutes_frightened()
    == old @logbook.minutes_frightened() + (if is_fright(old self, self) { 1 } else { 0 })

  @make_choices()
  @swim()
  @learn()
  @companion = find_companion(@whales, @calf.body.depth, @companion)
  tomorrows_orcas = arrival_after(@calf.id, @logbook.days.size + 1)
  @logbook.credit(@companion, is_ringed(@whales, @calf.body.depth), tomorrows_orcas)
  @companion
}

// The eldest chooses first, and each of the others sees what has been chosen so far.
fn Family.make_choices(edit self) {
  claim identical(self, Family { ..old self, whales: @whales })
  claim @whales.size == old @whales.size
  claim every i, whale in @whales {
    identical(whale, Whale { ..old @whales[i], choice: whale.choice })
  }

  claim every position in 0..@whales.size { has_chosen(position, old self, @whales) }

  for position in 0..@whales.size {
    invariant identical(self, Family { ..old self, whales: @whales })
      and @whales.size == old @whales.size
    invariant every i, whale in @whales {
      identical(whale, Whale { ..old @whales[i], choice: whale.choice })
    }

    invariant every i in position..@whales.size { @whales[i].choice == old @whales[i].choice }
    invariant every i in 0..position { has_chosen(i, old self, @whales) }

    @whales[position].choice = choose(@whales[position], @surroundings(@whales[position]))
  }
}

fn Family.surroundings(self, whale: Whale) -> Surroundings {
  Surroundings {
    slot: slot_to_follow(whale, @minute()),
    friends_task: @find(whale.friend)?.choice.task,
    fondness: @fondness(whale.id),
    is_last_with_calf: is_company(whale, @calf.body.depth) and not @has_sitter_besides(whale.id),
    is_escorting: @companion == whale.id and @calf.body.depth > 0,
    are_orcas_here: @are_orcas_here(),
  }
}

// A sitter who is still on her way up can't take over yet.
fn Family.has_sitter_besides(self, id: WhaleId) -> Bool {
  @whales.any(
    other => other.id != id
      and other.choice.task == :babysit
      and is_company(other, @calf.body.depth)
  )
}

// She follows the present watch, unless it's time to come up for a turn at babysitting in the next.
fn slot_to_follow(whale: Whale, minute: Minute) -> Slot {
  claim result == slot_in_force(whale, minute)

  soon = whale.routine[watch_at((minute + minutes_of_notice) % minutes_a_day)]
  if soon.plan() == Task.babysit { soon } else { whale.routine[watch_at(minute)] }
}

fn Family.swim(edit self) {
  claim identical(@logbook, old @logbook) and @companion == old @companion
  claim @calf.id == old @calf.id
  claim @whales.size == old @whales.size and is_honest_minute(old @calf.body, @calf.body)
  claim every i, whale in @whales { has_swum(old @whales[i], whale, @companion, @calf) }
  claim if old @calf.body.depth == 0 {
    (@calf.body.depth > 0) == starts_dive(old self, old @whales)
  }

  mother = @mother_at()
  teacher: read Whale? =
    @whales.first_where(whale => @companion == whale.id and whale.choice.task == :babysit)
  @calf.act(teacher, @logbook.length(), are_orcas_near: are_near(@logbook.today.orcas, @minute()))
  for position in 0..@whales.size {
    invariant @whales.size == old @whales.size
    invariant every i in 0..position { has_swum(old @whales[i], @whales[i], @companion, @calf) }
    invariant every i in position..@whales.size { identical(@whales[i], old @whales[i]) }

    is_companion = @companion == @whales[position].id
    is_nursing = position == mother
    @whales[position].act(if is_companion { @calf.body.depth } else { 0 }, is_nursing)
  }
}

fn Family.learn(edit self) {
  claim differs_only_in_routines(old self, self)
  claim every i, whale in @whales {
    has_learned(old @whales[i].routine, whale.routine, whale.choice.task, @minute())
  }

  watch = @watch()
  is_last_minute = (@minute() + 1) % minutes_a_watch == 0
  for edit whale in @whales {
    whale.routine[watch].note(whale.choice.task)
    if is_last_minute { whale.routine[watch].close() }
  }
}
