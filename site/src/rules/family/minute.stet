// What happens to the family in a minute.
part of family

// The next babysitter sets off this long before her watch, which is time enough from any depth.
const minutes_of_notice = 20

// Lives through one minute, and returns the companion that it was credited to.
pub fn Family.pass_minute(edit self) -> WhaleId? {
  // Whatever has been suggested, every whale keeps to the rules of breath.
  claim @whales.size == old @whales.size and is_honest_minute(old @calf.body, @calf.body)
  claim every i, whale in @whales { is_honest_minute(old @whales[i].body, whale.body) }
  claim @logbook.length() == old @logbook.length() + 1 and @companion == result
  claim @calf.id == old @calf.id

  // Each dawn fixes the day's visit, and nothing moves it.
  claim if @minute() == 0 {
    keeps_timetable(self)
  } else {
    @logbook.today.orcas == old @logbook.today.orcas
  }

  // The minute is credited to one companion, or marked as alone, and to nobody else.
  claim @logbook.minutes_with(result) == old @logbook.minutes_with(result) + 1
  claim every other: WhaleId? {
    other == result or @logbook.minutes_with(other) == old @logbook.minutes_with(other)
  }

  // The credit is true. That whale was with her, and she's alone only if no whale was.
  claim is_due_credit(result, @whales, @calf.body.depth, old @companion)

  // A practice dive is made with the companion that she had, from start to finish.
  claim if @calf.body.depth > 0 { result is not none and result == old @companion }

  // She starts one just when she and her sitter are ready, until 05:30 on her fifth day, unless
  // orcas are near.
  claim if old @calf.body.depth == 0 { (@calf.body.depth > 0) == starts_dive(old self, @whales) }

  // She's at the surface from the start of each minute of a visit to its end.
  spec is_visit = is_visiting(old @logbook.today.orcas, old @minute())
  claim if is_visit { old @calf.body.depth == 0 and @calf.body.depth == 0 }

  // Such a minute counts as frightened just when fewer than three adults are company, and no other
  // minute does.
  claim if is_visit and @whales.count(whale => is_company(whale, 0)) < 3 {
    @logbook.minutes_frightened() == old @logbook.minutes_frightened() + 1
      and @logbook.today.plight() == Plight.frightened
  } else {
    @logbook.minutes_frightened() == old @logbook.minutes_frightened()
      and @logbook.today.plight() == (if is_visit { some(Plight.safe) } else { none })
  }

  // A whale who's at the surface, fed and rested, is company whatever she's asked. So a newborn has
  // someone to take after from her first minute, if the last calf has just grown up beside her.
  claim every whale in old @whales {
    if whale.body.depth == 0 and max(whale.hunger, whale.tiredness) < 1500 { result is not none }
  }

  // The calf is never left alone by a whale who could have stayed, and was willing to.
  claim every i, whale in old @whales {
    if has_last_word(i, old self) and is_willing_to_stay(whale, old self) { result is not none }
  }

  // Each whale chooses for herself, by the plan that's in force, and then acts on her choice.
  claim every position in 0..@whales.size { has_chosen(position, old self, @whales) }
  claim every i, whale in @whales {
    spec before = Whale { ..old @whales[i], choice: whale.choice }
    (whale.id, whale.nature, whale.friend) == (before.id, before.nature, before.friend)
      and whale.courage == before.courage
      and has_pursued_task(before, whale.body, minding_depth(whale, old @companion, @calf))
  }

  // So she's sent off by the notch on her card, guards if she dares, or does as that plan says.
  claim every i, before in old @whales {
    spec choice = @whales[i].choice
    spec slot = slot_in_force(before, old @minute())
    if old @companion == before.id and old @calf.body.depth > 0 {
      choice == Choice { task: :babysit, reason: :escorting }
    } else if is_pressed(before, (old self).fondness(before.id)) {
      choice.reason == :urgent_need
    } else if is_called_to_guard(before, is_visit) and slot.plan() != Task.babysit {
      choice == Choice { task: :babysit, reason: :guarding }
    } else if slot.plan() is some(task) and (task == :babysit or before.need_for(task) >= 1500) {
      choice == Choice { task, reason: if slot.suggestion is none { :habit } else { :suggestion } }
    }
  }

  // Guarding does her no harm. She has the air to surface, and no need that presses goes unmet.
  claim every i, whale in @whales {
    if is_visit and whale.choice.task == :babysit {
      (whale.body.breath - 2) * 80 >= whale.body.depth
        and not is_pressed(old @whales[i], (old self).fondness(whale.id))
    }
  }

  // Nobody guards when no orcas are there.
  claim is_visit or every whale in @whales { whale.choice.reason != :guarding }

  // Each whale learns from what she really did.
  claim every i, whale in @whales {
    has_learned(old @whales[i].routine, whale.routine, whale.choice.task, old @minute())
  }

  // Nobody gains or loses a habit, except the one that she was trying, as its watch ends.
  claim every i, whale in @whales {
    every watch, slot in old @whales[i].routine {
      whale.routine[watch].habit == slot.habit
        or (old @minute() == watch * 180 + 179
          and slot.tried is not none
          and whale.routine[watch].habit == slot.tried)
    }
  }

  @make_choices()
  @swim()
  @learn()
  @companion = find_companion(@whales, @calf.body.depth, @companion)
  tomorrows_orcas = arrival_after(@calf.id, @logbook.days.size + 1)
  @logbook.credit(@companion, is_ringed(@whales, @calf.body.depth), tomorrows_orcas)
  @companion
}

// The eldest chooses first, and each of the others sees what has been chosen so far.
fn Family.make_choices(edit self) {
  claim identical(self, Family { ..old self, whales: @whales })
  claim @whales.size == old @whales.size
  claim every i, whale in @whales {
    identical(whale, Whale { ..old @whales[i], choice: whale.choice })
  }

  claim every position in 0..@whales.size { has_chosen(position, old self, @whales) }

  for position in 0..@whales.size {
    invariant identical(self, Family { ..old self, whales: @whales })
      and @whales.size == old @whales.size
    invariant every i, whale in @whales {
      identical(whale, Whale { ..old @whales[i], choice: whale.choice })
    }

    invariant every i in position..@whales.size { @whales[i].choice == old @whales[i].choice }
    invariant every i in 0..position { has_chosen(i, old self, @whales) }

    @whales[position].choice = choose(@whales[position], @surroundings(@whales[position]))
  }
}

fn Family.surroundings(self, whale: Whale) -> Surroundings {
  Surroundings {
    slot: slot_to_follow(whale, @minute()),
    friends_task: @find(whale.friend)?.choice.task,
    fondness: @fondness(whale.id),
    is_last_with_calf: is_company(whale, @calf.body.depth) and not @has_sitter_besides(whale.id),
    is_escorting: @companion == whale.id and @calf.body.depth > 0,
    are_orcas_here: @are_orcas_here(),
  }
}

// A sitter who is still on her way up can't take over yet.
fn Family.has_sitter_besides(self, id: WhaleId) -> Bool {
  @whales.any(
    other => other.id != id
      and other.choice.task == :babysit
      and is_company(other, @calf.body.depth)
  )
}

// She follows the present watch, unless it's time to come up for a turn at babysitting in the next.
fn slot_to_follow(whale: Whale, minute: Minute) -> Slot {
  claim result == slot_in_force(whale, minute)

  soon = whale.routine[watch_at((minute + minutes_of_notice) % minutes_a_day)]
  if soon.plan() == Task.babysit { soon } else { whale.routine[watch_at(minute)] }
}

fn Family.swim(edit self) {
  claim identical(@logbook, old @logbook) and @companion == old @companion
  claim @calf.id == old @calf.id
  claim @whales.size == old @whales.size and is_honest_minute(old @calf.body, @calf.body)
  claim every i, whale in @whales { has_swum(old @whales[i], whale, @companion, @calf) }
  claim if old @calf.body.depth == 0 {
    (@calf.body.depth > 0) == starts_dive(old self, old @whales)
  }

  mother = @mother_at()
  teacher: read Whale? =
    @whales.first_where(whale => @companion == whale.id and whale.choice.task == :babysit)
  @calf.act(teacher, @logbook.length(), are_orcas_near: are_near(@logbook.today.orcas, @minute()))
  for position in 0..@whales.size {
    invariant @whales.size == old @whales.size
    invariant every i in 0..position { has_swum(old @whales[i], @whales[i], @companion, @calf) }
    invariant every i in position..@whales.size { identical(@whales[i], old @whales[i]) }

    is_companion = @companion == @whales[position].id
    is_nursing = position == mother
    @whales[position].act(if is_companion { @calf.body.depth } else { 0 }, is_nursing)
  }
}

fn Family.learn(edit self) {
  claim differs_only_in_routines(old self, self)
  claim every i, whale in @whales {
    has_learned(old @whales[i].routine, whale.routine, whale.choice.task, @minute())
  }

  watch = @watch()
  is_last_minute = (@minute() + 1) % minutes_a_watch == 0
  for edit whale in @whales {
    whale.routine[watch].note(whale.choice.task)
    if is_last_minute { whale.routine[watch].close() }
  }
}
