// The terms in which the claims about a minute are made. None of this runs, and where it looks like
// the code in minute.stet, it's kept apart so that one slip can't change both.
part of family

// Whatever has been suggested, every whale keeps to the rules of breath.
spec fn has_breathed_honestly(before: Family, after: Family) -> Bool {
  is_honest_minute(before.calf.body, after.calf.body)
    and every i, whale in after.whales { is_honest_minute(before.whales[i].body, whale.body) }
}

// The calf starts a practice dive just when she and her sitter are ready, and makes it with the
// companion that she had, from start to finish.
spec fn has_practiced_when_due(before: Family, after: Family) -> Bool {
  (was_up, is_down) = (before.calf.body.depth == 0, after.calf.body.depth > 0)
  (if was_up { is_down == starts_dive(before, after.whales) })
    and (if is_down {
      after.companion is not none and after.companion == before.companion
    })
}

// A minute of a visit is a fright just when fewer than three adults are company. No other minute
// is.
spec fn is_fright(before: Family, after: Family) -> Bool {
  is_visiting(before.logbook.today.orcas, before.minute())
    and after.whales.count(whale => is_company(whale, 0)) < 3
}

// She's at the surface from the start of each minute of a visit to its end, and is either safe or
// frightened. At any other time, she's neither.
spec fn has_faced_orcas(before: Family, after: Family) -> Bool {
  plight = after.logbook.today.plight()
  if not is_visiting(before.logbook.today.orcas, before.minute()) { return plight is none }
  before.calf.body.depth == 0
    and after.calf.body.depth == 0
    and plight == (if is_fright(before, after) { Plight.frightened } else { Plight.safe })
}

// Each dawn fixes the day's visit, and nothing moves it.
spec fn has_kept_to_timetable(before: Family, after: Family) -> Bool {
  if after.minute() == 0 {
    keeps_timetable(after)
  } else {
    after.logbook.today.orcas == before.logbook.today.orcas
  }
}

// Each whale chooses for herself, by the plan that's in force, and then acts on her choice.
spec fn has_acted_on_choices(before: Family, after: Family) -> Bool {
  every i, whale in after.whales {
    was = Whale { ..before.whales[i], choice: whale.choice }
    has_chosen(i, before, after.whales)
      and (whale.id, whale.nature, whale.friend) == (was.id, was.nature, was.friend)
      and whale.courage == was.courage
      and has_pursued_task(was, whale.body, minding_depth(whale, before.companion, after.calf))
  }
}

// Each finishes a practice dive, is sent off by the notch on her card, guards if she dares, or does
// as her plan says, in that order.
spec fn has_put_first_things_first(before: Family, after: Family) -> Bool {
  is_visit = is_visiting(before.logbook.today.orcas, before.minute())
  every i, whale in before.whales {
    (choice, slot) = (after.whales[i].choice, slot_in_force(whale, before.minute()))
    if before.companion == whale.id and before.calf.body.depth > 0 {
      choice == Choice { task: :babysit, reason: :escorting }
    } else if is_pressed(whale, before.fondness(whale.id)) {
      choice.reason == :urgent_need
    } else if is_called_to_guard(whale, is_visit) and slot.plan() != Task.babysit {
      choice == Choice { task: :babysit, reason: :guarding }
    } else if slot.plan() is some(task) and (task == :babysit or whale.need_for(task) >= 1500) {
      choice == Choice { task, reason: if slot.suggestion is none { :habit } else { :suggestion } }
    }
  }
}

// Nobody guards when no orcas are there, and guarding does her no harm. She has the air to surface,
// and no need that presses goes unmet.
spec fn has_guarded_safely(before: Family, after: Family) -> Bool {
  every i, whale in after.whales {
    if not is_visiting(before.logbook.today.orcas, before.minute()) {
      whale.choice.reason != :guarding
    } else if whale.choice.task == :babysit {
      (whale.body.breath - 2) * 80 >= whale.body.depth
        and not is_pressed(before.whales[i], before.fondness(whale.id))
    }
  }
}

// Each whale learns from what she really did.
spec fn has_learned_from_deeds(before: Family, after: Family) -> Bool {
  every i, whale in after.whales {
    // She gains or loses no habit, except the one that she was trying, as its watch ends.
    keeps_habits = every watch, slot in before.whales[i].routine {
      whale.routine[watch].habit == slot.habit
        or (before.minute() == watch * 180 + 179
          and slot.tried is not none
          and whale.routine[watch].habit == slot.tried)
    }

    has_learned(before.whales[i].routine, whale.routine, whale.choice.task, before.minute())
      and keeps_habits
  }
}

// The family as it will be in a minute.
pub spec fn after_minute(family: Family) -> Family {
  var later = family
  _ = later.pass_minute()
  later
}

// Today's visit, or the lack of one, is the one that belongs to this day of the family's.
pub spec fn keeps_timetable(family: Family) -> Bool {
  is_timetabled(family.logbook.today.orcas, family_day(family.calf.id, family.logbook.days.size))
}

// The calf isn't on a dive that her air could stretch past the fifth dawn. This isn't claimed of
// every Family, since an older save may hold such a dive, and it still has to open.
pub spec fn will_surface_in_time(family: Family) -> Bool {
  family.calf.body.depth == 0 or family.logbook.length() + family.calf.body.breath <= 5 * 1440
}

// A dive is due, and her companion has full lungs and has chosen to babysit. It's not yet 05:30 on
// her fifth day, and no orcas are there, or due within 30 minutes.
spec fn starts_dive(before: Family, chosen: [Whale]) -> Bool {
  has_teacher = any i, whale in before.whales {
    before.companion == whale.id
      and whale.body.is_ready_to_dive()
      and chosen[i].choice.task == :babysit
  }

  is_wary = before.logbook.today.orcas is some(arrival) and -30 <= before.minute() - arrival < 90
  is_due_to_dive(before.calf)
    and has_teacher
    and before.logbook.length() < 5 * 1440 - 30
    and not is_wary
}

// A whale who's at the surface, fed and rested, is company whatever she's asked. So a newborn has
// someone to take after from her first minute, if the last calf has just grown up beside her.
spec fn is_fresh(whale: Whale) -> Bool {
  whale.body.depth == 0 and max(whale.hunger, whale.tiredness) < 1500
}

// She's babysitting or catching her breath beside the calf, and no sitter there chooses after her.
spec fn has_last_word(position: Int, family: Family) -> Bool {
  (whale, depth) = (family.whales[position], family.calf.body.depth)
  is_company(whale, depth)
    and (whale.choice.task == :babysit or whale.body.depth == 0)
    and not any i, other in family.whales {
      i > position and other.choice.task == :babysit and is_company(other, depth)
    }
}

// She has no plan, and puts up with 0.4% of need for each point of her devotion.
spec fn is_willing_to_stay(whale: Whale, family: Family) -> Bool {
  devotion = whale.nature.willingness + family.fondness(whale.id)
  slot_in_force(whale, family.minute()).plan() is none
    and not is_pressed(whale, family.fondness(whale.id))
    and max(whale.hunger, whale.tiredness) < devotion * 40
}

// The present watch's, except that a turn at babysitting takes over for the 20 minutes before it.
spec fn slot_in_force(whale: Whale, minute: Minute) -> Slot {
  next = whale.routine[(minute / 180 + 1) % 8]
  is_next_sitter =
    next.suggestion == Task.babysit or (next.suggestion is none and next.habit == Task.babysit)
  if is_next_sitter and minute % 180 >= 160 { next } else { whale.routine[minute / 180] }
}

spec fn has_chosen(position: Int, before: Family, chosen: [Whale]) -> Bool {
  chosen[position].choice == choose(before.whales[position], known_to(position, before, chosen))
}

// What the whale at a position knows as she chooses. She sees her elders' tasks as they are in
// `chosen`, and everything else as it was before the minute.
spec fn known_to(position: Int, before: Family, chosen: [Whale]) -> Surroundings {
  whale = before.whales[position]
  has_relief = any i, other in before.whales {
    i != position
      and task_seen(position, i, before, chosen) == :babysit
      and (other.body.depth - before.calf.body.depth).abs() <= 60
  }

  friends_task: Task? = match before.whales.find_where(other => other.id == whale.friend) {
    some(i) => task_seen(position, i, before, chosen)
    none => none
  }

  Surroundings {
    slot: slot_in_force(whale, before.minute()),
    friends_task,
    fondness: before.fondness(whale.id),
    is_last_with_calf: is_company(whale, before.calf.body.depth) and not has_relief,
    is_escorting: before.companion == whale.id and before.calf.body.depth > 0,
    are_orcas_here: is_visiting(before.logbook.today.orcas, before.minute()),
  }
}

spec fn task_seen(by: Int, of: Int, before: Family, chosen: [Whale]) -> Task {
  if of < by { chosen[of].choice.task } else { before.whales[of].choice.task }
}

// The companion does her babysitting at the calf's depth, and anyone else at the surface.
spec fn minding_depth(whale: Whale, companion: WhaleId?, calf: Calf) -> Depth {
  if companion == whale.id { calf.body.depth } else { 0 }
}

spec fn has_swum(before: Whale, after: Whale, companion: WhaleId?, calf: Calf) -> Bool {
  identical(after, Whale {
    ..before,
    body: after.body,
    hunger: after.hunger,
    tiredness: after.tiredness,
  })
    and is_honest_minute(before.body, after.body)
    and has_pursued_task(before, after.body, minding_depth(before, companion, calf))
}

// Her task is noted in the watch that the minute belongs to, which is closed if that was its last.
// The other watches are as they were.
spec fn has_learned(before: Routine, after: Routine, task: Task, minute: Minute) -> Bool {
  every watch, slot in before {
    if minute == watch * 180 + 179 {
      after[watch] == closed(noted(slot, task))
    } else if watch * 180 <= minute < watch * 180 + 179 {
      after[watch] == noted(slot, task)
    } else {
      after[watch] == slot
    }
  }
}
