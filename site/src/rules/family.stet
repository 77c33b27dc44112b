// The whole family, and what happens to it in a minute.
import json { Json }
import ./body { Depth, is_honest_minute }
import ./calf { Calf, calf_lungs, is_due_to_dive }
import ./choice { Fondness, Surroundings, choose, is_called_to_guard, is_pressed }
import ./clock { Minute, Watch, minutes_a_day, minutes_a_watch, watch_at, watches_a_day }
import ./company { find_companion, is_company, is_due_credit, is_ringed }
import ./founders { founders }
import ./logbook { Logbook, Plight }
import ./names { WhaleId, first_calf }
import ./orcas { are_near, arrival_after, family_day, is_timetabled, is_visiting }
import ./routine { Routine, Slot, Task, closed, noted }
import ./whale { Choice, Whale, has_pursued_task }

pub const largest_family = 5

// The next babysitter sets off this long before her watch, which is time enough from any depth.
const minutes_of_notice = 20

// A whale grows one point fonder of the calf for each such stretch in her company.
const minutes_to_grow_fonder = 90

pub type Kin = grandmother | mother | aunt

pub type Family {
  pub readonly whales: List<Whale>,  // The eldest is first.
  pub readonly calf: Calf,
  pub readonly companion: WhaleId?,
  pub readonly logbook: Logbook,
}
  claim 4 <= @whales.size <= largest_family
  claim is_in_birth_order(@whales, @calf.id)
  claim every whale in @whales { @calf.body.lungs <= calf_lungs <= whale.body.lungs }
  // The calf is never alone under water.
  claim @calf.body.depth == 0
    or @whales.any(whale => @companion == whale.id and is_escort(whale, @calf))
  // She's at the surface throughout a visit, since her air can't stretch a dive into one.
  claim if @calf.body.depth > 0 and @logbook.today.orcas is some(arrival) {
    @logbook.today.length + @calf.body.breath <= arrival or @logbook.today.length >= arrival + 90
  }

// No two whales share a number, so a minute or a suggestion can only belong to one.
fn is_in_birth_order(whales: [Whale], calf_id: WhaleId) -> Bool {
  every later, whale in whales {
    whale.id < calf_id and every earlier in 0..later { whales[earlier].id < whale.id }
  }
}

// She's at the calf's side, with enough air to stay there until the calf turns up.
fn is_escort(whale: Whale, calf: Calf) -> Bool {
  whale.choice.task == :babysit
    and whale.body.depth == calf.body.depth
    and whale.body.breath >= calf.body.breath
}

// The calf isn't on a dive that her air could stretch past the fifth dawn. This isn't claimed of
// every Family, since an older save may hold such a dive, and it still has to open.
pub spec fn will_surface_in_time(family: Family) -> Bool {
  family.calf.body.depth == 0 or family.logbook.length() + family.calf.body.breath <= 5 * 1440
}

pub Family is Json

pub fn Family.new() -> Family { Family.with_newborn(founders(), first_calf) }

// The baby starts out beside the youngest adult.
pub fn Family.with_newborn(take whales: List<Whale>, calf_id: WhaleId) -> Family {
  require 4 <= whales.size <= largest_family
  proved require is_in_birth_order(whales, calf_id)
  proved require every whale in whales { whale.body.lungs >= calf_lungs }

  companion = whales[whales.size - 1].id
  Family { whales, calf: Calf(calf_id), companion, logbook: Logbook(arrival_after(calf_id, 0)) }
}

pub fn Family.minute(self) -> Minute {
  claim result == @logbook.length() % 1440

  @logbook.today.length
}

// Today's visit, or the lack of one, is the one that belongs to this day of the family's.
pub spec fn keeps_timetable(family: Family) -> Bool {
  is_timetabled(family.logbook.today.orcas, family_day(family.calf.id, family.logbook.days.size))
}

// This is about the minute that's to come.
fn Family.are_orcas_here(self) -> Bool { is_visiting(@logbook.today.orcas, @minute()) }

pub fn Family.watch(self) -> Watch { watch_at(@minute()) }

pub fn Family.find(self, id: WhaleId?) -> Whale? { @whales.first_where(whale => id == whale.id) }

// The eldest is the grandmother, and the baby is born to the youngest but one.
pub fn Family.kin_at(self, position: Int) -> Kin {
  if position == 0 { :grandmother } else if position == @mother_at() { :mother } else { :aunt }
}

fn Family.mother_at(self) -> Int { @whales.size - 2 }

pub fn Family.fondness(self, id: WhaleId) -> Fondness {
  (@logbook.minutes_with(id) / minutes_to_grow_fonder).clamp(0, 20)
}

// Everyone has the habits that she had, and has come just as far toward new ones.
spec fn has_same_learning(before: [Whale], after: [Whale]) -> Bool {
  after.size == before.size and every i, whale in after {
    every watch, slot in whale.routine {
      slot == Slot { ..before[i].routine[watch], suggestion: slot.suggestion }
    }
  }
}

// Nobody has moved, and no time has passed.
spec fn differs_only_in_routines(before: Family, after: Family) -> Bool {
  identical(after.calf, before.calf)
    and identical(after.logbook, before.logbook)
    and after.companion == before.companion
    and after.whales.size == before.whales.size
    and every i, whale in after.whales {
      identical(whale, Whale { ..before.whales[i], routine: whale.routine })
    }
}

spec fn is_over(watch: Int, minute: Minute) -> Bool { minute >= (watch + 1) * 180 }

// Makes or withdraws a suggestion for one of today's watches. It's too late for one that's over.
pub fn Family.suggest(edit self, id: WhaleId, watch: Watch, task: Task?) {
  // A suggestion moves nobody. It's only there to be weighed.
  claim differs_only_in_routines(old self, self) and has_same_learning(old @whales, @whales)

  // It's recorded for that whale and that watch, and every other suggestion stands.
  claim every i, whale in @whales {
    every other, slot in whale.routine {
      if whale.id == id and other == watch and not is_over(watch, @minute()) {
        slot.suggestion == task
      } else {
        slot.suggestion == old @whales[i].routine[other].suggestion
      }
    }
  }

  if watch < @watch() { return }
  position = @whales.find_where(whale => whale.id == id) else return
  @whales[position].routine[watch].suggest(task)
}

// How many of today's remaining watches have an arrangement that's been tried once, and could be
// suggested again.
pub fn Family.count_repeatable(self) -> Int {
  // The offer to repeat is made just when it would change something.
  claim (result > 0) == any whale in @whales {
    any watch, slot in whale.routine { repeated(slot, watch, @minute()) != slot }
  }

  @whales.sum(whale => whale.routine[@watch()..].count(slot => slot.is_repeatable()))
}

// What was tried is suggested again, unless another suggestion stands or the watch is over.
spec fn repeated(slot: Slot, watch: Int, minute: Minute) -> Slot {
  is_open = slot.suggestion is none and not is_over(watch, minute)
  if is_open { Slot { ..slot, suggestion: slot.tried } } else { slot }
}

pub fn Family.repeat_tried(edit self) {
  claim differs_only_in_routines(old self, self) and has_same_learning(old @whales, @whales)
  claim every i, whale in @whales {
    every watch, slot in whale.routine {
      slot == repeated(old @whales[i].routine[watch], watch, @minute())
    }
  }

  now = @watch()
  for edit whale in @whales {
    spec before = whale.routine
    for watch in now..watches_a_day {
      invariant every at in 0..watch {
        whale.routine[at] == repeated(before[at], at, old @minute())
      }

      invariant every at in watch..watches_a_day { whale.routine[at] == before[at] }

      edit slot = whale.routine[watch]
      if slot.is_repeatable() { slot.suggest(copy slot.tried) }
    }
  }
}

pub fn Family.count_habits(self) -> Int {
  @whales.sum(whale => whale.routine.count(slot => slot.habit is not none))
}

// Lives through one minute, and returns the companion that it was credited to.
pub fn Family.pass_minute(edit self) -> WhaleId? {
  // Whatever has been suggested, every whale keeps to the rules of breath.
  claim @whales.size == old @whales.size and is_honest_minute(old @calf.body, @calf.body)
  claim every i, whale in @whales { is_honest_minute(old @whales[i].body, whale.body) }
  claim @logbook.length() == old @logbook.length() + 1 and @companion == result
  claim @calf.id == old @calf.id

  // Each dawn fixes the day's visit, and nothing moves it.
  claim if @minute() == 0 {
    keeps_timetable(self)
  } else {
    @logbook.today.orcas == old @logbook.today.orcas
  }

  // The minute is credited to one companion, or marked as alone, and to nobody else.
  claim @logbook.minutes_with(result) == old @logbook.minutes_with(result) + 1
  claim every other: WhaleId? {
    other == result or @logbook.minutes_with(other) == old @logbook.minutes_with(other)
  }

  // The credit is true. That whale was with her, and she's alone only if no whale was.
  claim if result is some(id) {
    @whales.any(whale => whale.id == id and is_company(whale, @calf.body.depth))
  }

  claim if result is none {
    not @whales.any(whale => is_company(whale, @calf.body.depth))
  }

  claim is_due_credit(result, @whales, @calf.body.depth, old @companion)

  // A practice dive is made with the companion that she had, from start to finish.
  claim if @calf.body.depth > 0 { result is not none and result == old @companion }

  // She starts one just when she and her sitter are ready, until 05:30 on her fifth day, unless
  // orcas are near.
  claim if old @calf.body.depth == 0 { (@calf.body.depth > 0) == starts_dive(old self, @whales) }

  // She's at the surface from the start of each minute of a visit to its end.
  spec is_visit = is_visiting(old @logbook.today.orcas, old @minute())
  claim if is_visit { old @calf.body.depth == 0 and @calf.body.depth == 0 }

  // Such a minute counts as frightened just when fewer than three adults are company, and no other
  // minute does.
  claim if is_visit and @whales.count(whale => is_company(whale, 0)) < 3 {
    @logbook.minutes_frightened() == old @logbook.minutes_frightened() + 1
      and @logbook.today.plight() == Plight.frightened
  } else {
    @logbook.minutes_frightened() == old @logbook.minutes_frightened()
      and @logbook.today.plight() == (if is_visit { some(Plight.safe) } else { none })
  }

  // A whale who's at the surface, fed and rested, is company whatever she's asked. So a newborn has
  // someone to take after from her first minute, if the last calf has just grown up beside her.
  claim every whale in old @whales {
    if whale.body.depth == 0 and max(whale.hunger, whale.tiredness) < 1500 { result is not none }
  }

  // The calf is never left alone by a whale who could have stayed, and was willing to.
  claim every i, whale in old @whales {
    if has_last_word(i, old self) and is_willing_to_stay(whale, old self) { result is not none }
  }

  // Each whale chooses for herself, by the plan that's in force, and then acts on her choice.
  claim every position in 0..@whales.size { has_chosen(position, old self, @whales) }
  claim every i, whale in @whales {
    spec before = Whale { ..old @whales[i], choice: whale.choice }
    (whale.id, whale.nature, whale.friend) == (before.id, before.nature, before.friend)
      and whale.courage == before.courage
      and has_pursued_task(before, whale.body, minding_depth(whale, old @companion, @calf))
  }

  // So she's sent off by the notch on her card, guards if she dares, or does as that plan says.
  claim every i, before in old @whales {
    spec choice = @whales[i].choice
    spec slot = slot_in_force(before, old @minute())
    if old @companion == before.id and old @calf.body.depth > 0 {
      choice == Choice { task: :babysit, reason: :escorting }
    } else if is_pressed(before, (old self).fondness(before.id)) {
      choice.reason == :urgent_need
    } else if is_called_to_guard(before, is_visit) and slot.plan() != Task.babysit {
      choice == Choice { task: :babysit, reason: :guarding }
    } else if slot.plan() is some(task) and (task == :babysit or before.need_for(task) >= 1500) {
      choice == Choice { task, reason: if slot.suggestion is none { :habit } else { :suggestion } }
    }
  }

  // Guarding does her no harm. She has the air to surface, and no need that presses goes unmet.
  claim every i, whale in @whales {
    if is_visit and whale.choice.task == :babysit {
      (whale.body.breath - 2) * 80 >= whale.body.depth
        and not is_pressed(old @whales[i], (old self).fondness(whale.id))
    }
  }

  // Nobody guards when no orcas are there.
  claim is_visit or every whale in @whales { whale.choice.reason != :guarding }

  // Each whale learns from what she really did.
  claim every i, whale in @whales {
    has_learned(old @whales[i].routine, whale.routine, whale.choice.task, old @minute())
  }

  // Nobody gains or loses a habit, except the one that she was trying, as its watch ends.
  claim every i, whale in @whales {
    every watch, slot in old @whales[i].routine {
      whale.routine[watch].habit == slot.habit
        or (old @minute() == watch * 180 + 179
          and slot.tried is not none
          and whale.routine[watch].habit == slot.tried)
    }
  }

  @make_choices()
  @swim()
  @learn()
  @companion = find_companion(@whales, @calf.body.depth, @companion)
  tomorrows_orcas = arrival_after(@calf.id, @logbook.days.size + 1)
  @logbook.credit(@companion, is_ringed(@whales, @calf.body.depth), tomorrows_orcas)
  @companion
}

// A dive is due, and her companion has full lungs and has chosen to babysit. It's not yet 05:30 on
// her fifth day, and no orcas are there, or due within 30 minutes.
spec fn starts_dive(before: Family, chosen: [Whale]) -> Bool {
  has_teacher = any i, whale in before.whales {
    before.companion == whale.id
      and whale.body.is_ready_to_dive()
      and chosen[i].choice.task == :babysit
  }

  is_wary = before.logbook.today.orcas is some(arrival) and -30 <= before.minute() - arrival < 90
  is_due_to_dive(before.calf)
    and has_teacher
    and before.logbook.length() < 5 * 1440 - 30
    and not is_wary
}

// She's babysitting or catching her breath beside the calf, and no sitter there chooses after her.
spec fn has_last_word(position: Int, family: Family) -> Bool {
  (whale, depth) = (family.whales[position], family.calf.body.depth)
  is_company(whale, depth)
    and (whale.choice.task == :babysit or whale.body.depth == 0)
    and not any i, other in family.whales {
      i > position and other.choice.task == :babysit and is_company(other, depth)
    }
}

// She has no plan, and puts up with 0.4% of need for each point of her devotion.
spec fn is_willing_to_stay(whale: Whale, family: Family) -> Bool {
  devotion = whale.nature.willingness + family.fondness(whale.id)
  slot_in_force(whale, family.minute()).plan() is none
    and not is_pressed(whale, family.fondness(whale.id))
    and max(whale.hunger, whale.tiredness) < devotion * 40
}

// The family as it will be in a minute.
pub spec fn after_minute(family: Family) -> Family {
  var later = family
  _ = later.pass_minute()
  later
}

// The present watch's, except that a turn at babysitting takes over for the 20 minutes before it.
spec fn slot_in_force(whale: Whale, minute: Minute) -> Slot {
  next = whale.routine[(minute / 180 + 1) % 8]
  is_next_sitter =
    next.suggestion == Task.babysit or (next.suggestion is none and next.habit == Task.babysit)
  if is_next_sitter and minute % 180 >= 160 { next } else { whale.routine[minute / 180] }
}

// What the whale at a position knows as she chooses. She sees her elders' tasks as they are in
// `chosen`, and everything else as it was before the minute.
spec fn known_to(position: Int, before: Family, chosen: [Whale]) -> Surroundings {
  whale = before.whales[position]
  has_relief = any i, other in before.whales {
    i != position
      and task_seen(position, i, before, chosen) == :babysit
      and (other.body.depth - before.calf.body.depth).abs() <= 60
  }

  friends_task: Task? = match before.whales.find_where(other => other.id == whale.friend) {
    some(i) => task_seen(position, i, before, chosen)
    none => none
  }

  Surroundings {
    slot: slot_in_force(whale, before.minute()),
    friends_task,
    fondness: before.fondness(whale.id),
    is_last_with_calf: is_company(whale, before.calf.body.depth) and not has_relief,
    is_escorting: before.companion == whale.id and before.calf.body.depth > 0,
    are_orcas_here: is_visiting(before.logbook.today.orcas, before.minute()),
  }
}

spec fn task_seen(by: Int, of: Int, before: Family, chosen: [Whale]) -> Task {
  if of < by { chosen[of].choice.task } else { before.whales[of].choice.task }
}

spec fn has_chosen(position: Int, before: Family, chosen: [Whale]) -> Bool {
  chosen[position].choice == choose(before.whales[position], known_to(position, before, chosen))
}

// The eldest chooses first, and each of the others sees what has been chosen so far.
fn Family.make_choices(edit self) {
  claim identical(self, Family { ..old self, whales: @whales })
  claim @whales.size == old @whales.size
  claim every i, whale in @whales {
    identical(whale, Whale { ..old @whales[i], choice: whale.choice })
  }

  claim every position in 0..@whales.size { has_chosen(position, old self, @whales) }

  for position in 0..@whales.size {
    invariant identical(self, Family { ..old self, whales: @whales })
      and @whales.size == old @whales.size
    invariant every i, whale in @whales {
      identical(whale, Whale { ..old @whales[i], choice: whale.choice })
    }

    invariant every i in position..@whales.size { @whales[i].choice == old @whales[i].choice }
    invariant every i in 0..position { has_chosen(i, old self, @whales) }

    @whales[position].choice = choose(@whales[position], @surroundings(@whales[position]))
  }
}

fn Family.surroundings(self, whale: Whale) -> Surroundings {
  Surroundings {
    slot: slot_to_follow(whale, @minute()),
    friends_task: @find(whale.friend)?.choice.task,
    fondness: @fondness(whale.id),
    is_last_with_calf: is_company(whale, @calf.body.depth) and not @has_sitter_besides(whale.id),
    is_escorting: @companion == whale.id and @calf.body.depth > 0,
    are_orcas_here: @are_orcas_here(),
  }
}

// A sitter who is still on her way up can't take over yet.
fn Family.has_sitter_besides(self, id: WhaleId) -> Bool {
  @whales.any(
    other => other.id != id
      and other.choice.task == :babysit
      and is_company(other, @calf.body.depth)
  )
}

// She follows the present watch, unless it's time to come up for a turn at babysitting in the next.
fn slot_to_follow(whale: Whale, minute: Minute) -> Slot {
  claim result == slot_in_force(whale, minute)

  soon = whale.routine[watch_at((minute + minutes_of_notice) % minutes_a_day)]
  if soon.plan() == Task.babysit { soon } else { whale.routine[watch_at(minute)] }
}

// The companion does her babysitting at the calf's depth, and anyone else at the surface.
spec fn minding_depth(whale: Whale, companion: WhaleId?, calf: Calf) -> Depth {
  if companion == whale.id { calf.body.depth } else { 0 }
}

spec fn has_swum(before: Whale, after: Whale, companion: WhaleId?, calf: Calf) -> Bool {
  identical(after, Whale {
    ..before,
    body: after.body,
    hunger: after.hunger,
    tiredness: after.tiredness,
  })
    and is_honest_minute(before.body, after.body)
    and has_pursued_task(before, after.body, minding_depth(before, companion, calf))
}

fn Family.swim(edit self) {
  claim identical(@logbook, old @logbook) and @companion == old @companion
  claim @calf.id == old @calf.id
  claim @whales.size == old @whales.size and is_honest_minute(old @calf.body, @calf.body)
  claim every i, whale in @whales { is_honest_minute(old @whales[i].body, whale.body) }
  claim every i, whale in @whales { has_swum(old @whales[i], whale, @companion, @calf) }
  claim if old @calf.body.depth == 0 {
    (@calf.body.depth > 0) == starts_dive(old self, old @whales)
  }

  mother = @mother_at()
  teacher: read Whale? =
    @whales.first_where(whale => @companion == whale.id and whale.choice.task == :babysit)
  @calf.act(teacher, @logbook.length(), are_orcas_near: are_near(@logbook.today.orcas, @minute()))
  for position in 0..@whales.size {
    invariant @whales.size == old @whales.size
    invariant every i in 0..position { has_swum(old @whales[i], @whales[i], @companion, @calf) }
    invariant every i in position..@whales.size { identical(@whales[i], old @whales[i]) }

    is_companion = @companion == @whales[position].id
    is_nursing = position == mother
    @whales[position].act(if is_companion { @calf.body.depth } else { 0 }, is_nursing)
  }
}

// Her task is noted in the watch that the minute belongs to, which is closed if that was its last.
// The other watches are as they were.
spec fn has_learned(before: Routine, after: Routine, task: Task, minute: Minute) -> Bool {
  every watch, slot in before {
    if minute == watch * 180 + 179 {
      after[watch] == closed(noted(slot, task))
    } else if watch * 180 <= minute < watch * 180 + 179 {
      after[watch] == noted(slot, task)
    } else {
      after[watch] == slot
    }
  }
}

fn Family.learn(edit self) {
  claim differs_only_in_routines(old self, self)
  claim every i, whale in @whales {
    has_learned(old @whales[i].routine, whale.routine, whale.choice.task, @minute())
  }

  watch = @watch()
  is_last_minute = (@minute() + 1) % minutes_a_watch == 0
  for edit whale in @whales {
    whale.routine[watch].note(whale.choice.task)
    if is_last_minute { whale.routine[watch].close() }
  }
}
