// How a whale decides what to do next. A suggestion is only one of the things that she weighs.
import ./routine { Slot, Task }
import ./whale { Choice, Need, Percent, Whale }

// Nobody starts a dive or a nap for less than this.
pub const slight_need = 1500

// With no other reason to go, she waits until her need is this strong.
const plain_need = 5000

// Once a need has driven her off, she keeps at it until it's this far below her notch.
const urgent_relief = 2000

// The most that love of the calf adds to what she'll put up with.
pub type Fondness = Int where 0 <= it <= 20

// What she knows of the others.
pub data Surroundings {
  slot: Slot = Slot {},
  friends_task: Task? = none,
  fondness: Fondness = 0,
  is_last_with_calf: Bool = false,  // She's near the calf, and no other babysitter is.
  is_escorting: Bool = false,       // She has taken the calf down on a practice dive.
  are_orcas_here: Bool = false,
}

// The need at which she breaks any arrangement, which is marked on her card's gauges.
pub fn notch_for(willingness: Percent, fondness: Fondness) -> Need {
  claim 6000 <= result <= 9600

  6000 + (willingness + fondness) * 30
}

pub proof fn devotion_raises_the_notch(less: (Percent, Fondness), more: (Percent, Fondness)) {
  claim if less.0 <= more.0 and less.1 <= more.1 and less != more {
    notch_for(less.0, less.1) < notch_for(more.0, more.1)
  }
}

// A need presses once it reaches her notch, and one that drove her off goes on pressing until it's
// 20% below that. Babysitting meets no need, so it never presses.
pub spec fn is_pressing(whale: Whale, task: Task, fondness: Fondness) -> Bool {
  notch = notch_for(whale.nature.willingness, fondness)
  was_driven = whale.choice == Choice { task, reason: :urgent_need }
  whale.need_for(task) >= notch or (was_driven and whale.need_for(task) > notch - 2000)
}

pub spec fn is_pressed(whale: Whale, fondness: Fondness) -> Bool {
  is_pressing(whale, :dive, fondness) or is_pressing(whale, :rest, fondness)
}

// The need at which she leaves the calf alone, when nobody has asked her to stay.
fn limit_unasked(willingness: Percent, fondness: Fondness) -> Need { (willingness + fondness) * 40 }

// A suggestion hides her habit, even one that she turns down.
spec fn has_suitable_plan(whale: Whale, slot: Slot) -> Bool {
  task = (if slot.suggestion is none { slot.habit } else { slot.suggestion }) else return false
  has_appetite(whale, task)
}

// While orcas are there, a bold whale guards wherever she is, and a steady one at the surface.
pub spec fn is_called_to_guard(whale: Whale, are_orcas_here: Bool) -> Bool {
  are_orcas_here
    and (whale.courage == :bold or (whale.courage == :steady and whale.body.depth == 0))
}

pub proof fn orcas_make_no_difference_to_the_timid(whale: Whale, around: Surroundings) {
  claim if whale.courage == :timid {
    choose(whale, around) == choose(whale, Surroundings { ..around, are_orcas_here: false })
  }
}

pub fn choose(whale: Whale, around: Surroundings) -> Choice {
  spec is_free = not around.is_escorting and not is_pressed(whale, around.fondness)

  // She breaks off at her notch, and no sooner, to see to a need that presses.
  claim (result.reason == :urgent_need) == (not is_free and not around.is_escorting)
  claim if result.reason == :urgent_need { is_pressing(whale, result.task, around.fondness) }

  // Guarding comes next, and is babysitting. If that's her plan anyway, she's just following it.
  spec is_called = is_free and is_called_to_guard(whale, around.are_orcas_here)
  spec is_guarding = is_called and around.slot.plan() != Task.babysit
  claim if is_called { result.task == :babysit }
  claim (result.reason == :guarding) == is_guarding

  // Otherwise she follows a suggestion that suits her, and with no suggestion, her habit.
  spec may_follow = is_free and not is_guarding
  claim if may_follow and around.slot.suggestion is some(task) and has_appetite(whale, task) {
    result == Choice { task, reason: :suggestion }
  }

  claim if may_follow and around.slot.suggestion is none and around.slot.habit is some(task) {
    if has_appetite(whale, task) { result == Choice { task, reason: :habit } }
  }

  // With no plan that suits her, she finishes what she has begun, or else weighs her needs.
  spec is_left_to_herself = may_follow and not has_suitable_plan(whale, around.slot)
  claim if is_left_to_herself and is_partway_through(whale) { result.task == whale.choice.task }
  claim if is_left_to_herself and not is_partway_through(whale) {
    result == own_choice(whale, around)
  }

  // Left alone, she never acts on a suggestion from earlier.
  claim if around.slot.suggestion is none { result.reason != :suggestion }

  // She's only said to follow a suggestion, or a habit, that she has.
  claim if result.reason == :suggestion { around.slot.suggestion == result.task }
  claim if result.reason == :habit { around.slot.habit == result.task }

  // She never goes off for a need that she doesn't have, or starts to for one under 15%.
  claim if result.task != :babysit { whale.need_for(result.task) > 0 }
  claim if whale.body.depth == 0 and result.task != :babysit { whale.need_for(result.task) >= 1500 }

  // No suggestion, habit or orca can keep a starving or worn-out whale babysitting.
  claim if max(whale.hunger, whale.tiredness) >= 9600 and not around.is_escorting {
    result.task != :babysit
  }

  // She never chooses to leave the calf in the deep.
  claim if around.is_escorting { result.task == :babysit }

  if around.is_escorting { return Choice { task: :babysit, reason: :escorting } }
  if urgent_task(whale, around) is some(task) { return Choice { task, reason: :urgent_need } }
  if around.are_orcas_here and dares_to_guard(whale) and around.slot.plan() != Task.babysit {
    return Choice { task: :babysit, reason: :guarding }
  }

  if around.slot.plan() is some(task) and has_appetite(whale, task) {
    return Choice {
      task,
      reason: if around.slot.suggestion is none { :habit } else { :suggestion },
    }
  }

  if is_partway_through(whale) {
    reason = if whale.choice.reason == :friend { whale.choice.reason } else { :need }
    return Choice { task: whale.choice.task, reason }
  }

  own_choice(whale, around)
}

fn urgent_task(whale: Whale, around: Surroundings) -> Task? {
  // It takes a real need to make her ignore a suggestion.
  claim if result is some(task) { whale.need_for(task) > 4000 }
  claim (result is none) == not is_pressed(whale, around.fondness)
  claim if result is some(task) { is_pressing(whale, task, around.fondness) }

  notch = notch_for(whale.nature.willingness, around.fondness)
  current = whale.choice.task
  if whale.choice.reason == :urgent_need and whale.need_for(current) > notch - urgent_relief {
    return current
  }

  if whale.hunger >= notch { :dive } else if whale.tiredness >= notch { :rest } else { none }
}

fn dares_to_guard(whale: Whale) -> Bool {
  match whale.courage {
    :bold => true
    :steady => whale.body.depth == 0
    :timid => false
  }
}

// A dive or a nap that has begun goes on until she has had enough, or until she surfaces for air.
fn is_partway_through(whale: Whale) -> Bool {
  claim if whale.body.depth == 0 or whale.choice.task == :babysit { not result }
  claim if whale.body.depth > 0 and whale.choice.task == :dive { result == (whale.hunger > 0) }
  claim if whale.body.depth > 0 and whale.choice.task == :rest { result == (whale.tiredness > 0) }

  whale.body.depth > 0 and whale.need_for(whale.choice.task) > 0
}

fn has_appetite(whale: Whale, task: Task) -> Bool {
  // Only a whale who is nearly full, or nearly rested, turns a task down.
  claim result or (task != :babysit and whale.need_for(task) < 1500)

  task == :babysit
    or whale.need_for(task) >= slight_need
    or (task == whale.choice.task and is_partway_through(whale))
}

fn own_choice(whale: Whale, around: Surroundings) -> Choice {
  spec greatest_need = max(whale.hunger, whale.tiredness)
  spec friends_lead = around.friends_task else Task.babysit

  // The last one with the calf stays, and puts up with 0.4% for each point of her devotion.
  spec stays =
    around.is_last_with_calf and greatest_need < (whale.nature.willingness + around.fondness) * 40
  claim stays == (result == Choice { task: :babysit, reason: :devotion })

  // Anyone else sees to her greater need from 50%, and joins her friend from 15%.
  claim if not stays and greatest_need >= 5000 {
    result.reason == :need and whale.need_for(result.task) == greatest_need
  }

  claim if not stays and greatest_need < 5000 {
    if whale.need_for(friends_lead) >= 1500 {
      result == Choice { task: friends_lead, reason: :friend }
    } else {
      result == Choice { task: :babysit, reason: :leisure }
    }
  }

  strongest: Task = if whale.hunger >= whale.tiredness { :dive } else { :rest }
  need = whale.need_for(strongest)
  if around.is_last_with_calf and need < limit_unasked(whale.nature.willingness, around.fondness) {
    return Choice { task: :babysit, reason: :devotion }
  }

  if need >= plain_need { return Choice { task: strongest, reason: :need } }
  if around.friends_task is some(task) and whale.need_for(task) >= slight_need {
    return Choice { task, reason: :friend }
  }

  Choice { task: :babysit, reason: :leisure }
}
