// What a whale has been asked to do in each watch, and how that becomes a habit.
import json { Json }
import ./clock { minutes_a_watch, watches_a_day }

// A tie between tasks goes to the one that's listed first.
pub type Task = babysit | dive | rest
pub Task is Json

// An arrangement only counts as tried if she keeps it for this many minutes of its watch.
pub const minutes_to_count = 20

pub type Total = Int where 0 <= it <= minutes_a_watch

// For each task, the minutes of this watch in which it was suggested and she kept to it.
pub data Totals { babysit: Total = 0, dive: Total = 0, rest: Total = 0 }
pub Totals is Json

fn Totals.at(self, task: Task) -> edit Total {
  match task {
    :babysit => @babysit
    :dive => @dive
    :rest => @rest
  }
}

// The one arrangement that counts as kept, if any does.
fn Totals.most_kept(self) -> Task? {
  claim (result == Task.babysit) == (@babysit >= 20 and @babysit >= @dive and @babysit >= @rest)
  claim (result == Task.dive) == (@dive >= 20 and @dive > @babysit and @dive >= @rest)
  claim (result == Task.rest) == (@rest >= 20 and @rest > @babysit and @rest > @dive)

  Task.all.filter(task => @at(task) >= minutes_to_count).max_by(task => @at(task))
}

// One whale's part in one watch.
pub data Slot {
  suggestion: Task? = none,  // It's for today only.
  minutes_kept: Totals = Totals {},
  tried: Task? = none,  // Kept once, and not yet a habit.
  habit: Task? = none,
}

pub Slot is Json {
  version = 2
  fn upgrade(take old: SlotV1) -> Slot {
    var minutes_kept = Totals {}
    if old.suggestion is some(task) { minutes_kept.at(task) = old.minutes_kept }
    Slot { suggestion: old.suggestion, minutes_kept, tried: old.tried, habit: old.habit }
  }
}

// A slot in an older save, whose minutes all belong to the suggestion that stands.
data SlotV1 {
  suggestion: Task? = none,
  minutes_kept: Int where 0 <= it <= minutes_a_watch = 0,
  tried: Task? = none,
  habit: Task? = none,
}

pub SlotV1 is Json

pub type Routine = List<Slot> where it.size == watches_a_day

pub fn empty_routine() -> Routine { List.filled(watches_a_day, Slot {}) }

// What she means to do in this watch, if her needs allow.
pub fn Slot.plan(self) -> Task? {
  claim if @suggestion is not none { result == @suggestion }
  claim if @suggestion is none { result == @habit }

  if @suggestion is none { @habit } else { @suggestion }
}

pub fn Slot.is_repeatable(self) -> Bool { @tried is not none and @suggestion is none }

pub fn Slot.suggest(edit self, task: Task?) {
  // No press costs her anything that she has earned.
  claim identical(self, Slot { ..old self, suggestion: task })

  @suggestion = task
}

// Notes what she did for one minute of the watch.
pub fn Slot.note(edit self, task: Task) {
  claim @suggestion == old @suggestion and @tried == old @tried and @habit == old @habit

  // The minute is added to her task's total if that's the suggestion, and never to another.
  spec before = (old @minutes_kept).at(task)
  claim @minutes_kept.at(task)
    == (if @suggestion == task { min(before + 1, minutes_a_watch) } else { before })
  claim every other: Task {
    other == task or @minutes_kept.at(other) == (old @minutes_kept).at(other)
  }

  if @suggestion == task and @minutes_kept.at(task) < minutes_a_watch {
    @minutes_kept.at(task) += 1
  }
}

// Ends the watch. The same arrangement, kept twice running, becomes her habit.
pub fn Slot.close(edit self) {
  spec kept = (old @minutes_kept).most_kept()
  claim @suggestion is none and @minutes_kept == Totals {}
  claim @habit == (if kept is not none and kept == old @tried { kept } else { old @habit })
  claim @tried == (if kept is none { old @tried } else if kept == @habit { none } else { kept })

  // Leaving the family alone never makes a habit, or costs it one.
  claim if old @minutes_kept == (Totals {}) { @habit == old @habit and @tried == old @tried }

  if @minutes_kept.most_kept() is some(task) {
    if @tried == task { @habit = task }
    @tried = if @habit == task { none } else { task }
  }

  @suggestion = none
  @minutes_kept = Totals {}
}

// What a watch teaches her doesn't depend on what happens to be suggested as it ends.
pub proof fn last_press_changes_nothing(slot: Slot, task: Task?) {
  claim closed(Slot { ..slot, suggestion: task }) == closed(slot)
}

pub spec fn noted(slot: Slot, task: Task) -> Slot {
  var later = slot
  later.note(task)
  later
}

pub spec fn closed(slot: Slot) -> Slot {
  var ended = slot
  ended.close()
  ended
}
