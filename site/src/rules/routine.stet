// What a whale has been asked to do in each watch, and how that becomes a habit.
import json { Json }
import ./clock { minutes_a_watch, watches_a_day }

pub type Task = babysit | dive | rest
pub Task is Json

// An arrangement only counts as tried if she keeps it for this many minutes of its watch.
pub const minutes_to_count = 20

// One whale's part in one watch.
pub data Slot {
  suggestion: Task? = none,  // It's for today only.
  minutes_kept: Int where 0 <= it <= minutes_a_watch = 0,
  tried: Task? = none,  // Kept once, and not yet a habit.
  habit: Task? = none,
}

pub Slot is Json

pub type Routine = List<Slot> where it.size == watches_a_day

pub fn empty_routine() -> Routine { List.filled(watches_a_day, Slot {}) }

// What she means to do in this watch, if her needs allow.
pub fn Slot.plan(self) -> Task? {
  if @suggestion is none { @habit } else { @suggestion }
}

pub fn Slot.is_repeatable(self) -> Bool { @tried is not none and @suggestion is none }

pub fn Slot.suggest(edit self, task: Task?) {
  // No press costs her anything that she has earned.
  claim identical(self, Slot { ..old self, suggestion: task })

  if task != @suggestion { @minutes_kept = 0 }
  @suggestion = task
}

// Notes what she did for one minute of the watch.
pub fn Slot.note(edit self, task: Task) {
  claim @suggestion == old @suggestion and @tried == old @tried and @habit == old @habit
  claim @minutes_kept <= old @minutes_kept + (if @suggestion == task { 1 } else { 0 })

  if @suggestion == task and @minutes_kept < minutes_a_watch { @minutes_kept += 1 }
}

// Ends the watch. The same arrangement, kept twice running, becomes her habit.
pub fn Slot.close(edit self) {
  spec kept = if old @minutes_kept >= minutes_to_count { old @suggestion } else { none }
  claim @suggestion is none and @minutes_kept == 0
  claim @habit == (if kept is not none and kept == old @tried { kept } else { old @habit })
  claim @tried == (if kept is none { old @tried } else if kept == @habit { none } else { kept })

  // Leaving the family alone never costs it a habit.
  claim if old @suggestion is none { @habit == old @habit }

  if @suggestion is some(task) and @minutes_kept >= minutes_to_count {
    if @tried == task { @habit = task }
    @tried = if @habit == task { none } else { task }
  }

  @suggestion = none
  @minutes_kept = 0
}

// What a watch teaches her doesn't depend on what happens to be suggested as it ends.
pub proof fn last_press_changes_nothing(slot: Slot, task: Task?) {
  claim closed(Slot { ..slot, suggestion: task }) == closed(slot)
}

spec fn closed(slot: Slot) -> Slot {
  var ended = slot
  ended.close()
  ended
}
