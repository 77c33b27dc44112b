// The stories that several files of tests begin from.
import ./clock { minutes_a_day, time_of_day }
import ./lineage { Lineage }

pub const orla = 0
pub const brine = 1
pub const marea = 2
pub const tansy = 3

// Lives on until the clock shows a time such as "19:05" on one of the calf's days, counting from 1.
pub fn live_until(edit story: Lineage, day: Int, time: Str) {
  while story.family.logbook.days.size + 1 != day or time_of_day(story.family.minute()) != time {
    _ = story.pass_minute()
  }
}

pub fn unguided_until(day: Int, time: Str) -> Lineage {
  var story = Lineage()
  live_until(edit story, day, time)
  story
}

// Tansy, Marea, Brine and Orla are asked to babysit in turn on the first two days, and never after.
pub fn turns_until(day: Int, time: Str) -> Lineage {
  var story = Lineage()
  for _ in 0..2 {
    for watch in 0..8 {
      story.suggest([tansy, marea, brine, orla][watch % 4], watch, :babysit)
    }

    for _ in 0..minutes_a_day { _ = story.pass_minute() }
  }

  live_until(edit story, day, time)
  story
}
