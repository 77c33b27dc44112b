// The stories that several files of tests begin from.
import ./clock { minutes_a_day, time_of_day }
import ./family { Family }
import ./lineage { Lineage }
import ./names { WhaleId }

pub const orla = 0
pub const brine = 1
pub const marea = 2
pub const tansy = 3
pub const coda = 4

// The usual order of sitters.
pub const turns: List<WhaleId> = [tansy, marea, brine, orla]

// Four sitters are asked to take today's watches in turn, twice round.
pub fn suggest_turns(edit family: Family, order: [WhaleId] = turns) {
  for watch in 0..8 { family.suggest(order[watch % 4], watch, :babysit) }
}

// The same, but each is also asked to rest, and then to dive, in the two watches before hers.
pub fn suggest_prepared_turns(edit family: Family, order: [WhaleId] = turns) {
  suggest_turns(edit family, order: order)
  for watch in 0..8 {
    family.suggest(order[watch % 4], (watch + 6) % 8, :rest)
    family.suggest(order[watch % 4], (watch + 7) % 8, :dive)
  }
}

// Returns her companion in each minute. Unlike in a Lineage, she never grows up.
pub fn live_for(edit family: Family, minutes: Int) -> ignorable List<WhaleId?> {
  var companions = List<WhaleId?>()
  for _ in 0..minutes { companions.push(family.pass_minute()) }
  companions
}

// Lives on until the clock shows a time such as "19:05" on one of the calf's days, counting from 1.
pub fn live_until(edit story: Lineage, day: Int, time: Str) {
  while story.family.logbook.days.size + 1 != day or time_of_day(story.family.minute()) != time {
    _ = story.pass_minute()
  }
}

pub fn live_until_grown(edit story: Lineage) {
  calf = story.family.calf.id
  while story.family.calf.id == calf { _ = story.pass_minute() }
}

// A new family that's given no suggestions, for however many childhoods this takes.
pub fn unguided_for(days: Int = 0, minutes: Int = 0) -> Lineage {
  var story = Lineage()
  story.pass_minutes(days * minutes_a_day + minutes)
  story
}

// The same, until a moment in the first calf's life.
pub fn unguided_until(day: Int, time: Str) -> Lineage {
  var story = Lineage()
  live_until(edit story, day, time)
  story
}

// The usual turns are suggested on the first two days, and never after.
pub fn turns_until(day: Int, time: Str) -> Lineage {
  var story = Lineage()
  for _ in 0..2 {
    suggest_turns(edit story.family)
    story.pass_minutes(minutes_a_day)
  }

  live_until(edit story, day, time)
  story
}
