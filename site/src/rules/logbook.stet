// The record of who was with the calf, minute by minute.
import json { Json }
import ./clock { minutes_a_day }
import ./names { WhaleId }
import ./orcas { Arrival }

// An unbroken stretch with one companion, or with none.
pub data Spell { companion: WhaleId?, minutes: Int } where 1 <= minutes <= minutes_a_day
pub Spell is Json

pub type Day {
  pub readonly spells: List<Spell>,
  pub readonly length: Int,
  pub readonly orcas: Arrival? = none,  // It's set at dawn, so an older save's days have none.
}
  claim 0 <= @length <= minutes_a_day
  // The spells cover the day so far, with no minute left out or counted twice.
  claim @length == @spells.sum(spell => spell.minutes)

pub Day is Json

fn Day.new(orcas: Arrival?) -> Day { Day { spells: [], length: 0, orcas } }

fn Day.is_over(self) -> Bool { @length == minutes_a_day }

pub fn Day.minutes_with(self, companion: WhaleId?) -> Int {
  claim 0 <= result <= @length

  @spells.sum(spell => if spell.companion == companion { spell.minutes } else { 0 })
}

pub fn Day.minutes_alone(self) -> Int { @minutes_with(none) }

// Gives the next minute to one companion, or marks it as alone.
fn Day.credit(edit self, companion: WhaleId?) {
  require not @is_over()
  claim @length == old @length + 1 and @orcas == old @orcas
  claim @spells.last() is some(latest) and latest.companion == companion
  claim @minutes_with(companion) == old @minutes_with(companion) + 1
  claim every other: WhaleId? {
    other == companion or @minutes_with(other) == old @minutes_with(other)
  }

  if @spells.last() is some(spell) and spell.companion == companion {
    @spells[@spells.size - 1].minutes += 1
  } else {
    @spells.push(Spell { companion, minutes: 1 })
  }

  @length += 1
}

// The calf's whole life. It's also the family's clock, so time can't pass without being credited.
pub type Logbook { pub readonly days: List<Day>, pub readonly today: Day }
  claim @today.length < minutes_a_day
  claim every day in @days { day.length == minutes_a_day }

pub Logbook is Json

pub fn Logbook.new(orcas: Arrival?) -> Logbook { Logbook { days: [], today: Day(orcas) } }

pub fn Logbook.length(self) -> Int { @days.size * minutes_a_day + @today.length }

pub fn Logbook.minutes_with(self, companion: WhaleId?) -> Int {
  @days.sum(day => day.minutes_with(companion)) + @today.minutes_with(companion)
}

pub fn Logbook.credit(edit self, companion: WhaleId?, tomorrows_orcas: Arrival?) {
  claim @length() == old @length() + 1
  claim @minutes_with(companion) == old @minutes_with(companion) + 1
  claim every other: WhaleId? {
    other == companion or @minutes_with(other) == old @minutes_with(other)
  }

  claim @today.orcas == (if @today.length == 0 { tomorrows_orcas } else { old @today.orcas })

  @today.credit(companion)
  if @today.is_over() { @days.push(replace(edit @today, Day(tomorrows_orcas))) }
}
