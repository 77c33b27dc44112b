// The record of who was with the calf, minute by minute.
import json { Json }
import ./clock { Minute, minutes_a_day }
import ./names { WhaleId }
import ./orcas { Arrival, is_visiting }

// An unbroken stretch with one companion, or with none.
pub data Spell { companion: WhaleId?, minutes: Int } where 1 <= minutes <= minutes_a_day
pub Spell is Json

pub type Day {
  pub readonly spells: List<Spell>,
  pub readonly length: Int,
  pub readonly orcas: Arrival? = none,      // It's set at dawn, so an older save's days have none.
  pub readonly frights: List<Minute> = [],  // Each minute in which she was frightened.
}
  claim 0 <= @length <= minutes_a_day
  // The spells cover the day so far, with no minute left out or counted twice.
  claim @length == @spells.sum(spell => spell.minutes)
  // Only orcas frighten her, and no minute counts twice.
  claim every minute in @frights { minute < @length and is_visiting(@orcas, minute) }
  claim every i in 1..@frights.size { @frights[i - 1] < @frights[i] }

pub Day is Json

fn Day.new(orcas: Arrival?) -> Day { Day { spells: [], length: 0, orcas, frights: [] } }

fn Day.is_over(self) -> Bool { @length == minutes_a_day }

pub fn Day.minutes_with(self, companion: WhaleId?) -> Int {
  claim 0 <= result <= @length

  @spells.sum(spell => if spell.companion == companion { spell.minutes } else { 0 })
}

pub fn Day.minutes_alone(self) -> Int { @minutes_with(none) }

pub fn Day.minutes_frightened(self) -> Int { @frights.size }

// How she fares in a minute of a visit.
pub type Plight = safe | frightened

// This is about the minute that has just passed, and is none if no orcas were there.
pub fn Day.plight(self) -> Plight? {
  if not is_visiting(@orcas, @length - 1) { return none }
  if @frights.last() is some(minute) and minute == @length - 1 { :frightened } else { :safe }
}

// Gives the next minute to one companion, or marks it as alone, and notes any fright.
fn Day.credit(edit self, companion: WhaleId?, is_ringed: Bool) {
  require not @is_over()
  spec is_fright = is_visiting(old @orcas, old @length) and not is_ringed
  claim @frights == old @frights + (if is_fright { [old @length] } else { [] })
  claim @length == old @length + 1 and @orcas == old @orcas
  claim @spells.last() is some(latest) and latest.companion == companion
  claim @minutes_with(companion) == old @minutes_with(companion) + 1
  claim every other: WhaleId? {
    other == companion or @minutes_with(other) == old @minutes_with(other)
  }

  if @spells.last() is some(spell) and spell.companion == companion {
    @spells[@spells.size - 1].minutes += 1
  } else {
    @spells.push(Spell { companion, minutes: 1 })
  }

  if is_visiting(@orcas, @length) and not is_ringed { @frights.push(@length) }
  @length += 1
}

// The calf's whole life. It's also the family's clock, so time can't pass without being credited.
pub type Logbook { pub readonly days: List<Day>, pub readonly today: Day }
  claim @today.length < minutes_a_day
  claim every day in @days { day.length == minutes_a_day }

pub Logbook is Json

pub fn Logbook.new(orcas: Arrival?) -> Logbook { Logbook { days: [], today: Day(orcas) } }

pub fn Logbook.length(self) -> Int { @days.size * minutes_a_day + @today.length }

pub fn Logbook.minutes_with(self, companion: WhaleId?) -> Int {
  @days.sum(day => day.minutes_with(companion)) + @today.minutes_with(companion)
}

pub fn Logbook.minutes_frightened(self) -> Int {
  @days.sum(day => day.minutes_frightened()) + @today.minutes_frightened()
}

pub fn Logbook.credit(edit self, companion: WhaleId?, is_ringed: Bool, tomorrows_orcas: Arrival?) {
  claim @length() == old @length() + 1
  claim @minutes_with(companion) == old @minutes_with(companion) + 1
  claim every other: WhaleId? {
    other == companion or @minutes_with(other) == old @minutes_with(other)
  }

  spec is_visit = is_visiting(old @today.orcas, old @today.length)
  spec is_fright = is_visit and not is_ringed
  claim @minutes_frightened() == old @minutes_frightened() + (if is_fright { 1 } else { 0 })
  claim (@today.plight() is not none) == is_visit
  claim (@today.plight() == Plight.frightened) == is_fright
  claim @today.orcas == (if @today.length == 0 { tomorrows_orcas } else { old @today.orcas })

  @today.credit(companion, is_ringed)
  if @today.is_over() { @days.push(replace(edit @today, Day(tomorrows_orcas))) }
}
