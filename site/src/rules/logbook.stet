// The record of who was with the calf, minute by minute.
import ./clock { minutes_a_day }
import ./names { WhaleId }

// An unbroken stretch with one companion, or with none.
pub data Spell { companion: WhaleId?, minutes: Int } where 1 <= minutes <= minutes_a_day

pub type Day { pub readonly spells: List<Spell>, pub readonly length: Int }
  claim 0 <= @length <= minutes_a_day
  // The spells cover the day so far, with no minute left out or counted twice.
  claim @length == @spells.sum(spell => spell.minutes)

pub fn Day.new() -> Day { Day { spells: [], length: 0 } }

pub fn Day.is_over(self) -> Bool { @length == minutes_a_day }

pub fn Day.minutes_with(self, companion: WhaleId?) -> Int {
  @spells.sum(spell => if spell.companion == companion { spell.minutes } else { 0 })
}

pub fn Day.minutes_alone(self) -> Int { @minutes_with(none) }

// Who was with her in the latest minute.
pub fn Day.last_companion(self) -> WhaleId? { (try @spells.last()).companion }

// Gives the next minute to one companion, or marks it as alone.
pub fn Day.credit(edit self, companion: WhaleId?) {
  require not @is_over()
  claim @length == old @length + 1
  claim @last_companion() == companion
  claim @minutes_with(companion) == old @minutes_with(companion) + 1
  claim every other: WhaleId? {
    other == companion or @minutes_with(other) == old @minutes_with(other)
  }

  if @spells.last() is some(spell) and spell.companion == companion {
    @spells[@spells.size - 1].minutes += 1
  } else {
    @spells.push(Spell { companion, minutes: 1 })
  }

  @length += 1
}

pub fn minutes_with(days: [Day], companion: WhaleId?) -> Int {
  days.sum(day => day.minutes_with(companion))
}
