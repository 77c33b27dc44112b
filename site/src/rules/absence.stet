// The family lives on while the player is away, at the pace of the real clock.
import ./clock { minutes_a_day }
import ./family { Family }
import ./lineage { Lineage }
import ./names { first_calf }

// A reload or a glance at another tab doesn't count as being away.
const shortest_absence = 15

pub data Absence {
  minutes: Int,
  minutes_alone: Int,
  minutes_frightened: Int?,  // It's none if no part of a visit fell within the absence.
  has_calf_grown: Bool,
}

// No more than a day passes, so that a holiday can't cost the player a whole childhood.
pub fn minutes_missed(real_minutes: Int) -> Int {
  claim if 15 <= real_minutes <= 1440 { result == real_minutes }
  claim if real_minutes < 15 { result == 0 }
  claim if real_minutes > 1440 { result == 1440 }

  if real_minutes < shortest_absence { 0 } else { min(real_minutes, minutes_a_day) }
}

// It's at its first calf's first minute, with no suggestion standing.
spec fn is_as_it_began(family: Family) -> Bool {
  family.calf.id == 4 and family.logbook.length() == 0 and every whale in family.whales {
    every slot in whale.routine { slot.suggestion is none }
  }
}

pub fn live_through(edit story: Lineage, time_away: Duration) -> Absence? {
  // A family waits for as long as it's as it began, and no other does.
  spec waits = is_as_it_began(old story.family)
  spec missed = if waits { 0 } else { minutes_missed(time_away.ms() / 60_000) }
  claim (result is none) == (missed == 0)
  claim if result is none { identical(story, old story) }
  claim if result is some(absence) {
    absence.minutes == missed and 0 <= absence.minutes_alone <= missed
  }

  minutes = minutes_missed(time_away.ms() / 60_000)
  if minutes == 0 or not has_begun(story.family) { return none }

  raised_before = story.raised.size
  var minutes_alone = 0, minutes_frightened: Int? = none
  for _ in 0..minutes {
    if story.pass_minute() is none { minutes_alone += 1 }
    if story.family.logbook.today.plight() is some(plight) {
      minutes_frightened = (minutes_frightened else 0) + (if plight == :frightened { 1 } else { 0 })
    }
  }

  Absence {
    minutes,
    minutes_alone,
    minutes_frightened,
    has_calf_grown: story.raised.size > raised_before,
  }
}

fn has_begun(family: Family) -> Bool {
  family.calf.id != first_calf
    or family.logbook.length() > 0
    or family.whales.any(whale => whale.routine.any(slot => slot.suggestion is not none))
}

expect [-600, 14, 15, 1441, 999_999_999].map(minutes_missed) == [0, 0, 15, 1440, 1440]
