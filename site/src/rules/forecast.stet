// What the rest of today will bring if nothing more is suggested. The rules have no chance in them,
// so this is exact.
import ./body { Depth }
import ./clock { Minute, minutes_a_day }
import ./family { Family }
import ./logbook { Day }

pub data Glimpse { depth: Depth, is_napping: Bool }

pub data Forecast {
  from: Minute,
  day: Day,                     // All of today, including the part that has already happened.
  whales: List<List<Glimpse>>,  // For each whale, a glimpse of each minute that's still to come.
}

pub fn Forecast.new(take family: Family) -> Forecast {
  from = family.minute()
  var whales = List.filled(family.whales.size, List<Glimpse>())
  for _ in from..minutes_a_day {
    _ = family.pass_minute()
    for position, whale in family.whales {
      whales[position].push(Glimpse { depth: whale.body.depth, is_napping: whale.is_napping() })
    }
  }

  day = family.logbook.days.last() else panic("a day has just ended")
  Forecast { from, day, whales }
}

// Minutes on end in which she's alone, or frightened.
pub data Stretch { start: Int, minutes: Int }

// The calf's next stretch alone, or what's left of the one that she's in.
pub fn Forecast.next_stretch_alone(self, now: Minute) -> Stretch? {
  var end = 0
  for spell in @day.spells {
    start = max(end, now)
    end += spell.minutes
    if spell.companion is none and end > now { return Stretch { start, minutes: end - start } }
  }

  none
}

// Each unbroken stretch of today in which she's frightened, past or to come.
pub fn Forecast.frights(self) -> List<Stretch> {
  var stretches = List<Stretch>()
  for minute in @day.frights {
    if stretches.last() is some(last) and last.start + last.minutes == minute {
      stretches[stretches.size - 1].minutes += 1
    } else {
      stretches.push(Stretch { start: minute, minutes: 1 })
    }
  }

  stretches
}
