// The family over the generations. Each calf grows up, and helps to mind the next.
import json { Json }
import ./family { Family, largest_family }
import ./clock { Watch, minutes_a_day }
import ./names { WhaleId }
import ./routine { Task }
import ./whale { Nature, Whale }

// Each day that we follow stands for a couple of years of her growing.
pub const days_of_childhood = 5

// How one calf's childhood turned out.
pub data Upbringing {
  calf: WhaleId,
  mentor: WhaleId,
  nature: Nature,
  minutes_with_mentor: Int,
  minutes_alone: Int,
  reach: Int,
  departed: WhaleId?,  // The elder whose place she took, if the family was full.
}

pub Upbringing is Json

pub data Lineage { family: Family, raised: List<Upbringing> }
pub Lineage is Json

pub fn Lineage.new() -> Lineage { Lineage { family: Family(), raised: [] } }

pub fn Lineage.suggest(edit self, id: WhaleId, watch: Watch, task: Task?) {
  @family.suggest(id, watch, task)
}

// Lives through one minute, and returns the companion that it was credited to.
pub fn Lineage.pass_minute(edit self) -> WhaleId? {
  companion = @family.pass_minute()
  if @family.logbook.days.size >= days_of_childhood and mentor(@family) is some(closest) {
    @raised.push(upbringing(@family, closest))
    @family = next_generation(@family, closest)
  }

  companion
}

// The relative who has spent the most minutes with the calf, once any has. A tie goes to the elder.
pub fn mentor(family: Family) -> Whale? {
  claim (result is none)
    == not family.whales.any(whale => family.logbook.minutes_with(whale.id) > 0)
  claim if result is some(closest) {
    family.whales.any(whale => identical(whale, closest)) and every whale in family.whales {
      family.logbook.minutes_with(whale.id) <= family.logbook.minutes_with(closest.id)
    }
  }

  // She never takes after a whale she hasn't been with.
  claim if result is some(closest) { family.logbook.minutes_with(closest.id) > 0 }

  leader = try family.whales.max_by(whale => family.logbook.minutes_with(whale.id))
  if family.logbook.minutes_with(leader.id) > 0 { leader } else { none }
}

fn departing(family: Family) -> WhaleId? {
  if family.whales.size == largest_family { family.whales[0].id } else { none }
}

fn upbringing(family: Family, closest: Whale) -> Upbringing {
  Upbringing {
    calf: family.calf.id,
    mentor: closest.id,
    nature: closest.nature,
    minutes_with_mentor: family.logbook.minutes_with(closest.id),
    minutes_alone: family.logbook.minutes_with(none),
    reach: family.calf.reach,
    departed: departing(family),
  }
}

// The calf joins the adults. If there are already five, she takes the eldest's place, along with
// her friends and her turns, so that the family's habits have no gap in them.
fn next_generation(take family: Family, closest: Whale) -> Family {
  proved require mentor(family) == closest
  spec grown = result.whales[result.whales.size - 1]
  claim grown.id == family.calf.id and grown.nature == closest.nature

  // Those who stay keep their natures and their habits.
  claim result.whales.size == largest_family
  claim every i in 0..4 {
    spec before = family.whales[family.whales.size - 4 + i]
    identical(result.whales[i], Whale { ..before, friend: result.whales[i].friend })
  }

  var whales = family.whales
  var adult = Whale { id: family.calf.id, nature: closest.nature, friend: closest.id }
  if whales.size == largest_family {
    elder = whales.remove(0)
    adult.routine = elder.routine
    if adult.friend == elder.id { adult.friend = elder.friend }
    for edit whale in whales {
      if whale.friend == elder.id { whale.friend = adult.id }
    }
  }

  whales.push(adult)
  Family.with_newborn(whales, family.calf.id + 1)
}
