// The family over the generations. Each calf grows up, and helps to mind the next.
import json { Json }
import ./body { is_honest_minute }
import ./family { Family, after_minute, keeps_timetable, largest_family, will_surface_in_time }
import ./clock { Watch, days_of_childhood, minutes_a_day }
import ./courage { Courage, courage_from }
import ./names { WhaleId, next_born }
import ./logbook { Day, Logbook }
import ./routine { Slot, Task }
import ./whale { Nature, Whale }

// How one calf's childhood turned out.
pub data Upbringing {
  calf: WhaleId,
  mentor: WhaleId,
  nature: Nature,
  minutes_with_mentor: Int,
  minutes_alone: Int,
  reach: Int,
  departed: WhaleId?,        // The elder whose place she took, if the family was full.
  days: List<Day> = [],      // There are none if she was already grown in an older save.
  courage: Courage? = none,  // It's none if she grew up before there were orcas.
  minutes_frightened: Int = 0,
}

pub Upbringing is Json

pub data Lineage { family: Family, raised: List<Upbringing> }
pub Lineage is Json

pub fn Lineage.new() -> Lineage {
  claim will_surface_in_time(result.family) and keeps_timetable(result.family)

  Lineage { family: Family(), raised: [] }
}

pub fn Lineage.suggest(edit self, id: WhaleId, watch: Watch, task: Task?) {
  claim identical(self, Lineage {
    ..old self,
    family: with_suggestion(old @family, id, watch, task),
  })

  @family.suggest(id, watch, task)
}

spec fn with_suggestion(family: Family, id: WhaleId, watch: Watch, task: Task?) -> Family {
  var asked = family
  asked.suggest(id, watch, task)
  asked
}

// Lives through one minute, and returns the companion that it was credited to.
pub fn Lineage.pass_minute(edit self) -> WhaleId? {
  // Only a count that outgrows an Int could stop the clock, whatever story was played or loaded.
  claim never panics except [Logbook.minutes_with, next_born]

  spec lived = after_minute(old @family)
  spec is_grown = lived.logbook.length() >= 5 * 1440
    and lived.whales.any(whale => lived.logbook.minutes_with(whale.id) > 0)

  // Until she's grown, it's the family's minute and nothing more, with all that's claimed of that.
  claim result == lived.companion
  claim if not is_grown { identical(self, Lineage { ..old self, family: lived }) }

  // Then she takes after her closest relative, and the diary gains a true entry.
  claim if is_grown {
    @raised.size == old @raised.size + 1
      and identical(@raised[..@raised.size - 1], old @raised[..])
      and any closest in lived.whales {
        is_closest(closest, lived)
          and is_next_generation(@family, lived, closest)
          and is_true_entry(@raised[@raised.size - 1], lived, closest)
      }
  }

  // At her fifth dawn, the entry has five whole days, and they add up to its figures.
  claim if is_grown and lived.logbook.length() == 5 * 1440 {
    spec entry = @raised[@raised.size - 1]
    entry.days.size == 5
      and entry.days.all(day => day.length == 1440)
      and entry.days.sum(day => day.minutes_with(entry.mentor)) == entry.minutes_with_mentor
      and entry.days.sum(day => day.minutes_with(none)) == entry.minutes_alone
      and entry.days.sum(day => day.minutes_frightened()) == entry.minutes_frightened
  }

  // Growing up or not, no adult who stays escapes the rules of breath, or changes her nature or
  // her courage.
  spec departures = if is_grown and lived.whales.size == 5 { 1 } else { 0 }
  claim every i in departures..old @family.whales.size {
    spec before = old @family.whales[i]
    spec after = @family.whales[i - departures]
    (after.id, after.nature, after.courage) == (before.id, before.nature, before.courage)
      and is_honest_minute(before.body, after.body)
  }

  // Nor does the calf jump, in this minute or any later one, even as she grows up.
  claim if will_surface_in_time(old @family) {
    spec her_depth = if is_grown { @family.whales[4].body.depth } else { @family.calf.body.depth }
    (her_depth - old @family.calf.body.depth).abs() <= 80 and will_surface_in_time(@family)
  }

  // The minute is in the logbook that's kept, or in the one from which her entry is written.
  claim lived.logbook.minutes_with(result) == old @family.logbook.minutes_with(result) + 1

  companion = @family.pass_minute()
  if @family.logbook.days.size >= days_of_childhood and mentor(@family) is some(closest) {
    @raised.push(upbringing(@family, closest))
    @family = next_generation(@family, closest)
  }

  companion
}

pub fn Lineage.pass_minutes(edit self, minutes: Int) {
  claim keeps_diary(old self, self)

  // The diary and the adults only change when a calf grows up.
  claim if @raised.size == old @raised.size {
    identical(@raised, old @raised) and has_same_adults(old @family, @family)
  }

  for _ in 0..minutes {
    invariant keeps_diary(old self, self)
    invariant if @raised.size == old @raised.size {
      identical(@raised, old @raised) and has_same_adults(old @family, @family)
    }

    _ = @pass_minute()
  }
}

pub spec fn keeps_diary(before: Lineage, after: Lineage) -> Bool {
  before.raised.size <= after.raised.size
    and every i, entry in before.raised { identical(after.raised[i], entry) }
}

pub spec fn has_same_adults(before: Family, after: Family) -> Bool {
  before.whales.size == after.whales.size and every i, whale in after.whales {
    spec was = before.whales[i]
    (whale.id, whale.nature, whale.courage) == (was.id, was.nature, was.courage)
  }
}

// She has been with the calf. Nobody has more minutes with her, and no elder has as many.
spec fn is_closest(closest: Whale, family: Family) -> Bool {
  most = family.logbook.minutes_with(closest.id)
  most > 0 and every whale in family.whales {
    minutes = family.logbook.minutes_with(whale.id)
    minutes < most or (minutes == most and whale.id >= closest.id)
  }
}

// The relative who has spent the most minutes with the calf, once any has. A tie goes to the elder.
pub fn mentor(family: Family) -> Whale? {
  claim (result is none)
    == not family.whales.any(whale => family.logbook.minutes_with(whale.id) > 0)
  claim if result is some(closest) {
    family.whales.any(whale => identical(whale, closest)) and every whale in family.whales {
      family.logbook.minutes_with(whale.id) <= family.logbook.minutes_with(closest.id)
    }
  }

  claim if result is some(closest) { is_closest(closest, family) }

  leader = try family.whales.max_by(whale => family.logbook.minutes_with(whale.id))
  if family.logbook.minutes_with(leader.id) > 0 { leader } else { none }
}

// The courage that the calf's totals so far would give her.
pub fn earned_courage(family: Family) -> Courage {
  courage_from(family.logbook.minutes_frightened(), family.logbook.minutes_with(none))
}

fn departing(family: Family) -> WhaleId? {
  if family.whales.size == largest_family { family.whales[0].id } else { none }
}

spec fn is_true_entry(entry: Upbringing, childhood: Family, closest: Whale) -> Bool {
  (entry.calf, entry.reach) == (childhood.calf.id, childhood.calf.reach)
    and (entry.mentor, entry.nature) == (closest.id, closest.nature)
    and entry.minutes_with_mentor == childhood.logbook.minutes_with(closest.id)
    and entry.minutes_alone == childhood.logbook.minutes_with(none)
    and entry.minutes_frightened == childhood.logbook.minutes_frightened()
    and entry.courage == courage_from(entry.minutes_frightened, entry.minutes_alone)
    and identical(entry.days, childhood.logbook.days)
    and if childhood.whales.size == 5 {
      entry.departed == childhood.whales[0].id
    } else {
      entry.departed is none
    }
}

fn upbringing(family: Family, closest: Whale) -> Upbringing {
  claim is_true_entry(result, family, closest)

  Upbringing {
    calf: family.calf.id,
    mentor: closest.id,
    nature: closest.nature,
    minutes_with_mentor: family.logbook.minutes_with(closest.id),
    minutes_alone: family.logbook.minutes_with(none),
    reach: family.calf.reach,
    departed: departing(family),
    days: family.logbook.days,
    courage: earned_courage(family),
    minutes_frightened: family.logbook.minutes_frightened(),
  }
}

spec fn is_next_generation(after: Family, before: Family, closest: Whale) -> Bool {
  if after.whales.size != 5 { return false }
  grown = after.whales[4]
  is_full = before.whales.size == 5
  takes_after_her = grown.id == before.calf.id and grown.nature == closest.nature
  has_own_courage = grown.courage
    == courage_from(before.logbook.minutes_frightened(), before.logbook.minutes_with(none))
  is_fresh = grown.body.depth == 0 and grown.hunger == 0 and grown.tiredness == 0

  // She has all eight of the eldest's watches if she takes her place, and otherwise no habits.
  has_her_turns = every watch, slot in grown.routine {
    slot == (if is_full { before.whales[0].routine[watch] } else { Slot {} })
  }

  // Those who stay keep their natures, their courage and their habits.
  others_stay = every i in 0..4 {
    stayer = before.whales[before.whales.size - 4 + i]
    has_lost_friend = is_full and stayer.friend == before.whales[0].id
    identical(after.whales[i], Whale {
      ..stayer,
      friend: if has_lost_friend { grown.id } else { stayer.friend },
    })
  }

  has_newborn =
    after.logbook.length() == 0 and after.calf.body.depth == 0 and after.calf.reach == 80
  orcas_carry_on = after.calf.id == before.calf.id + 1 and keeps_timetable(after)
  takes_after_her
    and has_own_courage
    and is_fresh
    and has_her_turns
    and others_stay
    and has_newborn
    and orcas_carry_on
}

// The calf joins the adults. If there are already five, she takes the eldest's place, along with
// her friends and her turns, so that the family's habits have no gap in them.
fn next_generation(take family: Family, closest: Whale) -> Family {
  proved require mentor(family) == closest
  claim is_next_generation(result, family, closest)

  var whales = family.whales
  var adult = Whale {
    id: family.calf.id,
    nature: closest.nature,
    friend: closest.id,
    courage: earned_courage(family),
  }

  if whales.size == largest_family {
    elder = whales.remove(0)
    adult.routine = elder.routine
    if adult.friend == elder.id { adult.friend = elder.friend }
    for edit whale in whales {
      if whale.friend == elder.id { whale.friend = adult.id }
    }
  }

  whales.push(adult)
  Family.with_newborn(whales, next_born(family.calf.id))
}
