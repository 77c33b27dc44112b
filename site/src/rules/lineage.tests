import ./choice { Surroundings, choose }
import ./clock { minutes_a_day, watches_a_day }
import ./company { is_company }
import ./routine { Slot }
import ./stories {
  brine, coda, live_until, live_until_grown, marea, orla, suggest_turns, tansy, turns_until,
  unguided_for,
}

const minutes_of_childhood = days_of_childhood * minutes_a_day

// The favorite is asked to babysit all day, and the others are sent off to hunt.
fn raised_by(favorite: WhaleId) -> Lineage {
  var lineage = Lineage()
  for _ in 0..days_of_childhood {
    for id in 0..4 {
      for watch in 0..watches_a_day {
        lineage.suggest(id, watch, if id == favorite { :babysit } else { :dive })
      }
    }

    lineage.pass_minutes(minutes_a_day)
  }

  lineage
}

test "the calf grows up to hunt and to mind like whoever was with her most" {
  for (favorite, hunting_depth, willingness) in [(0, 1200, 55), (1, 1400, 15), (3, 800, 80)] {
    lineage = raised_by(favorite)
    adult = lineage.family.whales[4]
    expect (adult.name(), adult.friend) == ("Coda", favorite)
    expect adult.nature == Nature { hunting_depth, willingness }
    expect lineage.raised.map(it => (it.mentor, it.nature)) == [(favorite, adult.nature)]
    expect lineage.family.calf.name() == "Wren" and lineage.family.logbook.length() == 0
  }
}

test "she's a calf until the last minute of her fifth day" {
  var lineage = unguided_for(minutes: 7199)
  expect lineage.raised.is_empty()
  _ = lineage.pass_minute()
  expect lineage.raised.size == 1
}

// The sitters take turns on this calf's first day, and she then lives for so many minutes.
fn after_turns(calf: Str, order: [WhaleId], minutes: Int) -> Lineage {
  var lineage = Lineage()
  while lineage.family.calf.name() != calf { lineage.pass_minutes(minutes_of_childhood) }
  suggest_turns(edit lineage.family, order: order)
  lineage.pass_minutes(minutes)
  lineage
}

test "she doesn't jump out of the deep as she grows up" {
  var lineage = after_turns("Coda", [orla, tansy, marea, brine], 7199)
  depth = lineage.family.calf.body.depth
  _ = lineage.pass_minute()
  expect depth - lineage.family.whales[4].body.depth <= 80
}

// Her depth as the clock shows each minute from 05:29 to 05:59 on day 5, and then her entry.
fn last_half_hour(calf: Str, order: [WhaleId]) -> (List<Int>, Upbringing) {
  var lineage = after_turns(calf, order, 7169), depths = List<Int>()
  while lineage.family.calf.name() == calf {
    depths.push(lineage.family.calf.body.depth)
    _ = lineage.pass_minute()
  }

  (depths, lineage.raised[lineage.raised.size - 1])
}

test "from 05:30 on her fifth day, she starts no dive" {
  // She'd have been under water at 05:58, and at 05:31.
  (order, reach) = each(([orla, tansy, marea, brine], 492), ([orla, brine, marea, tansy], 487))
  (depths, entry) = last_half_hour("Coda", order.map(id => WhaleId(id)))
  expect depths == List.filled(31, 0) and entry.reach == reach
}

// It's Wren's, since orcas keep Coda up until 05:30 on her fifth day.
test "a dive that's under way at 05:30 on her fifth day goes on as usual" {
  order: List<WhaleId> = [brine, coda, marea, coda]
  (depths, entry) = last_half_hour("Wren", order)
  expect depths[..2] == [0, 40] and after_turns("Wren", order, 7170).family.companion == coda

  // Her last minute under water is 05:46.
  expect depths.find_last_where(depth => depth > 0) == 46 - 29 and entry.reach == 476
}

// What her entry says of her, which has to agree with the adult that she has become.
fn outcome(take story: Lineage) -> (Int, Int, WhaleId, Courage) {
  live_until_grown(edit story)
  (entry, adult) = (story.raised[0], story.family.whales[4])
  expect entry.courage == adult.courage and adult.nature == story.family.whales[entry.mentor].nature
  (entry.minutes_frightened, entry.minutes_alone, entry.mentor, adult.courage)
}

test "with no suggestions she takes after bold Orla, but grows up timid" {
  expect outcome(Lineage()) == (39, 568 + 477 + 605 + 423 + 491, orla, :timid)
}

test "with turns alone, she grows up steady" {
  expect outcome(turns_until(3, "06:00")) == (53, 4 * 60 + 22, tansy, :steady)
}

test "with turns, and a sitter more for two of the visits, she grows up bold" {
  var story = turns_until(4, "06:00")
  story.suggest(marea, 4, :babysit)
  live_until(edit story, 5, "06:00")
  expect story.family.logbook.minutes_frightened() == 0
  story.suggest(brine, 7, :babysit)
  expect outcome(story) == (6, 5 * 60 + 21, orla, :bold)
}

test "a tie goes to the elder" {
  var family = Family()
  expect family.pass_minute() == 3 and mentor(family)?.name() == "Tansy"
  family.suggest(3, 0, :dive)
  while family.pass_minute() is none {}
  expect family.whales.map(whale => family.logbook.minutes_with(whale.id)) == [0, 1, 0, 1]
  expect mentor(family)?.name() == "Brine"
}

test "a newborn takes after nobody" {
  expect mentor(Family()) is none and mentor(raised_by(3).family) is none
}

test "however the adults are sent away, she has someone to take after within a day" (
  is_diving: [[Bool; watches_a_day]; 4],
) {
  var lineage = Lineage()
  for id, watches in is_diving {
    for watch, dives in watches {
      lineage.suggest(id, watch, if dives { :dive } else { :rest })
    }
  }

  lineage.pass_minutes(minutes_a_day)
  expect mentor(lineage.family) is not none
}

// The first calf has no fed and rested whale beside her, so this tries all that Brine could be
// told, or see her friend do, in each minute. A calf who was alone for five days would grow up
// late, and not at dawn, where the clock, the forecast and the diary expect it.
test "no run of suggestions keeps Brine from the first calf for 36 minutes" {
  options = [none, some(Task.babysit), some(Task.dive), some(Task.rest)]
  var still_away = Set.of([Family().whales[brine]])
  for _ in 0..36 {
    var next = Set<Whale>()
    for whale in still_away {
      for suggestion in options {
        for friends_task in options {
          around = Surroundings { slot: Slot { suggestion }, friends_task }
          var later = Whale { ..whale, choice: choose(whale, around) }
          later.act(0, false)
          if not is_company(later, 0) { next.add(later) }
        }
      }
    }

    still_away = next
  }

  expect still_away.is_empty()
}

test "in a full family, the grown calf takes over the eldest's habits" {
  var lineage = raised_by(0)
  lineage.pass_minutes(minutes_of_childhood)
  expect lineage.raised[1].departed == 0
  expect lineage.family.whales.map(whale => whale.id) == [1, 2, 3, 4, 5]
  expect lineage.family.whales[4].routine.any(slot => slot.habit == Task.babysit)
}

test "each of the eldest's eight watches passes to the grown calf as it stands" {
  var lineage = unguided_for(days: 2 * days_of_childhood - 3)

  // Orla sits in every other watch, and hunts or naps between. Her last day's 03:00 is different.
  tasks = [Task.babysit, :dive, :babysit, :rest, :babysit, :dive, :babysit, :dive]
  for day in 0..3 {
    for watch, task in tasks {
      lineage.suggest(0, watch, if day == 2 and watch == 7 { :babysit } else { task })
    }

    lineage.pass_minutes(minutes_a_day)
  }

  expect lineage.raised.map(it => it.departed) == [none, some(0)]
  routine = lineage.family.whales[4].routine
  expect routine.map(slot => slot.habit) == tasks.map(task => some(task))
  expect routine.map(slot => slot.tried) == List<Task?>.filled(7, none) + [some(Task.babysit)]
}

test "generations on, everyone has a living friend and a name of her own" {
  var lineage = Lineage()
  for _ in 0..14 {
    lineage.pass_minutes(minutes_of_childhood)
    family = lineage.family
    expect family.whales.all(
      whale => whale.friend != whale.id and family.find(whale.friend) is not none
    )
    expect Set.of(family.whales.map(whale => whale.name()) + [family.calf.name()]).size == 6
  }
}
