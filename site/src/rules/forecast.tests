import ./clock { Watch }
import ./routine { Task }
import ./stories { brine, live_for, marea, orla, suggest_turns, tansy, unguided_for }

data Suggestion { id: Int where 0 <= it < 4, watch: Watch, task: Task }

test "the forecast is what then happens, minute for minute" (plan: List<Suggestion>, from: Minute) {
  var family = Family()
  for it in plan { family.suggest(it.id, it.watch, it.task) }
  live_for(edit family, from)
  expected = Forecast(family)

  var is_alone = List<Bool>()
  for i in 0..minutes_a_day - from {
    is_alone.push(family.pass_minute() is none)
    expect family.whales.map(whale => whale.body.depth) == expected.whales.map(it => it[i].depth)
  }

  expect family.logbook.days == [expected.day]
  stretch = is_alone.find(true).map(i => Stretch {
    start: from + i,
    minutes: is_alone[i..].find(false) else is_alone.size - i,
  })

  expect expected.next_stretch_alone(from) == stretch
}

test "it gives each stretch in which orcas then frighten her" (
  plan: List<Suggestion>,
  from: Minute,
) {
  var family = unguided_for(days: each(2, 3, 4)).family
  for it in plan { family.suggest(it.id, it.watch, it.task) }

  var expected = List<Stretch>(), is_frightened = List<Bool>()
  for minute in 0..minutes_a_day {
    if minute == from { expected = Forecast(family).frights() }
    before = family.logbook.minutes_frightened()
    _ = family.pass_minute()
    is_frightened.push(family.logbook.minutes_frightened() > before)
  }

  var stretches = List<Stretch>()
  for start in 1..minutes_a_day {
    if is_frightened[start] and not is_frightened[start - 1] {
      minutes = is_frightened[start..].find(false) else panic("the orcas never left")
      stretches.push(Stretch { start, minutes })
    }
  }

  expect expected == stretches
}

test "it holds for five adults too, on the day that ends with the calf growing up" (
  plan: List<(Suggestion, Bool)>,
  from: Minute,
) {
  var story = unguided_for(days: 9, minutes: from)
  for (it, is_younger) in plan {
    story.suggest(if is_younger { it.id + 1 } else { it.id }, it.watch, it.task)
  }

  expected = Forecast(story.family)
  companions = expected.day.spells.flat_map(spell => List.filled(spell.minutes, spell.companion))
  for minute in from..minutes_a_day {
    expect story.pass_minute() == companions[minute]

    // The eldest has left after the last minute, and the other four have moved up.
    glimpses = expected.whales.map(it => it[minute - from])
    staying = if minute == minutes_a_day - 1 { glimpses[1..] } else { glimpses[..] }
    for i, glimpse in staying {
      whale = story.family.whales[i]
      expect glimpse == Glimpse { depth: whale.body.depth, is_napping: whale.is_napping() }
    }
  }

  expect story.raised.size == 2 and story.raised[1].days[4] == expected.day
}

test "it shows no practice dive that would start after 05:30 on her fifth day" {
  var family = Family()
  suggest_turns(edit family, order: [orla, tansy, marea, brine])
  live_for(edit family, 4 * minutes_a_day)

  // Brine has the calf for the last 20 minutes, and on any other day would take her down.
  expected = Forecast(family)
  expect expected.day.spells.last()?.companion == 1
  expect expected.whales[1][1420..].map(glimpse => Int(glimpse.depth)) == List.filled(20, 0)
}
