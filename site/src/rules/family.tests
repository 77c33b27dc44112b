import ./stories {
  brine, live_for, marea, orla, suggest_prepared_turns, suggest_turns, tansy, turns,
}
import ./whale { worst_need }

// Orla, Brine, Marea and Tansy are numbered 0 to 3.
type Founder = Int where 0 <= it < 4

// Returns her minutes alone.
fn Family.pass_day(edit self) -> Int {
  live_for(edit self, minutes_a_day).count(companion => companion is none)
}

test "left alone, the family feeds itself, but leaves the calf for hours" {
  var family = Family()
  for _ in 0..5 {
    expect 360 < family.pass_day() < 720
    expect family.whales.all(whale => whale.hunger < 7000 and whale.tiredness < 7000)
  }
}

test "a day with no minute alone is possible, if each sitter is fed and rested first" {
  var family = Family()
  suggest_prepared_turns(edit family, order: [tansy, brine, marea, orla])
  expect family.pass_day() == 0
}

test "turns that are kept for two days carry on with no more suggestions" {
  var family = Family()
  for _ in 0..2 {
    suggest_turns(edit family)
    _ = family.pass_day()
  }

  for watch, id in turns + turns {
    expect family.whales[id].routine[watch] == Slot { habit: :babysit }
  }

  for _ in 0..3 { expect family.pass_day() < 120 }
}

test "the next babysitter is at the surface when her watch begins" (id: Founder, watch: Watch) {
  var family = Family()
  family.suggest(id, watch, :babysit)

  // The first watch has already begun, so she's given the usual notice from now.
  live_for(edit family, max(watch * minutes_a_watch, minutes_of_notice))
  whale = family.whales[id]
  expect whale.body.depth == 0 or family.companion == id or whale.choice.reason == :urgent_need
}

test "a devoted sitter waits for her relief to arrive" {
  var family = Family()
  family.suggest(1, 0, :babysit)
  for _ in 0..30 { expect family.pass_minute() is not none }
}

test "a devoted aunt doesn't follow the sitter down, if that would leave the calf alone" {
  var family = Family()
  family.suggest(2, 0, :babysit)
  live_for(edit family, 12)
  expect family.companion == 2 and family.whales[3].choice.reason == :leisure

  // Tansy follows Marea, but her hunger is 21%, and she puts up with 32% for the calf.
  family.suggest(2, 0, :dive)
  expect family.pass_minute() == 3 and family.whales[3].choice.reason == :devotion
}

test "it's too late to make a suggestion for a watch that's over" {
  var family = Family()
  live_for(edit family, 180)
  family.suggest(0, 0, :rest)
  family.suggest(0, 1, :dive)
  expect family.whales[0].routine[..2].map(slot => slot.suggestion) == [none, some(Task.dive)]
}

fn at_first_dive() -> Family {
  var family = Family()
  while family.calf.body.depth == 0 { _ = family.pass_minute() }
  family
}

test "a saved family is refused if the calf has no escort in the deep, or two whales are one" {
  family = at_first_dive()
  good = json.encode(family)
  expect json.try_decode<Family>(good) == family

  (part, damaged) = each(
    (`"companion":3,"logbook"`, `"logbook"`),
    (`"companion":3,"logbook"`, `"companion":1,"logbook"`),
    (`"id":1,`, `"id":0,`),
  )
  expect good.contains(part) and json.try_decode<Family>(good.replace(part, damaged)) is none
}

test "a saved family is refused if the calf's dive could last into a visit" {
  family = at_first_dive()
  (good, clock) = (json.encode(family), "\"length\":{family.minute()},")
  surfaces_by = family.minute() + family.calf.body.breath
  for (arrival, is_read) in [(surfaces_by, true), (surfaces_by - 1, false)] {
    saved = good.replace(clock, "{clock}\"orcas\":{arrival},")
    expect saved != good and (json.try_decode<Family>(saved) is not none) == is_read
  }
}

data Meddling { id: Founder, task: Task?, then_minutes: u8 }

// Returns the most minutes on end that any whale's hunger stood at 100%.
fn meddle(meddlings: [Meddling]) -> Int {
  var family = Family(), minutes = 0, famished = List.filled(4, 0), longest = 0
  for meddling in meddlings {
    family.suggest(meddling.id, family.watch(), meddling.task)
    for _ in 0..meddling.then_minutes {
      companion = family.pass_minute()
      minutes += 1
      expect companion is not none or family.calf.body.depth == 0
      for i, whale in family.whales {
        expect whale.hunger < worst_need or whale.choice.reason == :urgent_need
        famished[i] = if whale.hunger < worst_need { 0 } else { famished[i] + 1 }
        longest = max(longest, famished[i])
      }
    }
  }

  in_company = family.whales.sum(whale => family.logbook.minutes_with(whale.id))
  expect in_company + family.logbook.minutes_with(none) == minutes
  longest
}

test "whatever is suggested, the minutes add up, and the calf is never left in the deep" (
  meddlings: List<Meddling>,
) {
  // An urgent nap, a dive on half a breath and a full one take under 90 minutes to reach the squid,
  // and hunger takes 45 of those to climb from the highest notch.
  expect meddle(meddlings) < 45
}

test "a devoted sitter's hunger can reach 100% after an urgent nap, until she gets to the squid" {
  // She's asked to babysit every 244 minutes, apart from a few times.
  skipped = [1, 9, 12, 13, 14, 18, 21, 22]
  meddlings = List.filled_by(25, i => if skipped.has(i) {
    Meddling { id: 0, task: none, then_minutes: 244 }
  } else {
    Meddling { id: 3, task: Task.babysit, then_minutes: 244 }
  })

  // It's full at 720 m, and she feeds at 800 m.
  expect meddle(meddlings) == 1
}
