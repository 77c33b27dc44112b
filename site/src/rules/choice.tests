import ./courage { Courage }
import ./whale { Nature }

fn aunt(hunger: Need = 0, tiredness: Need = 0, willingness: Percent = 50) -> Whale {
  Whale { id: 0, nature: Nature { hunting_depth: 1000, willingness }, friend: 1, hunger, tiredness }
}

fn asked(task: Task) -> Surroundings { Surroundings { slot: Slot { suggestion: task } } }

test "left alone, she sees to her stronger need" {
  around = Surroundings {}
  expect choose(aunt(hunger: 6000, tiredness: 5500), around)
    == Choice { task: :dive, reason: :need }
  expect choose(aunt(hunger: 5500, tiredness: 6000), around)
    == Choice { task: :rest, reason: :need }
  expect choose(aunt(hunger: 4999), around) == Choice { task: :babysit, reason: :leisure }
}

test "she goes along with her friend, unless she has no appetite" {
  around = Surroundings { friends_task: :dive }
  expect choose(aunt(hunger: 1500), around) == Choice { task: :dive, reason: :friend }
  expect choose(aunt(hunger: 1499), around).task == :babysit
}

test "a willing or fond whale stays when she's the last, where another would go" {
  around = Surroundings { friends_task: :dive, is_last_with_calf: true }
  expect choose(aunt(hunger: 2500, willingness: 90), around).reason == :devotion
  expect choose(aunt(hunger: 2500), around).task == :dive
  expect choose(aunt(hunger: 2500), Surroundings { ..around, fondness: 20 }).reason == :devotion
}

test "she babysits when asked, until hunger drives her off, and then she eats properly" {
  expect choose(aunt(hunger: 7499), asked(:babysit)).task == :babysit
  choice = choose(aunt(hunger: 7500), asked(:babysit))
  expect choice == Choice { task: :dive, reason: :urgent_need }
  expect choose(Whale { ..aunt(hunger: 5501), choice }, asked(:babysit)).task == :dive
  expect choose(Whale { ..aunt(hunger: 5500), choice }, asked(:babysit)).task == :babysit
}

test "tiredness drives her off at the same notch, and she sleeps on although hunger reaches it" {
  expect choose(aunt(tiredness: 7499), asked(:babysit)).task == :babysit
  choice = choose(aunt(tiredness: 7500), asked(:babysit))
  expect choice == Choice { task: :rest, reason: :urgent_need }
  expect choose(aunt(hunger: 7500, tiredness: 9000), asked(:rest)).task == :dive
  sleeper = Whale { ..aunt(hunger: 9000, tiredness: 5501), choice }
  expect choose(sleeper, asked(:dive)).task == :rest
  expect choose(Whale { ..sleeper, tiredness: 5500 }, asked(:rest)).task == :dive
}

test "she won't be talked into a dive when she's full, or a nap when she's wide awake" {
  expect choose(aunt(hunger: 1000), asked(:dive)).task == :babysit
  expect choose(aunt(tiredness: 1000), asked(:rest)).task == :babysit
}

test "she finishes a dive that she has begun, but comes up early if she's asked to" {
  var whale = Whale { ..aunt(hunger: 1000), choice: Choice { task: :dive, reason: :suggestion } }
  whale.body.swim(1000)
  expect choose(whale, Surroundings {}) == Choice { task: :dive, reason: :need }
  expect choose(whale, asked(:babysit)).task == :babysit
}

fn with_orcas(slot: Slot) -> Surroundings { Surroundings { slot, are_orcas_here: true } }

const guarding = Choice { task: :babysit, reason: :guarding }

test "the bold break off a dive or a nap to guard, and the steady guard only from the surface" {
  task = each(Task.dive, Task.rest)
  (courage, guards_from_surface, guards_from_below) =
    each((Courage.bold, true, true), (Courage.steady, true, false), (Courage.timid, false, false))
  around = with_orcas(each(Slot { suggestion: task }, Slot { habit: task }))
  var whale = Whale { ..aunt(hunger: 6000, tiredness: 6000), courage }
  usual = choose(whale, Surroundings { slot: around.slot })
  expect choose(whale, around) == (if guards_from_surface { guarding } else { usual })

  whale.choice = usual
  whale.act(0, false)
  expect choose(whale, around) == (if guards_from_below { guarding } else { usual })
}

test "if Babysit is her plan anyway, she's following it" {
  expect choose(aunt(), with_orcas(Slot { suggestion: :babysit })).reason == :suggestion
  expect choose(aunt(), with_orcas(Slot { habit: :babysit })).reason == :habit
  expect choose(aunt(), with_orcas(Slot { suggestion: :dive, habit: :babysit })) == guarding
}

test "even a bold guard leaves at her notch" {
  bold = Whale { ..aunt(hunger: 7499, tiredness: 7499), courage: :bold }
  around = with_orcas(Slot {})
  expect choose(bold, around) == guarding
  expect choose(Whale { ..bold, hunger: 7500 }, around)
    == Choice { task: :dive, reason: :urgent_need }
  expect choose(Whale { ..bold, tiredness: 7500 }, around)
    == Choice { task: :rest, reason: :urgent_need }
}
