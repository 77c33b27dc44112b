fn hunter(task: Task) -> Whale {
  Whale {
    id: 0,
    nature: Nature { hunting_depth: 800, willingness: 50 },
    friend: 1,
    hunger: 5000,
    tiredness: 5000,
    choice: Choice { task, reason: :need },
  }
}

test "she only feeds once she has reached her hunting depth" {
  var whale = hunter(:dive)
  for _ in 0..9 { whale.act(0, false) }
  expect (whale.body.depth, whale.hunger) == (720, 5000 + 9 * 22)
  whale.act(0, false)
  expect whale.is_feeding() and whale.hunger == 5000 + 10 * 22 - 75
}

test "a nap eases her tiredness, while a nursing mother's hunger grows faster" {
  var whale = hunter(:rest)
  for _ in 0..10 { whale.act(0, true) }
  expect whale.is_napping() and (whale.tiredness, whale.hunger) == (4100, 5280)
}
