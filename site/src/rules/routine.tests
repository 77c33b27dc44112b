fn Slot.keep(edit self, task: Task, minutes: Int = minutes_to_count) {
  @suggest(task)
  for _ in 0..minutes { @note(task) }
  @close()
}

test "an arrangement that's kept twice becomes a habit, and stays one" {
  var slot = Slot {}
  slot.keep(:babysit)
  expect slot == Slot { tried: :babysit } and slot.plan() is none
  slot.keep(:babysit)
  expect slot == Slot { habit: :babysit }
  slot.close()
  expect slot.plan() == Task.babysit
}

test "one that's hardly kept teaches nothing" {
  var slot = Slot {}
  slot.keep(:rest, minutes: 19)
  expect slot == Slot {}
}

test "minutes spent on something else don't count" {
  var slot = Slot {}
  slot.suggest(:babysit)
  for _ in 0..60 { slot.note(:dive) }
  slot.close()
  expect slot == Slot {}
}

test "minutes kept for one suggestion don't pass to the next" {
  var slot = Slot {}
  slot.suggest(:babysit)
  for _ in 0..60 { slot.note(:babysit) }
  slot.keep(:dive, minutes: 1)
  expect slot == Slot { tried: :babysit }
}

fn tried_after(stretches: [(Task, Int)]) -> Task? {
  var slot = Slot {}
  for (task, minutes) in stretches {
    slot.suggest(task)
    for _ in 0..minutes { slot.note(task) }
  }

  slot.close()
  slot.tried
}

test "stretches of one task add up, and those of different tasks don't" {
  expect tried_after([(:rest, 15), (:dive, 25), (:rest, 11)]) == Task.rest
  expect tried_after([(:babysit, 19), (:dive, 19), (:rest, 19)]) is none
}

test "a tie goes to babysitting and then to diving, whichever came first" {
  expect tried_after([(:rest, 60), (:babysit, 60), (:dive, 60)]) == Task.babysit
  expect tried_after([(:rest, 20), (:dive, 20)]) == Task.dive
  expect tried_after([(:dive, 20), (:rest, 20)]) == Task.dive
}

test "the totals start again from nothing on the next day" {
  var slot = Slot {}
  for _ in 0..2 { slot.keep(:babysit, minutes: 19) }
  expect slot == Slot {}
}

test "minutes of following a habit don't outweigh a suggestion" {
  var slot = Slot { habit: :babysit }
  for _ in 0..160 { slot.note(:babysit) }
  slot.keep(:dive)
  expect slot == Slot { tried: :dive, habit: :babysit }
}

test "a suggestion outranks a habit for the day, but it takes two to replace it" {
  var slot = Slot { habit: :babysit }
  slot.suggest(:dive)
  expect slot.plan() == Task.dive
  slot.keep(:dive)
  expect slot.plan() == Task.babysit
  slot.keep(:dive)
  expect slot == Slot { habit: :dive }
}

test "arrangements that keep changing never settle" {
  var slot = Slot {}
  for task in [Task.dive, :rest, :dive, :babysit] { slot.keep(task) }
  expect slot.habit is none
}
