fn Slot.keep(edit self, task: Task, minutes: Int = minutes_to_count) {
  @suggest(task)
  for _ in 0..minutes { @note(task) }
  @close()
}

test "an arrangement that's kept twice becomes a habit, and stays one" {
  var slot = Slot {}
  slot.keep(:babysit)
  expect slot == Slot { tried: :babysit } and slot.plan() is none
  slot.keep(:babysit)
  expect slot == Slot { habit: :babysit }
  slot.close()
  expect slot.plan() == Task.babysit
}

test "one that's hardly kept teaches nothing" {
  var slot = Slot {}
  slot.keep(:rest, minutes: 19)
  expect slot == Slot {}
}

test "minutes spent on something else don't count" {
  var slot = Slot {}
  slot.suggest(:babysit)
  for _ in 0..60 { slot.note(:dive) }
  slot.close()
  expect slot == Slot {}
}

test "minutes kept for one suggestion don't pass to the next" {
  var slot = Slot {}
  slot.suggest(:babysit)
  for _ in 0..60 { slot.note(:babysit) }
  slot.keep(:dive, minutes: 1)
  expect slot == Slot {}
}

test "a suggestion outranks a habit for the day, but it takes two to replace it" {
  var slot = Slot { habit: :babysit }
  slot.suggest(:dive)
  expect slot.plan() == Task.dive
  slot.keep(:dive)
  expect slot.plan() == Task.babysit
  slot.keep(:dive)
  expect slot == Slot { habit: :dive }
}

test "arrangements that keep changing never settle" {
  var slot = Slot {}
  for task in [Task.dive, :rest, :dive, :babysit] { slot.keep(task) }
  expect slot.habit is none
}
