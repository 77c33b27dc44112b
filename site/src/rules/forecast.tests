import ./clock { Watch }
import ./routine { Task }

data Suggestion { id: Int where 0 <= it < 4, watch: Watch, task: Task }

test "the forecast is what then happens, minute for minute" (plan: List<Suggestion>, from: Minute) {
  var family = Family()
  for it in plan { family.suggest(it.id, it.watch, it.task) }
  for _ in 0..from { _ = family.pass_minute() }
  expected = forecast(family)

  var is_alone = List<Bool>()
  for i in 0..minutes_a_day - from {
    is_alone.push(family.pass_minute() is none)
    expect family.whales.map(whale => whale.body.depth) == expected.whales.map(it => it[i].depth)
  }

  expect family.logbook.days == [expected.day]
  gap = is_alone.find(true)
    .map(i => Gap { start: from + i, minutes: is_alone[i..].find(false) else is_alone.size - i })
  expect expected.next_gap(from) == gap
}
