fn day_of(minutes: [WhaleId?]) -> Day {
  var day = Day(none)
  for companion in minutes { day.credit(companion) }
  day
}

test "minutes with the same companion join into one spell" {
  day = day_of([some(2), some(2), none, some(2)])
  expect day.spells.map(spell => (spell.companion else -1, spell.minutes))
    == [(2, 2), (-1, 1), (2, 1)]

  expect (day.minutes_with(2), day.minutes_with(0), day.minutes_alone()) == (3, 0, 1)
}

test "the spells give back each minute, in order" (credits: List<Bool?>) {
  minutes: List<WhaleId?> =
    credits.map(credit => credit.map(is_elder => if is_elder { 0 } else { 1 }))
  spells = day_of(minutes).spells
  expect spells.flat_map(spell => List.filled(spell.minutes, spell.companion)) == minutes
}

test "a day is over after 1,440 minutes" {
  var day = day_of(List.filled(1439, none))
  expect not day.is_over()
  day.credit(none)
  expect day.is_over() and day.minutes_alone() == 1440
}

test "the logbook turns its page at dawn, and keeps counting across days" {
  var logbook = Logbook(none)
  for minute in 0..1450 {
    logbook.credit(if minute < 40 { none } else { 2 }, none)
  }

  expect (logbook.days.size, logbook.today.length, logbook.length()) == (1, 10, 1450)
  expect (logbook.minutes_with(2), logbook.minutes_with(none)) == (1410, 40)
}
