fn day_of(minutes: [WhaleId?]) -> Day {
  var day = Day(none)
  for companion in minutes { day.credit(companion, false) }
  day
}

test "minutes with the same companion join into one spell" {
  day = day_of([some(2), some(2), none, some(2)])
  expect day.spells.map(spell => (spell.companion else -1, spell.minutes))
    == [(2, 2), (-1, 1), (2, 1)]

  expect (day.minutes_with(2), day.minutes_with(0), day.minutes_alone()) == (3, 0, 1)
}

test "the spells give back each minute, in order" (credits: List<Bool?>) {
  minutes: List<WhaleId?> =
    credits.map(credit => credit.map(is_elder => if is_elder { 0 } else { 1 }))
  spells = day_of(minutes).spells
  expect spells.flat_map(spell => List.filled(spell.minutes, spell.companion)) == minutes
}

test "a day is over after 1,440 minutes" {
  var day = day_of(List.filled(1439, none))
  expect not day.is_over()
  day.credit(none, false)
  expect day.is_over() and day.minutes_alone() == 1440
}

test "the logbook turns its page at dawn, and keeps counting across days" {
  var logbook = Logbook(none)
  for minute in 0..1450 {
    logbook.credit(if minute < 40 { none } else { 2 }, false, none)
  }

  expect (logbook.days.size, logbook.today.length, logbook.length()) == (1, 10, 1450)
  expect (logbook.minutes_with(2), logbook.minutes_with(none)) == (1410, 40)
}

test "only a visit's minutes with no ring are frights, and they're still credited" {
  var logbook = Logbook(60), plights = List<Plight?>()
  for minute in 0..1440 + 125 {
    logbook.credit(if minute == 60 { none } else { 2 }, 62 <= minute < 149, 120)
    if [59, 60, 62, 149, 150].has(minute) { plights.push(logbook.today.plight()) }
  }

  expect plights == [none, some(Plight.frightened), some(:safe), some(:frightened), none]
  expect logbook.days[0].frights == [60, 61, 149]
  expect (logbook.today.minutes_frightened(), logbook.minutes_frightened()) == (5, 8)
  expect (logbook.minutes_with(2), logbook.minutes_with(none)) == (1564, 1)
}
