import ./routine { Task }

// Orla is asked to babysit, so that living on with no suggestions would give another answer.
fn story_at(minute: Int) -> Lineage {
  var story = Lineage()
  for _ in 0..minute { _ = story.pass_minute() }
  story.suggest(0, 7, Task.babysit)
  story
}

test "an absence is the same as watching for that long, even if the calf grows up in it" {
  (from, away, minutes, has_calf_grown) = each(
    (100, 15m, 15, false),
    (100, 20m + 59s, 20, false),
    (7000, 199m, 199, false),
    (7000, 200m, 200, true),
    (7000, 90_000h, 1440, true),
    (7300, 25h, 1440, false),
  )
  var story = story_at(from), watched = story_at(from), minutes_alone = 0
  for _ in 0..minutes {
    if watched.pass_minute() is none { minutes_alone += 1 }
  }

  expect live_through(edit story, away) == Absence { minutes, minutes_alone, has_calf_grown }
  expect story == watched
}

test "a short absence changes nothing, and nor does a clock that has been put back" {
  var story = story_at(100)
  expect live_through(edit story, each(0s, 14m + 59s, Duration.from_ms(-86_400_000))) is none
  expect story == story_at(100)
}
