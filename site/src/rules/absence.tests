import ./routine { Task }
import ./stories { orla, unguided_for, unguided_until }

// Orla is asked to babysit, so that living on with no suggestions would give another answer.
fn with_sitter_after(minutes: Int) -> Lineage {
  var story = unguided_for(minutes: minutes)
  story.suggest(orla, 7, Task.babysit)
  story
}

fn all_frights(story: Lineage) -> Int {
  story.raised.sum(it => it.minutes_frightened) + story.family.logbook.minutes_frightened()
}

test "an absence is the same as watching for that long, even if the calf grows up in it" {
  // From minute 7,000, a day takes in Coda's last visit and Wren's first.
  (from, away, minutes, has_visit, has_calf_grown) = each(
    (100, 15m, 15, false, false),
    (100, 20m + 59s, 20, false, false),
    (7000, 199m, 199, true, false),
    (7000, 200m, 200, true, true),
    (7000, 90_000h, 1440, true, true),
    (7300, 25h, 1440, true, false),
  )
  var story = with_sitter_after(from), watched = with_sitter_after(from), minutes_alone = 0
  for _ in 0..minutes {
    if watched.pass_minute() is none { minutes_alone += 1 }
  }

  minutes_frightened: Int? = if has_visit {
    all_frights(watched) - all_frights(story)
  } else {
    none
  }

  expect live_through(edit story, away)
    == Absence { minutes, minutes_alone, minutes_frightened, has_calf_grown }
  expect story == watched
}

test "an absence adds up its parts of two visits" {
  var story = unguided_until(5, "03:00")
  expect live_through(edit story, 12h)?.minutes_frightened == 1 + 36
}

test "an absence counts just the part of a visit that fell within it" {
  // On day 4 they're there from 19:00 to 20:30, and she's frightened until 19:38.
  (from, away, minutes_frightened) = each<(Str, Duration, Int?)>(
    ("18:00", 60m, none),
    ("18:00", 61m, 1),
    ("19:20", 2h, 18),
    ("19:37", 15m, 1),
    ("19:38", 15m, 0),
    ("20:29", 15m, 0),
    ("20:30", 15m, none),
  )
  var story = unguided_until(4, from)
  absence = live_through(edit story, away) else panic("it's long enough")
  expect absence.minutes_frightened == minutes_frightened
}

test "a short absence changes nothing, and nor does a clock that has been put back" {
  var story = with_sitter_after(100)
  expect live_through(edit story, each(0s, 14m + 59s, Duration.from_ms(-86_400_000))) is none
  expect story == with_sitter_after(100)
}

test "any one suggestion ends a new family's wait, until it's taken back" {
  (id, watch, task) = (each(0..4), each(0, 7), each(Task.all))
  var story = Lineage()
  story.suggest(id, watch, task)
  var suggested = copy story
  expect live_through(edit suggested, 20m)?.minutes == 20

  story.suggest(id, watch, none)
  expect live_through(edit story, 24h) is none and story == Lineage()
}

test "so does a single minute of play" {
  var story = unguided_until(1, "06:01")
  expect live_through(edit story, 20m)?.minutes == 20
}
