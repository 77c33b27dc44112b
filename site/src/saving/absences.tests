import json
import test_tabs { BrowserTab, css, wait }
import ../helpers {
  card, clock, close_for, hide_for, open_game, open_story, plan_in, play_for, press_turns,
}
import ../rules/family { Family }
import ../rules/stories { live_for, unguided_for, unguided_until }

with test_tabs

test "habits carry on while the player is away" {
  first = open_game()
  for _ in 0..2 {
    press_turns(first)
    first.click("Skip to dawn")
  }

  (away, time, news) = each(
    (3h, "09:00", "The family carried on for 3 h, and the calf was never alone."),
    (
      10h,
      "16:00",
      "The family carried on for 10 h, and the calf was alone for 1 h 8 min. The ring held.",
    ),
  )
  tab = close_for(first, away)
  expect clock(tab) == "Day 3 of 5, {time}"
  expect plan_in(tab, "Orla at 15:00") == "Babysit by habit"
  expect card(tab) == ["While you were away", news]

  // The same absence isn't lived through twice.
  tab.reload()
  expect clock(tab) == "Day 3 of 5, {time}"
}

test "a long absence counts as one day, in which the calf may grow up" {
  first = open_game()
  for _ in 0..4 { first.click("Skip to dawn") }
  tab = close_for(first, 500h)

  var family = Family()
  live_for(edit family, 7200)
  alone = family.logbook.days[4].minutes_alone()
  expect card(tab)[1]
    == "The family carried on for 24 h, and the calf was alone for {alone / 60} h {alone % 60} min. "
      + "The orcas frightened her for 1 min."
  expect card(tab)[2] == "Coda has grown up" and clock(tab) == "Day 1 of 5, 06:00"
}

test "the card shows a grown calf's last day, even if the absence went on past it" {
  (minutes, time) = each((0, "06:00"), (600, "16:00"))
  tab = close_for(open_story(unguided_for(days: 4, minutes: minutes)), 24h)
  expect clock(tab) == "Day 1 of 5, {time}" and card(tab)[2] == "Coda has grown up"
  expect card(tab)[4]
    == "On her last day she was alone for 8 h 11 min. The orcas frightened her for 1 min."
  expect tab.count(css(".notice .ribbon")) == 1
}

test "the longest card fits a small phone" {
  tab = close_for(open_story(unguided_for(days: 9)), 24h)
  tab.resize(340, 640)
  expect tab.has_text(css(".notice"), "Old Orla has made her last dive")
  box = tab.bounding_box(css(".notice"))
  expect box.y >= 0.0 and not box.overlaps(tab.bounding_box(css(".stage > header")))
}

test "an absence's card has its part of a visit, and the diary has all of it for good" {
  tab = close_for(open_story(unguided_until(4, "19:20")), 2h)
  expect card(tab)[1]
    == "The family carried on for 2 h, and the calf was alone for 30 min. "
      + "The orcas frightened her for 18 min."

  line =
    "Day 4 In company for 70% of it, and alone for 7 h 3 min. The orcas frightened her for 38 min."
  tab.click("Skip to dawn")
  tab.click("Diary")
  expect tab.texts(css(".days p"))[3] == line
  tab.click("Skip to dawn")
  tab.reload()
  tab.click("Diary")
  tab.click("Coda’s five days")
  expect tab.texts(css(".raised .days p"))[3] == line
}

test "a hidden tab catches up when it's shown again" {
  tab = open_game()
  play_for(tab, 1s)
  hide_for(tab, 20m)
  expect clock(tab) == "Day 1 of 5, 06:23" and card(tab)[0] == "While you were away"
}

fn watch_for(tab: BrowserTab, time: Duration) {
  tab.set_frame_rate(1)
  tab.resize(320, 200)  // A small picture is quicker to paint a thousand times.
  wait(time)
}

test "time spent paused in plain sight isn't an absence" {
  set_time_limit(120s)
  tab = open_game()
  tab.click("Dive, Orla")
  watch_for(tab, 16m)
  tab.reload()
  expect clock(tab) == "Day 1 of 5, 06:00"
}

test "opening a second window doesn't move on a family that's paused in the first" {
  set_time_limit(120s)
  tab = open_game()
  tab.click("Dive, Orla")
  watch_for(tab, 16m)
  expect clock(open_game()) == "Day 1 of 5, 06:00" and clock(tab) == "Day 1 of 5, 06:00"
}

test "an absence is the time in which no tab was in sight, whichever tab ends it" {
  set_time_limit(120s)
  (unwatched, time) = each((0m, "06:00"), (20m, "06:20"))
  (played, other) = (open_game(), open_game())
  played.click("Dive, Orla")
  (watched, hidden) = if each(true, false) { (played, other) } else { (other, played) }
  hidden.hide()
  watch_for(watched, 16m)
  if unwatched > 0m { watched.hide() }
  wait(unwatched)
  hidden.show()
  expect clock(hidden) == "Day 1 of 5, {time}" and clock(watched) == clock(hidden)
}

test "a tab that has slept doesn't count the time in which another showed the paused family" {
  (unwatched, time) = each((0m, "06:00"), (20m, "06:20"))
  tab = open_game()
  tab.click("Dive, Orla")
  tab.hide()
  wait(1h)

  // With nothing pressed, this is all that the other tab writes.
  tab.store(:local, "last_seen", json.encode(Clock.now()), is_heard: false)
  wait(unwatched)
  tab.show()
  expect clock(tab) == "Day 1 of 5, {time}"
  expect tab.is_visible("While you were away") == (unwatched > 0m)
}

test "a family that was only glanced at waits for the player to come back" {
  tab = close_for(open_game(), 48h)
  expect clock(tab) == "Day 1 of 5, 06:00" and card(tab)[0] == "Coda can’t follow them down"
}

fn stay_away(tab: BrowserTab, time: Duration, is_closed: Bool) -> BrowserTab {
  if is_closed { return close_for(tab, time) }
  hide_for(tab, time)
  tab
}

test "a family that's back as it began waits too, however it came to be there" {
  set_time_limit(120s)
  presses = each<List<Str>>(
    ["Skip to dawn", "Undo the skip"],
    ["Skip to dawn", "Diary", "Start a new family", "Start over"],
    ["Babysit, Tansy", "Babysit, Tansy"],
  )
  first = open_game()
  for press in presses { first.click(press) }
  tab = stay_away(first, 24h, each(true, false))
  expect clock(tab) == "Day 1 of 5, 06:00" and not tab.is_visible("While you were away")

  // The time that it waited isn't held against it, once it has begun.
  play_for(tab, 1s)
  tab.reload()
  expect clock(tab) == "Day 1 of 5, 06:03"
}

test "a family with a suggestion standing, or a later calf, lives on from its first minute" {
  (presses, status, news) = each<(List<Str>, Str, Str)>(
    (["Babysit, Tansy", "Skip to dawn", "Undo the skip"], "Coda is", "never alone"),
    (List.filled(5, "Skip to dawn"), "Wren is", "alone for 34 min"),
  )
  first = open_game()
  for press in presses { first.click(press) }
  tab = stay_away(first, 3h, each(true, false))
  expect clock(tab) == "Day 1 of 5, 09:00" and tab.has_text(css(".company"), status)
  expect card(tab)
    == ["While you were away", "The family carried on for 3 h, and the calf was {news}."]
}
