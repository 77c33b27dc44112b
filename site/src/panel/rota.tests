import test_tabs { css, wait }
import ../helpers { cell, open_game, plan_in, suggest_turns }
import ../rules/family { Family }

with test_tabs

// For each minute of a day that's really lived through, whether the calf was alone.
fn minutes_alone(take family: Family) -> List<Bool> {
  var minutes = List<Bool>()
  for _ in 0..1440 { minutes.push(family.pass_minute() is none) }
  minutes
}

fn warning(minutes: [Bool]) -> Text {
  total = words.duration(minutes.count(is_alone => is_alone))
  first = minutes.find(true) else panic("she's never alone")
  start = if first == 0 { "now" } else { "at {time_of_day(first)}" }
  "As things stand, she’ll be alone for {total} before dawn, starting {start}."
}

test "pressing a watch goes round the suggestions, and agrees with the whale's card" {
  tab = open_game()
  var seen = List<Text>()
  for _ in 0..4 {
    tab.click(cell("Marea at 06:00"))
    seen.push(plan_in(tab, "Marea at 06:00"))
    expect tab.attribute("Dive, Marea", "aria-pressed") == "{seen.size == 2}"
  }

  expect seen == ["Babysit suggested", "Dive suggested", "Rest suggested", "Her own choice"]
}

test "the outlook follows each suggestion" {
  tab = open_game()
  var family = Family()
  expect tab.texts(css(".outlook")) == [warning(minutes_alone(family))]

  suggest_turns(tab)
  for watch in 0..8 { family.suggest(3 - watch % 4, watch, :babysit) }
  expect tab.texts(css(".outlook")) == [warning(minutes_alone(family))]
}

test "the outlook leaves out what's past, and starts afresh at dawn" {
  var family = Family()
  family.suggest(3, 0, :babysit)
  tab = open_game()
  tab.click("Babysit, Tansy")
  tab.click("12×")
  wait(5500ms)
  left = words.duration(minutes_alone(family)[198..].count(is_alone => is_alone))
  expect tab.texts(css(".outlook"))
    == ["As things stand, she’ll be alone for {left} before dawn, starting now."]

  tab.click("Skip to dawn")
  for _ in 0..1440 { _ = family.pass_minute() }
  expect tab.texts(css(".outlook")) == [warning(minutes_alone(family))]
}

test "the outlook follows a repeat, and is the same after a reload" {
  var family = Family()
  for watch in 0..8 { family.suggest(3 - watch % 4, watch, :babysit) }
  for _ in 0..1440 { _ = family.pass_minute() }
  tab = open_game()
  suggest_turns(tab)
  tab.click("Skip to dawn")
  unrepeated = warning(minutes_alone(family))
  expect tab.texts(css(".outlook")) == [unrepeated]

  for watch in 0..8 { family.suggest(3 - watch % 4, watch, :babysit) }
  repeated = warning(minutes_alone(family))
  tab.click("Suggest the same again")
  expect repeated != unrepeated and tab.texts(css(".outlook")) == [repeated]
  tab.reload()
  expect tab.texts(css(".outlook")) == [repeated]
}

test "a good enough plan leaves no gap" {
  tab = open_game()
  suggest_turns(tab)
  for watch in 0..8 {
    next_sitter = ["Marea", "Brine", "Orla", "Tansy"][watch % 4]
    for _ in 0..2 { tab.click(cell("{next_sitter} at {watch_start(watch)}")) }
  }

  expect tab.texts(css(".outlook")) == ["As things stand, she’ll have company until dawn."]
  expect tab.count(css(".expected .alone")) == 0
}

test "a watch that's over is locked, and shows what was tried in it" {
  tab = open_game()
  tab.click("Babysit, Tansy")
  tab.click("12×")
  wait(5500ms)
  expect tab.is_disabled(cell("Tansy at 06:00")) and tab.is_enabled(cell("Tansy at 09:00"))
  expect plan_in(tab, "Tansy at 06:00") == "Babysit tried once"
  expect tab.attribute("Babysit, Tansy", "aria-pressed") == "false"

  // It's 09:18, and Tansy went to feed as soon as her watch was over.
  expect tab.attribute(css(".so-far :first-child"), "title") == "Tansy, 3 h"
  expect tab.attribute(css(".so-far .alone"), "title") == "Alone, 18 min"
  watch_width = tab.bounding_box(cell("Tansy at 06:00")).width
  expect tab.bounding_box(css(".so-far :first-child")).width.is_near(watch_width, 0.5)
}

test "each lane draws its own whale's dives and naps" {
  tab = open_game()

  // Brine is at the bottom for 16 more minutes, and then rises by 80 m a minute.
  points = tab.attribute(css(".lane:nth-of-type(4) .dives"), "points") else ""
  expect points.starts_with("0,0 1,1400 16,1400 17,1320 18,1240 ")

  // Orla has 53 minutes of air, and naps until only 4 are left.
  naps = tab.attribute(css(".lane:nth-of-type(3) .naps"), "points") else ""
  expect naps.starts_with("0,0 1,220 49,220 50,0 ")
}

test "a grown calf has a lane of her own, and takes suggestions" {
  tab = open_game()
  for _ in 0..5 { tab.click("Skip to dawn") }
  tab.click("Dive, Coda")
  expect plan_in(tab, "Coda at 06:00") == "Dive suggested"
  expect plan_in(tab, "Tansy at 06:00") == "Her own choice"

  // She starts out full, so she takes the baby down to 86 m first. It's 69 minutes before she has
  // the 15% of hunger that a dive takes.
  points = tab.attribute(css(".lane:nth-of-type(7) .dives"), "points") else ""
  expect points.starts_with("0,0 1,0 19,0 20,8 21,16 ")
  expect points.contains(" 29,80 30,86 31,6 32,0 69,0 70,80 71,160 ")
}

expect profile(10, [0, 0, 80, 80, 80, 0]) == "10,0 11,0 12,0 13,80 15,80 16,0 1440,0"
