import test_tabs { BrowserTab, css, wait }
import ../helpers { cell, open_game, open_story, plan_in, play_until, press_fed_turns, press_turns }
import ../rules/family { Family }
import ../rules/stories { live_for, suggest_turns, tansy, turns_until, unguided_until }

with test_tabs

// For each minute of a day that's really lived through, whether the calf was alone.
fn minutes_alone(take family: Family) -> List<Bool> {
  live_for(edit family, 1440).map(companion => companion is none)
}

fn warning(minutes: [Bool]) -> Text {
  total = words.duration(minutes.count(is_alone => is_alone))
  first = minutes.find(true) else panic("she's never alone")
  start = if first == 0 { "now" } else { "at {time_of_day(first)}" }
  "As things stand, she’ll be alone for {total} before dawn, starting {start}."
}

test "pressing a watch goes round the suggestions, and agrees with the whale's card" {
  tab = open_game()
  var seen = List<Text>()
  for _ in 0..4 {
    tab.click(cell("Marea at 06:00"))
    seen.push(plan_in(tab, "Marea at 06:00"))
    expect tab.attribute("Dive, Marea", "aria-pressed") == "{seen.size == 2}"
  }

  expect seen == ["Babysit suggested", "Dive suggested", "Rest suggested", "Her own choice"]
}

test "the forecast follows each suggestion" {
  tab = open_game()
  var family = Family()
  expect tab.texts(css(".forecast")) == [warning(minutes_alone(family))]

  press_turns(tab)
  suggest_turns(edit family)
  expect tab.texts(css(".forecast")) == [warning(minutes_alone(family))]
}

test "the forecast leaves out what's past, and starts afresh at dawn" {
  var family = Family()
  family.suggest(tansy, 0, :babysit)
  tab = open_game()
  tab.click("Babysit, Tansy")
  tab.click("12×")
  wait(5500ms)
  left = words.duration(minutes_alone(family)[198..].count(is_alone => is_alone))
  expect tab.texts(css(".forecast"))
    == ["As things stand, she’ll be alone for {left} before dawn, starting now."]

  tab.click("Skip to dawn")
  live_for(edit family, 1440)
  expect tab.texts(css(".forecast")) == [warning(minutes_alone(family))]
}

test "the forecast follows a repeat, and is the same after a reload" {
  var family = Family()
  suggest_turns(edit family)
  live_for(edit family, 1440)
  tab = open_game()
  press_turns(tab)
  tab.click("Skip to dawn")
  unrepeated = warning(minutes_alone(family))
  expect tab.texts(css(".forecast")) == [unrepeated]

  suggest_turns(edit family)
  repeated = warning(minutes_alone(family))
  tab.click("Suggest the same again")
  expect repeated != unrepeated and tab.texts(css(".forecast")) == [repeated]
  tab.reload()
  expect tab.texts(css(".forecast")) == [repeated]
}

test "a good enough plan leaves no gap" {
  tab = open_game()
  press_fed_turns(tab)
  expect tab.texts(css(".forecast")) == ["As things stand, she’ll have company until dawn."]
  expect tab.count(css(".expected .alone")) == 0
}

test "a watch that's over is locked, and shows what was tried in it" {
  tab = open_game()
  tab.click("Babysit, Tansy")
  tab.click("12×")
  wait(5500ms)
  expect tab.is_disabled(cell("Tansy at 06:00")) and tab.is_enabled(cell("Tansy at 09:00"))
  expect plan_in(tab, "Tansy at 06:00") == "Babysit tried once"
  expect tab.attribute("Babysit, Tansy", "aria-pressed") == "false"

  // It's 09:18, and Tansy went to feed as soon as her watch was over.
  expect tab.attribute(css(".so-far :first-child"), "title") == "Tansy, 3 h"
  expect tab.attribute(css(".so-far .alone"), "title") == "Alone, 18 min"
  watch_width = tab.bounding_box(cell("Tansy at 06:00")).width
  expect tab.bounding_box(css(".so-far :first-child")).width.is_near(watch_width, 0.5)
}

test "each lane draws its own whale's dives and naps" {
  tab = open_game()

  // Brine is at the bottom for 16 more minutes, and then rises by 80 m a minute.
  points = tab.attribute(css(".lane:nth-of-type(4) .dives"), "points") else ""
  expect points.starts_with("0,0 1,1400 16,1400 17,1320 18,1240 ")

  // Orla has 53 minutes of air, and naps until only 4 are left.
  naps = tab.attribute(css(".lane:nth-of-type(3) .naps"), "points") else ""
  expect naps.starts_with("0,0 1,220 49,220 50,0 ")
}

test "a grown calf has a lane of her own, and takes suggestions" {
  tab = open_game()
  for _ in 0..5 { tab.click("Skip to dawn") }
  tab.click("Dive, Coda")
  expect plan_in(tab, "Coda at 06:00") == "Dive suggested"
  expect plan_in(tab, "Tansy at 06:00") == "Her own choice"

  // She starts out full, so she takes the baby down to 86 m first. It's 69 minutes before she has
  // the 15% of hunger that a dive takes.
  points = tab.attribute(css(".lane:nth-of-type(7) .dives"), "points") else ""
  expect points.starts_with("0,0 1,0 19,0 20,8 21,16 ")
  expect points.contains(" 29,80 30,86 31,6 32,0 69,0 70,80 71,160 ")
}

test "the plan says nothing of orcas for two days, and then says when they come" {
  tab = open_game()
  for _ in 0..2 {
    expect tab.count(css(".plan :is(.orcas, .visit, .fright)")) == 0
    tab.click("Skip to dawn")
  }

  expect tab.texts(css(".orcas")) == ["Orcas come at 10:00. As things stand, the ring will hold."]
  expect tab.count(css(".visit")) == 5 and tab.count(css(".fright")) == 0
  tab.click("Skip to dawn")
  expect tab.texts(css(".orcas"))
    == ["Orcas come at 19:00. As things stand, she’ll be frightened for 38 min."]
}

test "the visit is marked across every row, and her fright apart from her time alone" {
  tab = open_story(unguided_until(4, "06:00"))
  tab.resize(each(1280, 340), 800)

  // 19:00 to 20:30 is the half of the 18:00 watch that begins a third of the way in.
  watch = tab.bounding_box(cell("Orla at 18:00"))
  (left, minute) = (watch.x + watch.width / 3.0, watch.width / 180.0)
  (bands, rows) = (tab.bounding_boxes(css(".visit")), tab.bounding_boxes(css(".track")))
  expect bands.size == 5
  for i, band in bands {
    expect band.x.is_near(left, 0.5) and band.width.is_near(90.0 * minute, 0.5)
    expect band.y <= rows[i].y and band.height >= rows[i].height
  }

  fright = tab.bounding_box(css(".fright"))
  expect tab.attribute(css(".fright"), "aria-label") == "Frightened for 38 min from 19:00"
  expect fright.x.is_near(left, 0.5) and fright.width.is_near(38.0 * minute, 0.5)
  expect not tab.bounding_boxes(css(".expected .alone")).any(lonely => lonely.overlaps(fright))
}

test "the forecast of a visit follows each suggestion" {
  tab = open_story(turns_until(4, "06:00"))
  expect tab.texts(css(".orcas"))[0].ends_with("she’ll be frightened for 8 min.")
  (place, ending) = each(
    ("Orla at 18:00", "she’ll be frightened for 53 min."),
    ("Marea at 18:00", "the ring will hold."),
  )
  tab.click(cell(place))
  expect tab.texts(css(".orcas")) == ["Orcas come at 19:00. As things stand, {ending}"]
}

test "once the orcas have come, the plan says when they'll leave, and then how it went" {
  tab = open_story(unguided_until(4, "18:59"))
  for (time, line) in [
    ("19:00", "Orcas come at 19:00. As things stand, she’ll be frightened for 38 min."),
    (
      "19:01",
      "Orcas are here until 20:30. As things stand, she’ll be frightened for 38 min in all.",
    ),
    ("20:31", "The orcas frightened her for 38 min."),
  ] {
    play_until(tab, time)
    expect tab.texts(css(".orcas")) == [line] and tab.count(css(".fright")) == 1
  }
}

// What the plan says of the visit, and whether it's colored as bad news.
fn visit_news(tab: BrowserTab) -> (Text, Bool) {
  (tab.texts(css(".orcas"))[0], tab.count(css(".orcas.frightening")) > 0)
}

test "once her fright is over, the plan has good news until the orcas leave" {
  tab = open_story(unguided_until(4, "19:36"))
  here = "Orcas are here until 20:30. As things stand,"
  for (time, line, is_bad) in [
    ("19:37", "{here} she’ll be frightened for 38 min in all.", true),
    ("19:38", "{here} the ring will hold from now on.", false),
    ("20:30", "{here} the ring will hold from now on.", false),
    ("20:31", "The orcas frightened her for 38 min.", true),
  ] {
    play_until(tab, time)
    expect visit_news(tab) == (line, is_bad)
  }
}

test "the good news is taken back if a suggestion brings on a second fright" {
  tab = open_story(turns_until(4, "19:20"))
  here = "Orcas are here until 20:30. As things stand,"
  expect visit_news(tab) == ("{here} the ring will hold from now on.", false)
  tab.click("Dive, Brine")
  expect tab.is_visible("Coda is safe in the ring")
  expect visit_news(tab) == ("{here} she’ll be frightened for 20 min in all.", true)
}

test "a visit with no fright says that the ring will hold, throughout" {
  tab = open_story(unguided_until(3, "10:00"))
  for time in ["10:01", "10:45", "11:30"] {
    play_until(tab, time)
    expect visit_news(tab)
      == ("Orcas are here until 11:30. As things stand, the ring will hold.", false)
  }
}

expect profile(10, [0, 0, 80, 80, 80, 0]) == "10,0 11,0 12,0 13,80 15,80 16,0 1440,0"
