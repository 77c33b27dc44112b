// Saves that earlier versions of the page wrote, which have to go on opening.
import json
import test_tabs { BrowserTab, css }
import ../helpers { card, clock, courages, open_game, plan_in, play_until }

with test_tabs

// The page saved this while a slot had a single count of minutes. It's 06:15 on Wren's second day.
// Since 06:00, Orla has babysat as she was asked to the day before, and Brine has dived as asked.
const story_v1: [u8] = embed "../../fixtures/story_v1.json"

// The page saved this just before there were orcas. It's 13:38 on Wren's first day, when they'd now
// be there, and she's under water.
const story_before_orcas: [u8] = embed "../../fixtures/story_before_orcas.json"

// The page saved this while a calf could start a dive at any time. It's 05:58 on day 5, and Coda is
// 420 m down with Tansy.
const story_late_dive: [u8] = embed "../../fixtures/story_late_dive.json"

fn open_old_save(story: [u8]) -> BrowserTab {
  save = "\{\"story\":{story.utf8_lossy()},\"left_at\":\"{Clock.now()}\"}"
  open_game(stored: [("family", save)])
}

test "an older save opens with its habits and its diary" {
  tab = open_old_save(story_v1)
  expect clock(tab) == "Day 2 of 5, 06:15"
  expect plan_in(tab, "Orla at 06:00") == "Babysit suggested, Babysit tried once"
  expect plan_in(tab, "Tansy at 06:00") == "Babysit by habit"
  expect tab.count(css(".track .habit")) == 8
  tab.click("Diary")
  expect tab.texts(css(".days p")) == ["Day 1 In company for 99% of it, and alone for 8 min."]
  expect tab.has_text(css(".raised"), "Coda spent 31 h 17 min with Orla")
}

test "in an older save, Orla is bold, Brine is timid, and everyone else is steady" {
  tab = open_old_save(story_v1)
  expect courages(tab) == ["bold", "timid", "steady", "steady", "steady"]
  tab.click("Dive, Coda")
  tab.reload()
  expect courages(tab) == ["bold", "timid", "steady", "steady", "steady"]
}

test "in an older save, a whale who only has a founder's name is steady" {
  var story: List<u8> = story_v1
  for (id, later) in [(3, 12), (4, 13), (5, 14)] {
    story = story.replace("\"id\":{id},", "\"id\":{later},")
  }

  tab = open_old_save(story)
  expect tab.texts(css(".whales h3"))[3..] == ["Orla mother", "Brine aunt"]
  expect courages(tab)[3..] == ["steady", "steady"]
}

test "in an older save, a grown calf has nothing to unfold, and the growing one gets five days" {
  tab = open_old_save(story_v1)
  tab.click("Diary")
  (coda, first_day) = (tab.texts(css(".raised > li")), tab.texts(css(".days p")))
  expect tab.count(css(".raised summary")) == 0

  for _ in 0..4 { tab.click("Skip to dawn") }
  tab.reload()
  tab.click("Diary")
  expect tab.texts(css(".raised summary")) == ["Wren’s five days"]
  tab.click("Wren’s five days")
  days = tab.texts(css(".raised .days p"))
  expect days.size == 5 and days[..1] == first_day
  expect tab.texts(css(".raised > li"))[1..] == coda
}

test "in an older save, the growing calf is judged on her totals, with the days before it" {
  tab = open_old_save(story_late_dive)
  tab.click("Skip to dawn")
  expect card(tab)[1]
    .ends_with("She was frightened for 0 min and alone for 34 h 46 min in all, and grew up timid.")
  expect courages(tab)[4] == "timid"
}

test "an older save has no orcas on its day, and then the ones that it would have had" {
  tab = open_old_save(story_v1)
  tab.click("Dive, Coda")
  tab.reload()
  expect tab.count(css(".plan :is(.orcas, .visit)")) == 0
  tab.click("Skip to dawn")
  expect tab.texts(css(".orcas"))[0].starts_with("Orcas come at 07:00.")
  tab.click("Skip to dawn")
  tab.click("Diary")
  expect tab.texts(css(".days p")).map(line => line.contains("orcas") or line.contains("ring"))
    == [false, false, true]
  expect tab.texts(css(".raised p")) == [
    "Coda spent 31 h 17 min with Orla, so she hunts at 1,200 m, and is patient with babies. She had "
      + "company for 97% of her childhood, and practiced down to 597 m.",
  ]
}

test "an older save opens in the middle of a dive that orcas would have ruled out" {
  tab = open_old_save(story_before_orcas)
  expect tab.texts(css(".company"))[0].starts_with("Wren is diving with ")
  expect courages(tab) == ["bold", "timid", "steady", "steady", "steady"]
  tab.click("Skip to dawn")
  expect tab.texts(css(".orcas"))[0].starts_with("Orcas come at 22:00.")
  tab.click("Diary")
  tab.click("Coda’s five days")
  expect tab.texts(css(".raised p"))[0].ends_with(" m.")
  expect tab.texts(css(".raised .days p"))[2..] == [
    "Day 3 In company for 59% of it, and alone for 9 h 46 min.",
    "Day 4 In company for 68% of it, and alone for 7 h 34 min.",
    "Day 5 In company for 65% of it, and alone for 8 h 19 min.",
  ]
}

test "an older save's 15 minutes count toward the suggestion that stood" {
  (time, orla, brine) = each(
    ("06:19", "Babysit tried once", "Her own choice"),
    ("06:20", "Babysit by habit", "Dive tried once"),
  )
  tab = open_old_save(story_v1)
  play_until(tab, time)
  tab.click("Babysit, Orla")
  tab.click("Dive, Brine")
  tab.reload()
  tab.click("Skip to dawn")
  expect plan_in(tab, "Orla at 06:00") == orla and plan_in(tab, "Brine at 06:00") == brine
}

test "an older save in the middle of a late dive opens, and she grows up at dawn" {
  tab = open_old_save(story_late_dive)
  expect clock(tab) == "Day 5 of 5, 05:58" and tab.is_visible("Coda is diving with Tansy")
  tab.click("Skip to dawn")
  expect clock(tab) == "Day 1 of 5, 06:00" and card(tab)[0] == "Coda has grown up"
  tab.click("Diary")
  expect tab.has_text(css(".raised"), "practiced down to 493 m.")
}

// The page saved these after six days were skipped, and the seventh was played until 07:12.
const three_parts_family: [u8] = embed "../../fixtures/three_parts/family.json"
const three_parts_last_move: [u8] = embed "../../fixtures/three_parts/last_move.json"
const three_parts_last_played: [u8] = embed "../../fixtures/three_parts/last_played.json"

// The family was in sight just now, so there's no time away.
fn open_three_parts(last_played: [u8]) -> BrowserTab {
  open_game(stored: [
    ("family", three_parts_family.utf8_lossy()),
    ("last_move", three_parts_last_move.utf8_lossy()),
    ("last_played", last_played.utf8_lossy()),
    ("last_seen", json.encode(Clock.now())),
  ])
}

test "a save in three parts opens at the minute that was last played" {
  tab = open_three_parts(three_parts_last_played)
  expect clock(tab) == "Day 2 of 5, 07:12" and tab.is_visible("Wren is diving with Coda")
  expect tab.texts(css(".totals li")) == [
    "Orla 3 h 43 min", "Brine 2 min", "Marea 2 h 22 min", "Tansy 4 h 12 min", "Coda 5 h 47 min",
    "Alone 9 h 6 min",
  ]
  tab.click("Diary")
  expect tab.has_text(css(".raised"), "Coda spent 34 h 57 min with Orla")
}

test "if only its latest minute can't be read, it opens at its latest move, with no card" {
  tab = open_three_parts("\{")
  expect clock(tab) == "Day 2 of 5, 06:00" and tab.has_text(css(".company"), "Wren is")
  expect card(tab).is_empty()
  tab.click("Diary")
  expect tab.has_text(css(".raised"), "Coda spent 34 h 57 min with Orla")
}
