// Taking back a skip to dawn.
import test_tabs { BrowserTab, becomes_true, css, wait }
import ./helpers { cell, clock, open_game, plan_in, play_until, suggest_turns }
import ./rules/lineage { Lineage }
import ./rules/stories { unguided_until }
import ./visits { open_story, saved_story }

with test_tabs

fn skip(tab: BrowserTab) { tab.click("Skip to dawn") }
fn undo(tab: BrowserTab) { tab.click("Undo the skip") }
fn is_offered(tab: BrowserTab) -> Bool { tab.is_visible("Undo the skip") }
fn card(tab: BrowserTab) -> List<Text> { tab.texts(css(".notice :is(h2, p)")) }

fn days_in_diary(tab: BrowserTab) -> List<Text> {
  tab.click("Diary")
  days = tab.texts(css(".days b"))
  tab.click("Today")
  days
}

test "a skipped day, orcas and all, can be taken back and planned again" {
  tab = open_game()
  for day in 1..=4 {
    if day <= 2 { suggest_turns(tab) }
    skip(tab)
  }

  expect card(tab)[..2] == ["Coda was alone for 1 h", "The orcas frightened her for 8 min."]
  undo(tab)
  expect clock(tab) == "Day 4 of 5, 06:00" and card(tab).is_empty()
  expect days_in_diary(tab) == ["Day 1", "Day 2", "Day 3"]
  expect tab.screen().contains("She has been frightened for 0 min.")

  tab.click(cell("Marea at 18:00"))
  skip(tab)
  expect card(tab)[..2] == ["Coda was alone for 1 h 19 min", "The ring held."]
}

test "an undo takes back the day's new habits, and drops what was suggested since" {
  tab = open_game()
  suggest_turns(tab)
  skip(tab)
  tab.click("Suggest the same again")
  skip(tab)
  expect tab.has_text(css(".notice"), "The family has 8 habits.")
  tab.click(cell("Brine at 06:00"))
  undo(tab)
  expect clock(tab) == "Day 2 of 5, 06:00" and tab.count(css(".track .habit")) == 0
  expect plan_in(tab, "Tansy at 06:00") == "Babysit suggested, Babysit tried once"
  expect plan_in(tab, "Brine at 06:00") == "Her own choice"

  skip(tab)
  expect card(tab)[0] == "Coda was alone for 1 h 25 min"
  expect tab.has_text(css(".notice"), "The family has 8 habits.")
}

test "the minutes kept before a skip still count after its undo, and the skipped ones don't" {
  (time, square) = each(("06:19", "Her own choice"), ("06:20", "Babysit tried once"))
  tab = open_game()
  tab.click("Babysit, Tansy")
  play_until(tab, "06:15")
  skip(tab)
  undo(tab)
  expect clock(tab) == "Day 1 of 5, 06:15"
  play_until(tab, time)
  tab.click("Babysit, Tansy")
  skip(tab)
  expect plan_in(tab, "Tansy at 06:00") == square
}

test "a skip in the middle of play is undone to that minute, paused and saved" {
  tab = open_story(unguided_until(4, "19:15"))
  tab.click("Play")
  expect becomes_true(5s, () => clock(tab).ends_with("19:20"))
  skip(tab)
  undo(tab)
  expect saved_story(tab) == unguided_until(4, "19:20")
  for _ in 0..2 {
    wait(1s)
    expect clock(tab) == "Day 4 of 5, 19:20" and tab.is_visible("Play") and card(tab).is_empty()
    expect tab.is_visible("Coda is frightened")
    expect tab.screen().contains("She has been frightened for 20 min.")
    expect tab.texts(css(".orcas"))
      == ["Orcas are here until 20:30. As things stand, she’ll be frightened for 38 min in all."]
    tab.reload()
  }
}

test "only the latest skip can be undone" {
  tab = open_game()
  for _ in 0..2 { skip(tab) }
  undo(tab)
  expect clock(tab) == "Day 2 of 5, 06:00" and not is_offered(tab)
  expect days_in_diary(tab) == ["Day 1"]
}

test "an undo makes a grown calf a calf again, and brings back the elder whose place she took" {
  (days, heading) = each((4, "Coda has grown up"), (9, "Wren has grown up"))
  var story = Lineage()
  for _ in 0..days * 1440 + 700 { _ = story.pass_minute() }
  tab = open_story(story)
  before = tab.screen()
  skip(tab)
  expect card(tab)[0] == heading
  undo(tab)
  expect tab.screen() == before and saved_story(tab) == story
}
