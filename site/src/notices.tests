import test_tabs { BrowserTab, css, wait }
import ./helpers {
  card, cell, clock, open_game, open_story, plan_in, play_to_dawn, press_fed_turns, press_turns,
}
import ./rules/family { Family }
import ./rules/lineage { Lineage }
import ./rules/stories { live_for, suggest_prepared_turns, suggest_turns, turns_until }

with test_tabs

fn reach_after_turns() -> Int {
  var family = Family()
  suggest_turns(edit family)
  live_for(edit family, 1440)
  family.calf.reach
}

test "the welcome starts the clock, or can be closed without starting it" {
  tab = open_game()
  expect tab.is_visible("Coda can’t follow them down")
  tab.click("Follow them")
  wait(1100ms)
  expect tab.count(css(".notice")) == 0 and clock(tab) == "Day 1 of 5, 06:03"

  tab.click("Skip to dawn")
  tab.click("Close")
  wait(1100ms)
  expect tab.count(css(".notice")) == 0 and clock(tab) == "Day 2 of 5, 06:00"
}

test "a day's arrangements are repeated with one press, and become habits" {
  tab = open_game()
  press_turns(tab)
  tab.click("Skip to dawn")
  expect tab.is_visible("Coda was alone for 45 min")
  expect tab.has_text(css(".notice"), "Day 1 is over, and she can dive to {reach_after_turns()} m.")
    and tab.has_text(css(".notice"), "no habits yet")

  tab.click("Suggest the same again")
  expect not tab.is_visible("Suggest the same again")
  expect plan_in(tab, "Marea at 09:00") == "Babysit suggested, Babysit tried once"
  tab.click("Skip to dawn")
  expect tab.has_text(css(".notice"), "The family has 8 habits.")
  expect plan_in(tab, "Marea at 09:00") == "Babysit by habit"

  tab.click("Follow them")
  wait(1s)
  expect tab.texts(css(".doing"))[3].ends_with(", out of habit.")
}

test "a day in which each sitter eats first ends with her never alone, on the card and in the diary" {
  tab = open_game()
  press_fed_turns(tab)
  tab.click("Skip to dawn")
  expect card(tab) == [
    "Coda was never alone",
    "Day 1 is over, and she can dive to 190 m. The family has no habits yet.",
  ]
  tab.click("Diary")
  expect tab.texts(css(".days p")) == ["Day 1 In company for 100% of it, and never alone."]
}

test "repeating leaves alone what has been suggested since" {
  tab = open_game()
  press_turns(tab)
  tab.click("Skip to dawn")
  for _ in 0..2 { tab.click(cell("Marea at 09:00")) }
  tab.click("Repeat what was tried once")
  expect plan_in(tab, "Marea at 09:00") == "Dive suggested, Babysit tried once"
  expect plan_in(tab, "Brine at 12:00") == "Babysit suggested, Babysit tried once"
}

test "a day's card says how the visit went, if there was one" {
  tab = open_game()
  var news = List<List<Text>>()
  for _ in 0..4 {
    tab.click("Skip to dawn")
    news.push(tab.texts(css(".notice p")).filter(line => not line.starts_with("Day ")))
  }

  expect news == [[], [], ["The ring held."], ["The orcas frightened her for 38 min."]]
}

test "a day's card agrees with the fright that the plan had forecast" {
  tab = open_story(turns_until(4, "06:00"))
  tab.click(cell("Orla at 18:00"))
  expect tab.has_text(css(".orcas"), "she’ll be frightened for 53 min.")
  tab.click("Skip to dawn")
  expect tab.texts(css(".notice p"))[0] == "The orcas frightened her for 53 min."
}

test "the calf grows up, joins the adults, and later becomes a mother" {
  tab = open_game()
  for _ in 0..5 { tab.click("Skip to dawn") }
  expect card(tab) == [
    "Coda has grown up",
    "Orla kept her company the most. Like her, Coda hunts at 1,200 m, and is patient with babies. "
      + "She was frightened for 39 min and alone for 42 h 44 min in all, and grew up timid.",
    "On her last day she was alone for 8 h 11 min. The orcas frightened her for 1 min.",
    "Now there’s a new baby, Wren.",
  ]
  expect tab.texts(css(".nature"))[4] == "1,200 m · patient · timid · follows Orla"

  for _ in 0..5 { tab.click("Skip to dawn") }
  expect tab.is_visible("Old Orla has made her last dive, and Wren takes over her watches.")
  expect tab.texts(css(".whales h3"))
    == ["Brine grandmother", "Marea aunt", "Tansy aunt", "Coda mother", "Wren aunt"]
}

test "after eight childhoods, the new baby has the first founder's name" {
  set_time_limit(120s)
  tab = open_game()
  for _ in 0..40 { tab.click("Skip to dawn") }
  lines = card(tab)
  expect lines[0] == "Tui has grown up"
    and lines[1].starts_with("Sorrel kept her company the most.")
  expect lines[3..] == [
    "Old Juno has made her last dive, and Tui takes over her watches.",
    "Now there’s a new baby, Orla.",
  ]
  expect tab.texts(css(".company")) == ["Orla is with Tui"]
  tab.click("Diary")
  expect tab.count(css(".raised > li")) == 8
}

test "a childhood that's played through ends with both totals, on her card and in the diary" {
  set_time_limit(120s)
  tab = open_game()
  tab.resize(340, 400)  // A small picture is quicker to paint.
  for _ in 0..5 { play_to_dawn(tab) }
  sentence = "She was frightened for 39 min and alone for 42 h 44 min in all, and grew up timid."
  expect tab.texts(css(".notice p"))[0].ends_with(sentence)
  tab.click("Diary")
  expect tab.texts(css(".raised p"))[0].ends_with(sentence)
}

fn stretches(tab: BrowserTab, ribbon: Str, attribute: Str) -> List<Text?> {
  List.filled_by(
    tab.count(css("{ribbon} > *")),
    i => tab.attribute(css("{ribbon} > :nth-child({i + 1})"), attribute),
  )
}

test "the card for a grown calf has the ribbon that the plan forecast for her fifth day" {
  tab = open_game()
  for _ in 0..4 { tab.click("Skip to dawn") }
  planned = stretches(tab, ".expected", "aria-label")
  tab.click("Skip to dawn")
  expect planned.size > 1 and stretches(tab, ".notice .ribbon", "title") == planned
}

test "the card says so if she was never alone on her last day" {
  var story = Lineage()
  for day in 1..=5 {
    suggest_prepared_turns(edit story.family)
    story.pass_minutes(if day < 5 { 1440 } else { 1439 })
  }

  tab = open_story(story)
  tab.click("Skip to dawn")
  expect card(tab)[2]
    == "On her last day she was never alone. The orcas frightened her for 1 h 10 min."
}
