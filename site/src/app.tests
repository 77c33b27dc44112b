import test_tabs { css, wait }
import ./helpers { cell, clock, open_game, open_story, play_for, play_until }
import ./rules/family { Family }
import ./rules/lineage { Lineage }
import ./rules/stories { brine, live_for, live_until, orla, tansy, unguided_until }

with test_tabs

test "the first screen introduces each whale and what she's doing" {
  tab = open_game()
  expect tab.texts(css(".whales h3"))
    == ["Orla grandmother", "Brine aunt", "Marea mother", "Tansy aunt"]
  expect tab.texts(css(".nature")) == [
    "1,200 m · patient · bold · follows Marea",
    "1,400 m · reluctant · timid · follows Orla",
    "1,000 m · obliging · steady · follows Brine",
    "800 m · devoted · steady · follows Marea",
  ]
  expect tab.texts(css(".doing")) == [
    "Napping upright, to ease her tiredness.",
    "Hunting squid, to ease her hunger.",
    "Diving, following Brine’s lead.",
    "Minding Coda, since nobody else is.",
  ]
  expect tab.is_visible("Coda is with Tansy")
}

test "a whale who's only standing by doesn't say that nobody else is" {
  (day, time) = each((3, "08:26"), (4, "14:12"))
  tab = open_story(unguided_until(day, time))
  expect tab.is_visible("Coda is with Brine")
  expect tab.texts(css(".doing"))[..2] == ["Standing by.", "Minding Coda."]
}

test "a card tells of a lesson, and of getting ready to dive or nap" {
  (time, id, status) = each(
    ("06:25", tansy, "Teaching Coda to dive."),
    ("06:34", brine, "Breathing up to dive, to ease her hunger."),
    ("06:36", brine, "Breathing up to nap, following Orla’s lead."),
    ("13:47", orla, "Coming up to nap, to ease her tiredness."),
  )
  expect open_story(unguided_until(1, time)).texts(css(".doing"))[id] == status
}

test "a sitter's card says when she's too tired to go on" {
  var story = Lineage()
  for watch in 0..2 { story.suggest(orla, watch, :babysit) }
  live_until(edit story, 1, "10:11")
  expect open_story(story).texts(css(".doing"))[orla] == "Breathing up to nap, too tired to wait."
}

test "the gauges show breath, hunger and tiredness" {
  tab = open_game()

  // Brine is 18 minutes into 55 of air. She has burned 22 a minute, and eaten 165 once.
  gauges = ["Breath of Brine", "Hunger of Brine", "Tiredness of Brine"]
  expect gauges.map(label => tab.attribute(css("[aria-label='{label}']"), "aria-valuenow") else "")
    == ["67", "54", "11"]
}

test "the notches show how much each whale puts up with" {
  tab = open_game()

  // The notch is at 60%, and 0.3% more for each point of willingness, of which they have 15 and 80.
  for (name, place) in [("Brine", "64%"), ("Tansy", "84%")] {
    for need in ["Hunger", "Tiredness"] {
      style = tab.attribute(css("[aria-label='{need} of {name}'] .notch"), "style") else ""
      expect style.contains("left: {place}")
    }
  }
}

test "each notch moves up a point of willingness for every 90 minutes with the calf" {
  var family = Family()
  companions = live_for(edit family, 3 * 1440)
  minutes = List.filled_by(4, id => companions.count(it => it == id))
  tab = open_game()
  for _ in 0..3 { tab.click("Skip to dawn") }
  for id, (name, willingness) in [("Orla", 55), ("Brine", 15), ("Marea", 45), ("Tansy", 80)] {
    style = tab.attribute(css("[aria-label='Hunger of {name}'] .notch"), "style") else ""
    expect style.contains("left: {60 + (willingness + minutes[id] / 90) * 3 / 10}%")
  }
}

test "a sitter leaves in the minute after her hunger reaches its notch" {
  set_time_limit(120s)
  tab = open_game()
  tab.click(cell("Tansy at 06:00"))
  tab.click(cell("Tansy at 09:00"))

  // She starts at 18%, and gains 0.22% a minute. By 10:30 her 270 minutes with the calf have moved
  // her notch from 84% to 84.9%, which she passes after 305 minutes.
  play_until(tab, "08:00")
  play_until(tab, "10:00")
  play_until(tab, "11:05")
  expect tab.texts(css(".doing"))[3].ends_with(", as you suggested.")
  play_until(tab, "11:06")
  expect tab.texts(css(".doing"))[3].ends_with(", too hungry to wait.")
}

test "time passes only while the game plays, at the chosen pace" {
  tab = open_game()
  wait(5s)
  expect clock(tab) == "Day 1 of 5, 06:00"
  play_for(tab, 10s)
  wait(5s)
  expect clock(tab) == "Day 1 of 5, 06:30"
  tab.click("12×")
  wait(5300ms)
  expect clock(tab) == "Day 1 of 5, 09:40"  // 5.3 seconds, at 36 minutes to the second.
}

test "the chosen pace outlasts a pause" {
  set_time_limit(120s)
  tab = open_game()
  tab.resize(340, 400)  // A small picture is quicker to paint.
  tab.set_frame_rate(40)
  tab.click("4×")
  wait(5060ms)  // The clock starts at the first frame after the press.
  expect clock(tab) == "Day 1 of 5, 07:00"
  tab.click("Pause")
  tab.click("Play")
  wait(5060ms)
  expect clock(tab) == "Day 1 of 5, 08:00" and tab.attribute("4×", "aria-pressed") == "true"
}

test "time stops at dawn" {
  tab = open_game()
  tab.click("12×")
  wait(45s)
  expect clock(tab) == "Day 2 of 5, 06:00" and tab.is_visible("Play")
  expect tab.has_text(css(".notice"), "Day 1 is over")
  tab.click("Skip to dawn")
  expect clock(tab) == "Day 3 of 5, 06:00"
}

test "a hunter comes up when she's asked to babysit, and a second press takes it back" {
  tab = open_game()
  tab.click("Babysit, Brine")
  expect tab.attribute("Babysit, Brine", "aria-pressed") == "true"
  play_for(tab, 1s)
  expect tab.texts(css(".doing"))[1] == "Coming up, as you suggested."
  tab.click("Babysit, Brine")
  expect tab.attribute("Babysit, Brine", "aria-pressed") == "false"
  play_for(tab, 1s)
  expect tab.texts(css(".doing"))[1] == "Hunting squid, to ease her hunger."
}

test "a whale turns up for air although she's asked to dive" {
  tab = open_game()
  tab.click("Dive, Brine")
  play_for(tab, 7s)
  expect tab.texts(css(".doing"))[1] == "Rising for air, whatever anyone says."
}

test "the calf is alone once her sitter is sent away, and a full whale says no" {
  tab = open_game()
  tab.click("Dive, Tansy")
  tab.click("Dive, Orla")
  play_for(tab, 1s)
  expect tab.is_visible("Coda is alone")
  expect tab.texts(css(".doing"))[0] == "Napping upright, to ease her tiredness. Too full to dive."
}

test "a family of five fits a small phone" {
  tab = open_game()
  tab.resize(340, 640)
  for _ in 0..5 { tab.click("Skip to dawn") }
  expect not tab.overflows_horizontally(css("html"))
  controls = tab.bounding_box(css(".controls"))
  expect controls.x >= 0.0 and controls.x + controls.width <= 340.0
  expect not tab.bounding_box(css(".notice")).overlaps(tab.bounding_box(css(".company")))
}

test "pressing things at random breaks nothing" {
  set_time_limit(120s)
  open_game().run_random_steps(80)
}
