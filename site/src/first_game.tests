// Plays README.md's first game. If a press or a sentence changes here, change it there too.
import test_tabs { css }
import ./helpers { card, cell, open_game }

with test_tabs

test "the first game goes as README.md says" {
  tab = open_game()
  expect card(tab)[0] == "Coda can’t follow them down"
  expect tab.texts(css(".forecast"))
    == ["As things stand, she’ll be alone for 9 h 28 min before dawn, starting at 07:48."]

  for square in [
    "Tansy at 06:00", "Tansy at 18:00", "Marea at 09:00", "Marea at 21:00", "Brine at 12:00",
    "Brine at 00:00", "Orla at 15:00", "Orla at 03:00",
  ] {
    tab.click(cell(square))
  }

  expect tab.texts(css(".forecast"))
    == ["As things stand, she’ll be alone for 45 min before dawn, starting at 11:25."]

  tab.click("Skip to dawn")
  expect card(tab) == [
    "Coda was alone for 45 min",
    "Day 1 is over, and she can dive to 187 m. The family has no habits yet.",
  ]

  tab.click("Suggest the same again")
  tab.click("Skip to dawn")
  expect card(tab) == [
    "Coda was alone for 1 h 25 min",
    "Day 2 is over, and she can dive to 288 m. The family has 8 habits.",
  ]
  expect tab.texts(css(".orcas")) == ["Orcas come at 10:00. As things stand, the ring will hold."]

  for _ in 0..3 { tab.click("Skip to dawn") }
  expect card(tab)[..2] == [
    "Coda has grown up",
    "Tansy kept her company the most. Like her, Coda hunts at 800 m, and is devoted with babies. "
      + "She was frightened for 53 min and alone for 4 h 22 min in all, and grew up steady.",
  ]
  expect card(tab)[3] == "Now there’s a new baby, Wren."
}
