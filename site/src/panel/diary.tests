import test_tabs { css }
import ../helpers { open_game, suggest_turns }
import ../rules/family { Family }

with test_tabs

test "an empty diary says what will go in it" {
  tab = open_game()
  tab.click("Diary")
  expect tab.is_visible("Each day is written down here at the next dawn.")
  expect tab.is_visible("Nobody yet. Coda will be grown after 5 days.")
}

test "a finished day is written down" {
  tab = open_game()
  suggest_turns(tab)
  tab.click("Skip to dawn")
  tab.click("Diary")

  // Taking turns leaves her alone for 45 minutes, and 1,395 of 1,440 is 96%.
  expect tab.texts(css(".days p")) == ["Day 1 In company for 96% of it, and alone for 45 min."]
}

test "a grown calf's entry agrees with a count of her minutes" {
  var family = Family(), minutes = List.filled(4, 0)
  for _ in 0..7200 {
    if family.pass_minute() is some(id) { minutes[id] += 1 }
  }

  expect minutes.max() == minutes[0]

  tab = open_game()
  for _ in 0..5 { tab.click("Skip to dawn") }
  tab.click("Diary")
  expect tab.texts(css(".raised p")) == [
    "Coda spent {minutes[0] / 60} h {minutes[0] % 60} min with Orla, so she hunts at 1,200 m, and is "
      + "patient with babies. She had company for {minutes.sum() / 72}% of her childhood, and "
      + "practiced down to {family.calf.reach} m.",
  ]
  expect tab.is_visible("Wren’s days") and tab.count(css(".days li")) == 0
}
