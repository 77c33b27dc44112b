import test_tabs { BrowserTab, css, role, wait }
import ../helpers { clock, open_game, press_turns }
import ../rules/family { Family }
import ../rules/stories { live_for }

with test_tabs

test "an empty diary says what will go in it" {
  tab = open_game()
  tab.click("Diary")
  expect tab.is_visible("Each day is written down here at the next dawn.")
  expect tab.is_visible("Nobody yet. Coda will be grown after 5 days.")
}

test "a finished day is written down" {
  tab = open_game()
  press_turns(tab)
  tab.click("Skip to dawn")
  tab.click("Diary")

  // Taking turns leaves her alone for 45 minutes, and 1,395 of 1,440 is 96%.
  expect tab.texts(css(".days p")) == ["Day 1 In company for 96% of it, and alone for 45 min."]
}

test "a grown calf's entry agrees with a count of her minutes" {
  var family = Family()
  companions = live_for(edit family, 7200)
  minutes = List.filled_by(4, id => companions.count(it => it == id))
  expect minutes.max() == minutes[0]

  tab = open_game()
  for _ in 0..5 { tab.click("Skip to dawn") }
  tab.click("Diary")
  expect tab.texts(css(".raised p")) == [
    "Coda spent {minutes[0] / 60} h {minutes[0] % 60} min with Orla, so she hunts at 1,200 m, and is "
      + "patient with babies. She had company for {minutes.sum() / 72}% of her childhood, and "
      + "practiced down to {family.calf.reach} m. She was frightened for 39 min and alone for "
      + "42 h 44 min in all, and grew up timid.",
  ]
  expect tab.is_visible("Wren’s days") and tab.count(css(".days li")) == 0
}

fn open_diary_after(days: Int) -> BrowserTab {
  tab = open_game()
  for _ in 0..days { tab.click("Skip to dawn") }
  tab.click("Diary")
  tab
}

fn tip(tab: BrowserTab) -> List<Text> {
  wait(1s)
  tab.texts(role(:tooltip))
}

// These are her days if nothing is suggested.
const codas_days: List<Text> = [
  "Day 1 In company for 60% of it, and alone for 9 h 28 min.",
  "Day 2 In company for 66% of it, and alone for 7 h 57 min.",
  "Day 3 In company for 57% of it, and alone for 10 h 5 min. The ring held.",
  "Day 4 In company for 70% of it, and alone for 7 h 3 min. The orcas frightened her for 38 min.",
  "Day 5 In company for 65% of it, and alone for 8 h 11 min. The orcas frightened her for 1 min.",
]

test "a grown calf's five days are folded away at first, and are the same after a reload" {
  tab = open_diary_after(5)
  expect not tab.is_visible(codas_days[4])
  tab.click("Coda’s five days")
  expect tab.texts(css(".raised .days p")) == codas_days and tab.is_visible(codas_days[4])

  tab.reload()
  tab.click("Diary")
  tab.focus("Start a new family")
  tab.press("shift+tab")
  tab.press("enter")
  expect tab.texts(css(".raised .days p")) == codas_days
  tab.press("enter")
  expect not tab.is_visible(codas_days[4])
}

test "each entry unfolds by itself, and stays as it is when the next calf grows up" {
  tab = open_diary_after(9)
  tab.click("Coda’s five days")
  tab.click("Skip to dawn")
  expect tab.texts(css(".raised .days p")) == codas_days

  tab.click("Wren’s five days")
  lines = tab.texts(css(".raised .days p"))
  expect lines[4]
    == "Day 5 In company for 67% of it, and alone for 7 h 52 min. The orcas frightened her for 35 min."
  expect lines[5..] == codas_days
  tab.click("Coda’s five days")
  expect tab.texts(css(".raised .days p")) == lines[..5]
}

// A stretch of the first day in the oldest entry, counting from 1.
fn codas_stretch(place: Int) -> Text {
  css(".raised > :last-child .days > :first-child .ribbon > :nth-child({place})")
}

test "the keys and the pointer read a grown calf's ribbon, with a companion who has left" {
  set_time_limit(120s)

  // Juno, Wren and Coda each have a first day drawn, and Tab has to scroll to reach Coda's.
  tab = open_diary_after(11)
  tab.resize(1280, 840)
  tab.click("Wren’s five days")
  tab.press_in("Coda’s five days", "enter")
  expect tab.count(css(".days li")) == 11 and tab.bounding_box(codas_stretch(1)).y > 840.0

  for (key, place, text) in [
    ("tab", 1, "Tansy, 50 min"),
    ("right", 2, "Orla, 58 min"),
    ("right", 3, "Alone, 43 min"),
  ] {
    tab.press(key)
    expect tab.is_focused(codas_stretch(place)) and tip(tab) == [text]
  }

  tab.hover(codas_stretch(2))
  expect tip(tab) == ["Orla, 58 min"]
  expect (tab.attribute(codas_stretch(2), "style") else "").contains("rgb(196, 176, 255)")
}

test "starting a new family forgets a grown calf's days" {
  tab = open_diary_after(5)
  expect tab.is_visible("Coda’s five days")
  tab.click("Start a new family")
  tab.click("Start over")
  expect not tab.is_visible("Coda’s five days")
}

test "starting over asks first, and then forgets the family for good" {
  tab = open_game()
  tab.click("Skip to dawn")
  tab.click("Diary")
  tab.click("Start a new family")
  tab.click("Cancel")
  expect clock(tab) == "Day 2 of 5, 06:00"
  tab.click("Start a new family")
  tab.click("Start over")
  tab.reload()
  expect clock(tab) == "Day 1 of 5, 06:00"
}
