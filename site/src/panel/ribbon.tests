import test_tabs { BrowserTab, css, role, wait }
import ../helpers { cell, open_game, press_turns }

with test_tabs

fn tip_after(tab: BrowserTab, key: Str) -> List<Text> {
  tab.press(key)
  wait(500ms)
  tab.texts(role(:tooltip))
}

test "the keys tell who was with the calf in a day, and for how long, as the pointer does" {
  tab = open_game()
  tab.click("Babysit, Tansy")
  tab.click("Skip to dawn")
  tab.click("Diary")
  tab.focus("Start a new family")
  expect tip_after(tab, "shift+tab") == ["Tansy, 3 h"]
  expect tip_after(tab, "right")[0].starts_with("Alone, ")
  expect tip_after(tab, "left") == ["Tansy, 3 h"]
}

test "whatever has a tip for the pointer can take the keyboard's focus" {
  tab = open_game()
  tab.click("Skip to dawn")
  tab.click(each("Today", "Diary"))

  // A notice's day is in the diary too, and the day so far is drawn over the same in the plan.
  with_tips = ":is([title], [data-tip]):not(.notice .ribbon *, .so-far *)"
  expect tab.count(css(".panel .ribbon {with_tips}")) > 0
  expect tab.count(css("{with_tips}:not(button, [tabindex])")) == 0
}

test "the plan's ribbon stays in reach when a suggestion leaves it with fewer spells" {
  tab = open_game()
  tab.press_in(css(".expected > :first-child"), "end")
  expect tab.is_focused(css(".expected > :last-child"))
  spells = tab.count(css(".expected > *"))
  press_turns(tab)
  expect tab.count(css(".expected > *")) < spells
  tab.press_in(cell("Orla at 06:00"), "shift+tab")
  expect tab.is_focused(css(".expected > :last-child"))
}
