import test_tabs { BrowserTab, css, wait }
import ./helpers { clock, open_game, plan_in }

with test_tabs

fn press_sea(tab: BrowserTab, x: F64, y: F64) {
  tab.point_at(css("canvas"), x, y)
  tab.pointer_down()
  tab.pointer_up()
}

fn picked_name(tab: BrowserTab) -> List<Text> { tab.texts(css(".picked b")) }

test "pressing a whale picks her, and pressing open water lets her be" {
  tab = open_game()
  tab.resize(1280, 800)
  wait(1s)
  press_sea(tab, 298.0, 690.0)
  expect picked_name(tab) == ["Brine"] and tab.count(css(".notice")) == 0
  tab.click(css(".picked button", text: "Rest"))
  expect plan_in(tab, "Brine at 06:00") == "Rest suggested"

  // Orla is upright, so her tail is well below her depth.
  press_sea(tab, 120.0, 330.0)
  expect picked_name(tab) == ["Orla"]
  press_sea(tab, 260.0, 330.0)
  expect picked_name(tab) == []
}

test "the keys pick a whale, make a suggestion and run the clock" {
  tab = open_game()
  tab.press("b")
  tab.press("5")
  expect picked_name(tab) == [] and tab.count(css(".track .suggested")) == 0
  tab.press("3")
  tab.press("b")
  expect plan_in(tab, "Marea at 06:00") == "Babysit suggested"
  tab.press("escape")
  expect picked_name(tab) == []
  tab.press("p")
  wait(1100ms)
  tab.press("p")
  wait(1s)
  expect clock(tab) == "Day 1 of 5, 06:03"
}

test "the bar says what the picked whale is doing, and letting her be leaves her suggestion" {
  tab = open_game()
  for key in ["2", "r"] { tab.press(key) }
  expect tab.texts(css(".picked p")) == ["Brine Hunting squid, to ease her hunger. Not sleepy."]
  tab.click("Let her be")
  expect tab.count(css(".picked")) == 0
  tab.press("d")
  expect plan_in(tab, "Brine at 06:00") == "Rest suggested"
  expect tab.count(css(".track .suggested")) == 1
}

fn hold(tab: BrowserTab, key: Str, repeats: Int) {
  tab.key_down(key)
  for _ in 0..repeats { tab.key_repeat(key) }
  tab.key_up(key)
}

test "holding B doesn't take the suggestion back" {
  tab = open_game()
  tab.press("3")
  hold(tab, "b", 1)
  expect plan_in(tab, "Marea at 06:00") == "Babysit suggested"
}

test "any shortcut does the same when it's held as when it's tapped" {
  set_time_limit(120s)
  (tapped, held) = (open_game(), open_game(browser: "another"))
  for key in ["1", "b", "2", "d", "3", "r", "4", "5", "escape", "p", "p"] {
    tapped.press(key)
    hold(held, key, 3)
    expect held.screen() == tapped.screen()
  }
}

test "a picked whale who has left the family is no longer offered" {
  tab = open_game()
  tab.press("1")
  for _ in 0..10 { tab.click("Skip to dawn") }
  tab.click("Follow them")
  tab.press("d")
  expect picked_name(tab) == [] and tab.count(css(".track .suggested")) == 0
}

test "the help stops the clock, lists the keys and closes" {
  tab = open_game()
  tab.click("Play")
  tab.click("How to play")
  wait(2s)
  tab.click(css("summary"))
  expect tab.is_visible("Pick Tansy")
  tab.click("Back to the sea")
  expect not tab.is_visible("Pick Tansy") and clock(tab) == "Day 1 of 5, 06:00"
}
