// One family in two windows, side by side.
import test_tabs { BrowserTab, becomes_true, css, wait }
import ./helpers { clock, open_game, plan_in }
import ./rules/clock as watches

with test_tabs

// It has a frame for each minute at 12×, so that its clock shows them all.
fn open_window() -> BrowserTab {
  tab = open_game()
  tab.resize(340, 400)  // A small picture is quicker to paint.
  tab.set_frame_rate(40)
  tab
}

// Plays a new family at 12×, which is 36 minutes a second, until just that many have passed.
fn race_for(tab: BrowserTab, minutes: Int) {
  tab.click("12×")
  wait(1s * (minutes - 4) / 36)
  for _ in 0..30 {
    if clock(tab).ends_with(watches.time_of_day(minutes)) { return }
    wait(10ms)
  }
}

test "a press in the second window goes on from the minute that the first has reached" {
  set_time_limit(120s)
  presses = each<List<Str>>(["Skip to dawn", "Undo the skip"], ["Rest, Orla"])
  (first, second) = (open_window(), open_game())
  race_for(first, 140)
  expect clock(first) == "Day 1 of 5, 08:20"
  for press in presses { second.click(press) }
  wait(1s)
  for tab in [first, second] {
    expect clock(tab) == "Day 1 of 5, 08:20" and tab.is_visible("Play")
    tab.reload()
    expect clock(tab) == "Day 1 of 5, 08:20"
  }
}

test "following them in the second window plays on from there" {
  set_time_limit(120s)
  (first, second) = (open_window(), open_game())
  race_for(first, 140)
  expect clock(first) == "Day 1 of 5, 08:20"
  second.click("Follow them")
  expect clock(second) == "Day 1 of 5, 08:20"
  expect becomes_true(2s, () => clock(second).ends_with("08:23"))
  expect first.is_visible("Play") and second.is_visible("Pause")
}

test "a suggestion just after the other window was paused loses no minute" {
  set_time_limit(120s)
  (first, second) = (open_window(), open_game())
  race_for(first, 108)
  first.click("Pause")
  expect clock(first) == "Day 1 of 5, 07:48"
  wait(500ms)
  second.click("Rest, Orla")
  wait(100ms)
  for tab in [first, second] {
    expect clock(tab) == "Day 1 of 5, 07:48" and plan_in(tab, "Orla at 06:00") == "Rest suggested"
  }
}
