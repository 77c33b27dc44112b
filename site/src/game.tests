import test_tabs { BrowserTab, css }
import ./helpers { cell, open_game, plan_in, play_until }

with test_tabs

fn press_at(tab: BrowserTab, time: Str, button: Str) {
  play_until(tab, time)
  tab.click(button)
}

// Ends the day, and reads the whale's square for the 06:00 watch.
fn square_at_dawn(tab: BrowserTab, name: Str) -> Text {
  tab.click("Skip to dawn")
  plan_in(tab, "{name} at 06:00")
}

test "hours of babysitting become a habit, although she's sent to dive at the end" {
  set_time_limit(120s)
  tab = open_game()
  for square in ["Babysit tried once", "Babysit by habit"] {
    tab.click("Babysit, Tansy")
    press_at(tab, "08:50", "Dive, Tansy")
    expect square_at_dawn(tab, "Tansy") == square
  }

  expect tab.has_text(css(".notice"), "The family has 1 habit.")
}

test "a suggestion that's taken back counts if it was kept for 20 minutes" {
  (time, square) = each(("06:19", "Her own choice"), ("06:20", "Babysit tried once"))
  tab = open_game()
  tab.click("Babysit, Tansy")
  press_at(tab, time, "Babysit, Tansy")
  expect square_at_dawn(tab, "Tansy") == square
}

test "separate stretches add up, even across a reload" {
  tab = open_game()
  tab.click("Babysit, Tansy")
  press_at(tab, "06:15", "Babysit, Tansy")
  tab.reload()
  press_at(tab, "07:00", "Babysit, Tansy")
  press_at(tab, "07:10", "Babysit, Tansy")
  expect square_at_dawn(tab, "Tansy") == "Babysit tried once"
}

test "pressing a square all the way round loses no minutes" {
  set_time_limit(120s)
  tab = open_game()
  tab.click("Babysit, Tansy")
  play_until(tab, "08:45")
  for _ in 0..4 { tab.click(cell("Tansy at 06:00")) }
  expect square_at_dawn(tab, "Tansy") == "Babysit tried once"
}

test "of two suggestions in a watch, the one that was kept longer counts" {
  (time, square) = each(("08:00", "Babysit tried once"), ("06:30", "Dive tried once"))
  tab = open_game()
  tab.click("Babysit, Tansy")
  press_at(tab, time, "Dive, Tansy")
  expect square_at_dawn(tab, "Tansy") == square
}

test "babysitting wins a tie with diving, but not when it's a minute short" {
  (from, to, square) =
    each(("06:30", "07:00", "Babysit tried once"), ("06:31", "07:01", "Dive tried once"))
  tab = open_game()
  tab.click("Dive, Brine")
  press_at(tab, from, "Babysit, Brine")
  press_at(tab, to, "Babysit, Brine")
  expect square_at_dawn(tab, "Brine") == square
}
