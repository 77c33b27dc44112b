import test_tabs { css, wait }
import ../helpers { clock, open_game, open_story, plan_in, play_for, save_of, saved_story }
import ../rules/lineage { Lineage }
import ../rules/stories { unguided_for, unguided_until }

with test_tabs

test "a reload keeps the time, and a suggestion that was made just before it" {
  tab = open_game()
  play_for(tab, 10s)
  tab.click("Rest, Tansy")
  doing = tab.texts(css(".doing"))
  tab.reload()
  expect clock(tab) == "Day 1 of 5, 06:30" and tab.texts(css(".doing")) == doing
  expect plan_in(tab, "Tansy at 06:00") == "Rest suggested"
}

test "neither play nor a move writes the diary again" {
  tab = open_story(unguided_for(days: 5, minutes: 1430))
  tab.click("Dive, Brine")
  whole = tab.stored(:local, "family")
  for _ in 0..2 {
    tab.click("12×")
    wait(3s)
  }

  tab.click("Skip to dawn")
  tab.reload()
  expect clock(tab) == "Day 3 of 5, 06:00" and tab.stored(:local, "family") == whole
}

test "play that couldn't be saved is kept while the tab is open, and saved once there's room" {
  tab = open_game()
  tab.click("Skip to dawn")
  tab.set_storage_full(true)
  tab.click("Skip to dawn")
  tab.hide()
  tab.show()
  expect clock(tab) == "Day 3 of 5, 06:00"
  tab.set_storage_full(false)
  tab.reload()
  expect clock(tab) == "Day 3 of 5, 06:00"
}

test "minutes that couldn't be saved are saved once there's room, and those before are kept" {
  press = each<Str?>(none, "Dive, Brine", "Skip to dawn")
  tab = open_story(unguided_until(5, "12:00"))
  play_for(tab, 2s)
  before = saved_story(tab)
  tab.set_storage_full(true)
  if press is some(button) { tab.click(button) }
  play_for(tab, 3s)
  expect saved_story(tab) == before
  tab.set_storage_full(false)
  screen = tab.texts(css(".clock, .doing"))
  tab.reload()
  expect tab.texts(css(".clock, .doing")) == screen
}

test "a family that's being played is saved again if the browser's storage is cleared" {
  tab = open_game()
  tab.click("Skip to dawn")
  tab.click("Play")
  wait(1s)
  for key in tab.stored_keys(:local) { tab.store(:local, key, none) }
  wait(3s)
  tab.click("Pause")
  time = clock(tab)
  expect time.starts_with("Day 2") and clock(open_game()) == time
}

test "if only the latest move can't be read, the diary is kept and the move is set aside" {
  tab = open_game()
  for _ in 0..6 { tab.click("Skip to dawn") }
  tab.store(:local, "last_move", "\{", is_heard: false)
  tab.reload()
  expect clock(tab) == "Day 1 of 5, 06:00" and tab.is_visible("Wren is with Coda")
  tab.click("Dive, Brine")
  expect tab.stored(:local, "last_move.unread") == "\{"
}

test "a save in which a whale couldn't reach the surface is refused" {
  good = save_of(Lineage())
  bad = good.replace(`"depth":1400,"breath":37`, `"depth":1400,"breath":5`)
  expect bad != good
  tab = open_game(stored: [("family", bad)])
  expect tab.is_visible("The family that was saved here couldn’t be read, so this is a new one.")

  // The new family takes its place, but the text is set aside.
  tab.click("Follow them")
  expect tab.stored(:local, "family.unread") == bad
}
