// One family in several windows or tabs.
import json
import random
import test_tabs { BrowserTab, becomes_true, wait }
import ../helpers { card, clock, open_game, open_story, plan_in, play_on_unheard, saved_story }
import ../rules/clock as watches { Minute }
import ../rules/lineage { Lineage }
import ../rules/saves { SavedFamily, SavedMinute }
import ../rules/stories { unguided_until }

with test_tabs

// It has a frame for each minute at 12×, so that its clock shows them all.
fn open_window() -> BrowserTab {
  tab = open_game()
  tab.resize(340, 400)  // A small picture is quicker to paint.
  tab.set_frame_rate(40)
  tab
}

// Plays a new family at 12×, which is 36 minutes a second, until just that many have passed.
fn race_for(tab: BrowserTab, minutes: Int) {
  tab.click("12×")
  wait(1s * (minutes - 4) / 36)
  for _ in 0..30 {
    if clock(tab).ends_with(watches.time_of_day(minutes)) { return }
    wait(10ms)
  }
}

test "two tabs follow one family, and only one of them runs its clock" {
  set_time_limit(120s)
  (first, second) = (open_game(), open_game())
  first.click("Follow them")
  wait(5s)
  expect card(second)[0] == "They’ve moved on in another tab"

  second.click("Follow them")
  second.click("Dive, Tansy")
  wait(5s)
  expect first.is_visible("Play") and second.is_visible("Pause")
  expect plan_in(first, "Tansy at 06:00") == "Dive suggested"
  expect plan_in(second, "Tansy at 06:00") == "Dive suggested"
}

test "a skip or a repeat reaches the other tab at once, before it can save over it" {
  (first, second) = (open_game(), open_game())
  first.click("Babysit, Tansy")
  first.click("Skip to dawn")
  wait(100ms)
  expect clock(second) == "Day 2 of 5, 06:00"
  first.click("Suggest the same again")
  wait(100ms)
  expect plan_in(second, "Tansy at 06:00") == "Babysit suggested, Babysit tried once"
}

test "closing a tab that was only keeping up doesn't stop the one that's played, or set it back" {
  (first, second) = (open_game(), open_game())
  first.click("12×")
  wait(5500ms)
  expect clock(first) == "Day 1 of 5, 09:18"
  second.close()
  wait(1s)
  expect clock(first) == "Day 1 of 5, 09:54" and first.is_visible("Pause")
}

type Glance = hide | hide_and_show | reload | close | open_another

fn glance_at(tab: BrowserTab, glance: Glance) {
  match glance {
    :hide => tab.hide()
    :hide_and_show => {
      tab.hide()
      tab.show()
    }
    :reload => tab.reload()
    :close => tab.close()
    :open_another => open_game().close()
  }
}

test "a tab in which nothing is pressed makes no difference to the one that's played" {
  set_time_limit(120s)
  (press, glance) = (each("12×", "Skip to dawn"), each(Glance.all))
  (played, idle, only) = (open_game(), open_game(), open_game(browser: "another"))
  for tab in [played, idle, only] { tab.resize(340, 400) }  // A small picture is quicker to paint.
  for tab in [played, only] { tab.click(press) }
  wait(3s)
  glance_at(idle, glance)
  wait(1s)
  expect played.screen() == only.screen()
}

test "a press in the second window goes on from the minute that the first has reached" {
  set_time_limit(120s)
  presses = each<List<Str>>(["Skip to dawn", "Undo the skip"], ["Rest, Orla"])
  (first, second) = (open_window(), open_game())
  race_for(first, 140)
  expect clock(first) == "Day 1 of 5, 08:20"
  for press in presses { second.click(press) }
  wait(1s)
  for tab in [first, second] {
    expect clock(tab) == "Day 1 of 5, 08:20" and tab.is_visible("Play")
    tab.reload()
    expect clock(tab) == "Day 1 of 5, 08:20"
  }
}

test "following them in the second window plays on from there" {
  set_time_limit(120s)
  (first, second) = (open_window(), open_game())
  race_for(first, 140)
  expect clock(first) == "Day 1 of 5, 08:20"
  second.click("Follow them")
  expect clock(second) == "Day 1 of 5, 08:20"
  expect becomes_true(2s, () => clock(second).ends_with("08:23"))
  expect first.is_visible("Play") and second.is_visible("Pause")
}

test "a suggestion just after the other window was paused loses no minute" {
  set_time_limit(120s)
  (first, second) = (open_window(), open_game())
  race_for(first, 108)
  first.click("Pause")
  expect clock(first) == "Day 1 of 5, 07:48"
  wait(500ms)
  second.click("Rest, Orla")
  wait(100ms)
  for tab in [first, second] {
    expect clock(tab) == "Day 1 of 5, 07:48" and plan_in(tab, "Orla at 06:00") == "Rest suggested"
  }
}

test "a window that's opened in the middle of play keeps up, and says so once" {
  first = open_game()
  first.click("Follow them")
  wait(1s)
  second = open_game()
  expect clock(second) == clock(first) and clock(first) != "Day 1 of 5, 06:00"
  wait(1s)
  expect clock(second) == clock(first) and second.is_visible("They’ve moved on in another tab")

  // Its card stays away for long enough to pick a whale and make a suggestion.
  second.press("1")
  wait(1s)
  time = clock(first)
  second.press("r")
  expect clock(first) == time and plan_in(first, "Orla at 06:00") == "Rest suggested"
}

test "three windows keep in step, and a press in the third stops them all" {
  set_time_limit(120s)
  tabs = [open_window(), open_game(), open_game()]
  race_for(tabs[0], 72)
  for tab in tabs { expect clock(tab) == "Day 1 of 5, 07:12" }
  tabs[2].click("Babysit, Brine")
  wait(1s)
  for tab in tabs {
    expect clock(tab) == "Day 1 of 5, 07:12" and tab.is_visible("Play")
    expect plan_in(tab, "Brine at 06:00") == "Babysit suggested"
  }
}

test "a tab that has slept for an hour doesn't undo the days that were played in another" {
  tab = open_game()
  tab.click("Skip to dawn")
  tab.hide()
  wait(1h)
  play_on_unheard(tab)
  tab.show()
  expect clock(tab) == "Day 4 of 5, 06:00"
  tab.reload()
  expect clock(tab) == "Day 4 of 5, 06:00"
}

test "however a tab fell asleep, and for however long, it goes on from the newest save" {
  first_press = each("Close", "Babysit, Tansy", "12×")
  (asleep, unwatched, time) = each((1s, 0s, "06:00"), (1h, 0s, "06:00"), (1h, 20m, "06:20"))
  tab = open_game()
  tab.click(first_press)
  tab.hide()
  wait(asleep)
  play_on_unheard(tab)
  wait(unwatched)
  tab.show()
  wait(3s)
  tab.click("Dive, Brine")
  tab.reload()
  expect clock(tab) == "Day 4 of 5, {time}"
  expect plan_in(tab, "Orla at 12:00") == "Rest suggested"
  expect plan_in(tab, "Brine at 06:00") == "Dive suggested"
}

// The other window plays on from the latest move, which it has just made.
fn play_elsewhere(tab: BrowserTab, follows: Str, minute: Minute, is_heard: Bool) {
  play = SavedMinute { follows, minute, left_at: Clock.now() }
  tab.store(:local, "last_played", json.encode(play), is_heard: is_heard)
}

fn last_move(tab: BrowserTab) -> SavedFamily {
  json.decode<SavedFamily>(tab.stored(:local, "last_move") else "")
}

test "a press goes on from play that its window hasn't heard of yet" {
  tab = open_game()
  for _ in 0..2 { tab.click("Dive, Brine") }
  play_elsewhere(tab, last_move(tab).id, 140, false)
  expect clock(tab) == "Day 1 of 5, 06:00"
  if each(true, false) { tab.click("Rest, Orla") } else { tab.press("p") }
  expect saved_story(tab)?.family.minute() == 140 and clock(tab) == "Day 1 of 5, 08:20"
}

test "play from before a move, which is written just after it, doesn't undo the move" {
  tab = open_game()
  for _ in 0..2 { tab.click("Dive, Brine") }
  earlier = last_move(tab)
  tab.click("Skip to dawn")
  play_elsewhere(tab, earlier.id, 140, true)
  expect clock(tab) == "Day 2 of 5, 06:00" and tab.is_visible("Undo the skip")
  tab.reload()
  expect clock(tab) == "Day 2 of 5, 06:00"
}

test "a move from before she grew up, which is written just after, doesn't make her a calf again" {
  tab = open_story(unguided_until(5, "05:58"))
  for _ in 0..2 { tab.click("Dive, Brine") }
  late = SavedFamily { ..last_move(tab), id: "late" }
  tab.click("Play")
  wait(2s)
  grown = saved_story(tab)
  expect grown?.raised.size == 1
  tab.store(:local, "last_move", json.encode(late))
  for _ in 0..2 {
    expect tab.is_visible("Wren is with Coda") and saved_story(tab) == grown
    tab.reload()
  }
}

type Press = race | play_or_pause | suggest | skip | skip_and_undo | reload

// Takes the press in a window, and in the story that there would be with just one.
fn take_press(edit story: Lineage, tab: BrowserTab, press: Press) {
  match press {
    :race => tab.click("12×")
    :play_or_pause => tab.press("p")
    :suggest => {
      (whale, watch) = (copy story.family.whales[1], story.family.watch())
      tab.click("Rest, {whale.name()}")
      is_standing = whale.routine[watch].suggestion is some(:rest)
      story.suggest(whale.id, watch, if is_standing { none } else { :rest })
    }
    :skip => {
      tab.click("Skip to dawn")
      story.pass_minutes(1440 - story.family.minute())
    }
    :skip_and_undo => if story.family.logbook.days.size < 4 {
      tab.click("Skip to dawn")
      tab.click("Undo the skip")
    }
    :reload => tab.reload()
  }
}

fn clock_of(story: Lineage) -> Text {
  "Day {story.family.logbook.days.size + 1} of 5, {watches.time_of_day(story.family.minute())}"
}

test "whatever is pressed in either window, and whenever, there's one story with every minute in it" {
  set_time_limit(120s)
  var rng = random.new(each(1, 2, 3)), story = unguided_until(5, "05:10")
  tabs = [open_story(story), open_game()]
  for tab in tabs { tab.resize(340, 400) }
  var minutes_played = 0
  for round in 0..24 {
    // Every other press sets the clock going, so that there's play to lose.
    press = if round % 2 == 0 { Press.race } else { Press.all[rng.below(Press.all.size)] }
    take_press(edit story, tabs[rng.below(2)], press)
    expect tabs.map(clock) == [clock_of(story), clock_of(story)]
    expect saved_story(tabs[0]) == story

    playing = tabs.filter(tab => tab.is_visible("Pause"))
    expect playing.size <= 1
    wait(100ms * rng.below(12))
    for tab in playing {
      shown = clock(tab)
      for _ in 0..60 {
        if clock_of(story) == shown { break }
        _ = story.pass_minute()
        minutes_played += 1
      }
    }
  }

  expect minutes_played > 100 and story.raised.size > 0
}
