// Taking back a skip to dawn.
import random
import test_tabs { BrowserTab, becomes_true, css, wait }
import ./helpers {
  card, cell, clock, hide_for, is_in_view, open_game, open_story, plan_in, play_on_unheard,
  play_to_dawn, play_until, press_turns, saved_story,
}
import ./rules/clock as watches
import ./rules/lineage { Lineage }
import ./rules/stories { unguided_for, unguided_until }

with test_tabs

fn skip(tab: BrowserTab) { tab.click("Skip to dawn") }
fn undo(tab: BrowserTab) { tab.click("Undo the skip") }
fn is_offered(tab: BrowserTab) -> Bool { tab.is_visible("Undo the skip") }

fn days_in_diary(tab: BrowserTab) -> List<Text> {
  tab.click("Diary")
  days = tab.texts(css(".days b"))
  tab.click("Today")
  days
}

test "a skipped day, orcas and all, can be taken back and planned again" {
  tab = open_game()
  for day in 1..=4 {
    if day <= 2 { press_turns(tab) }
    skip(tab)
  }

  expect card(tab)[..2] == ["Coda was alone for 1 h", "The orcas frightened her for 8 min."]
  undo(tab)
  expect clock(tab) == "Day 4 of 5, 06:00" and card(tab).is_empty()
  expect days_in_diary(tab) == ["Day 1", "Day 2", "Day 3"]
  expect tab.screen().contains("She has been frightened for 0 min.")

  tab.click(cell("Marea at 18:00"))
  skip(tab)
  expect card(tab)[..2] == ["Coda was alone for 1 h 19 min", "The ring held."]
}

test "an undo takes back the day's new habits, and drops what was suggested since" {
  tab = open_game()
  press_turns(tab)
  skip(tab)
  tab.click("Suggest the same again")
  skip(tab)
  expect tab.has_text(css(".notice"), "The family has 8 habits.")
  tab.click(cell("Brine at 06:00"))
  undo(tab)
  expect clock(tab) == "Day 2 of 5, 06:00" and tab.count(css(".track .habit")) == 0
  expect plan_in(tab, "Tansy at 06:00") == "Babysit suggested, Babysit tried once"
  expect plan_in(tab, "Brine at 06:00") == "Her own choice"

  skip(tab)
  expect card(tab)[0] == "Coda was alone for 1 h 25 min"
  expect tab.has_text(css(".notice"), "The family has 8 habits.")
}

test "the minutes kept before a skip still count after its undo, and the skipped ones don't" {
  (time, square) = each(("06:19", "Her own choice"), ("06:20", "Babysit tried once"))
  tab = open_game()
  tab.click("Babysit, Tansy")
  play_until(tab, "06:15")
  skip(tab)
  undo(tab)
  expect clock(tab) == "Day 1 of 5, 06:15"
  play_until(tab, time)
  tab.click("Babysit, Tansy")
  skip(tab)
  expect plan_in(tab, "Tansy at 06:00") == square
}

test "a skip in the middle of play is undone to that minute, paused and saved" {
  tab = open_story(unguided_until(4, "19:15"))
  tab.click("Play")
  expect becomes_true(5s, () => clock(tab).ends_with("19:20"))
  skip(tab)
  undo(tab)
  expect saved_story(tab) == unguided_until(4, "19:20")
  for _ in 0..2 {
    wait(1s)
    expect clock(tab) == "Day 4 of 5, 19:20" and tab.is_visible("Play") and card(tab).is_empty()
    expect tab.is_visible("Coda is frightened")
    expect tab.screen().contains("She has been frightened for 20 min.")
    expect tab.texts(css(".orcas"))
      == ["Orcas are here until 20:30. As things stand, she’ll be frightened for 38 min in all."]
    tab.reload()
  }
}

test "only the latest skip can be undone" {
  tab = open_game()
  for _ in 0..2 { skip(tab) }
  undo(tab)
  expect clock(tab) == "Day 2 of 5, 06:00" and not is_offered(tab)
  expect days_in_diary(tab) == ["Day 1"]
}

test "an undo on her fourth day brings back the whole screen, with four adults or five" {
  story = unguided_for(days: each(3, 8), minutes: 700)
  tab = open_story(story)
  before = tab.screen()
  skip(tab)
  undo(tab)
  expect tab.screen() == before and saved_story(tab) == story
}

test "the card that says she has grown up offers no undo" {
  tab = open_game()
  for day in 1..=5 {
    if day <= 2 { press_turns(tab) }
    skip(tab)
    expect is_offered(tab) == (day < 5)
  }

  expect card(tab)[0] == "Coda has grown up"
  expect card(tab)[1].starts_with("Tansy kept her company the most.")
  expect card(tab)[1]
    .ends_with("She was frightened for 53 min and alone for 4 h 22 min in all, and grew up steady.")
}

test "nor does the card on which an elder makes her last dive" {
  tab = open_game()
  for day in 1..=10 {
    skip(tab)
    expect is_offered(tab) == (day % 5 != 0)
  }

  expect card(tab)[0] == "Wren has grown up"
  expect tab.has_text(css(".notice"), "Old Orla has made her last dive")
}

test "the days on either side of her last can be undone, and her entry stays" {
  tab = open_game()
  for _ in 0..4 { skip(tab) }
  undo(tab)
  expect clock(tab) == "Day 4 of 5, 06:00" and tab.has_text(css(".company"), "Coda is")
  for _ in 0..3 { skip(tab) }
  undo(tab)
  expect clock(tab) == "Day 1 of 5, 06:00" and tab.has_text(css(".company"), "Wren is")
  expect not is_offered(tab)
  tab.click("Diary")
  expect tab.has_text(css(".raised"), "Coda spent 34 h 57 min with Orla")
  expect tab.has_text(css(".raised"), "and grew up timid.")
}

type Ending = close | follow | pick | reload | absence | move_elsewhere | unheard_play | start_over

test "the offer goes when its card is closed or replaced, or the page is reloaded" {
  set_time_limit(120s)
  ending = each(Ending.all)
  tab = open_game()
  skip(tab)
  expect is_offered(tab)
  match ending {
    :close => tab.click("Close")
    :follow => tab.click("Follow them")
    :pick => tab.press("1")
    :reload => tab.reload()
    :absence => hide_for(tab, 15m)
    :move_elsewhere => {
      open_game().click("Dive, Orla")
      wait(100ms)
    }
    :unheard_play => {
      tab.hide()
      play_on_unheard(tab)
      tab.show()
    }
    :start_over => {
      tab.click("Diary")
      tab.click("Start a new family")
      tab.click("Start over")
    }
  }

  expect not is_offered(tab)
}

test "the offer outlasts suggestions, and whatever else leaves its card showing" {
  tab = open_game()
  press_turns(tab)
  before = saved_story(tab)
  skip(tab)
  for press in ["Suggest the same again", "Dive, Orla", cell("Brine at 21:00")] { tab.click(press) }
  for press in ["How to play", "Back to the sea"] { tab.click(press) }
  for press in ["Diary", "Start a new family", "Cancel"] { tab.click(press) }
  open_game().close()
  hide_for(tab, 14m)
  undo(tab)
  expect before is not none and saved_story(tab) == before
}

test "a day that's played through has no offer, even after one that was skipped" {
  tab = open_game()
  skip(tab)
  play_to_dawn(tab)
  expect tab.has_text(css(".notice"), "Day 2 is over") and not is_offered(tab)
}

test "a skip after an absence is undone to the end of the absence" {
  tab = open_game()
  skip(tab)
  hide_for(tab, 3h)
  skip(tab)
  undo(tab)
  expect saved_story(tab) == unguided_until(2, "09:00") and card(tab).is_empty()
}

test "an absence that ends in another tab ends the offer too" {
  tab = open_game()
  skip(tab)
  tab.hide()
  wait(20m)
  _ = open_game()
  tab.show()
  expect clock(tab) == "Day 2 of 5, 06:20" and not is_offered(tab)
}

test "an undo reaches the other tab at once, and only the tab that skipped offers it" {
  (first, second) = (open_game(), open_game())
  skip(first)
  wait(100ms)
  expect clock(second) == "Day 2 of 5, 06:00" and not is_offered(second)
  undo(first)
  wait(100ms)
  expect clock(second) == "Day 1 of 5, 06:00"
  second.close()
  first.reload()
  expect clock(first) == "Day 1 of 5, 06:00"
}

test "all three of a card's buttons are in view on a phone" {
  story = unguided_for(days: each(0, 8))
  tab = open_story(story)
  tab.resize(390, 800)
  if story.raised.is_empty() { press_turns(tab) } else { tab.click("Babysit, Tansy") }
  skip(tab)
  for button in ["Follow them", "Suggest the same again", "Undo the skip"] {
    expect is_in_view(tab, button, css(".notice"), (390, 800))
  }

  // A double press on the repeat mustn't land on the undo.
  repeat = tab.bounding_box("Suggest the same again")
  tab.click("Suggest the same again")
  expect not tab.bounding_box("Undo the skip").overlaps(repeat)
}

test "the two buttons of the longest card at dawn are in view on a phone" {
  tab = open_story(unguided_for(days: 9))
  tab.resize(390, 800)
  tab.click("Babysit, Tansy")
  skip(tab)
  for button in ["Follow them", "Suggest the same again"] {
    expect is_in_view(tab, button, css(".notice"), (390, 800))
  }
}

type Step = skip | undo | suggest | repeat | play | glance_away | stay_away | reload

// The story in which an undone skip never happened, and the one that an undo would go back to.
data Account { story: Lineage, before_skip: Lineage? = none }

// A skip goes through Lineage.pass_minutes, so the account keeps a loop of its own.
fn Account.live(edit self, minutes: Int) {
  for _ in 0..minutes { _ = @story.pass_minute() }
  @before_skip = none
}

fn Account.take_step(edit self, tab: BrowserTab, step: Step, position: Int) {
  to_dawn = 1440 - @story.family.minute()
  match step {
    :skip => {
      skip(tab)
      before = copy @story
      @live(to_dawn)
      if @story.family.calf.id == before.family.calf.id { @before_skip = before }
    }
    :undo => if @before_skip.take() is some(before) {
      undo(tab)
      @story = before
    }
    :suggest => {
      (whale, watch) = (copy @story.family.whales[position], @story.family.watch())
      tab.click("Babysit, {whale.name()}")
      is_standing = whale.routine[watch].suggestion is some(:babysit)
      @story.suggest(whale.id, watch, if is_standing { none } else { :babysit })
    }
    :repeat => if @story.family.count_repeatable() > 0 {
      tab.click("Repeat what was tried once")
      @story.family.repeat_tried()
    }
    :play => if to_dawn > 2 {
      @live(2)
      play_until(tab, watches.time_of_day(@story.family.minute()))
    }
    :glance_away => hide_for(tab, 5m)
    :stay_away => {
      hide_for(tab, 7h)
      @live(7 * 60)
    }
    :reload => {
      tab.reload()
      @before_skip = none
    }
  }
}

fn keeps_the_grown(before: Lineage, after: Lineage) -> Bool {
  keeps_entries =
    before.raised.size <= after.raised.size and after.raised[..before.raised.size] == before.raised
  keeps_entries
    and before.family.whales.all(
      whale => (after.family.find(whale.id)?.courage else whale.courage) == whale.courage
    )
}

test "whatever is done between skips, the saved family is that of a plain account" {
  set_time_limit(120s)
  var rng = random.new(each(1, 2)), account = Account { story: unguided_until(4, "19:10") }
  tab = open_story(account.story)
  tab.resize(340, 400)  // A small picture is quicker to paint.
  var undos = 0
  for _ in 0..20 {
    steps = List.filled_by(rng.below(3), _ => Step.all[rng.below(Step.all.size)])
    for step in [Step.skip] + steps + [Step.undo] {
      if step == :undo and account.before_skip is not none { undos += 1 }
      before = copy account.story
      account.take_step(tab, step, rng.below(4))
      expect is_offered(tab) == (account.before_skip is not none)
      expect saved_story(tab) == account.story
      expect keeps_the_grown(before, account.story)
    }
  }

  expect 5 <= undos < 20
}
