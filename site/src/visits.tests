import json
import test_tabs { BrowserTab, css, wait }
import ./helpers {
  card, clock, close_for, courages, hide_for, open_game, open_story, plan_in, play_for,
  play_on_unheard, play_until, save_of, saved_story, suggest_turns,
}
import ./rules/family { Family }
import ./rules/stories { live_until, unguided_until }

with test_tabs

fn watch_for(tab: BrowserTab, time: Duration) {
  tab.set_frame_rate(1)
  tab.resize(320, 200)  // A small picture is quicker to paint a thousand times.
  wait(time)
}

test "a reload keeps the time, and a suggestion that was made just before it" {
  tab = open_game()
  play_for(tab, 10s)
  tab.click("Rest, Tansy")
  doing = tab.texts(css(".doing"))
  tab.reload()
  expect clock(tab) == "Day 1 of 5, 06:30" and tab.texts(css(".doing")) == doing
  expect plan_in(tab, "Tansy at 06:00") == "Rest suggested"
}

test "habits carry on between visits" {
  first = open_game()
  for _ in 0..2 {
    suggest_turns(first)
    first.click("Skip to dawn")
  }

  (away, time, news) = each(
    (3h, "09:00", "The family carried on for 3 h, and the calf was never alone."),
    (
      10h,
      "16:00",
      "The family carried on for 10 h, and the calf was alone for 1 h 8 min. The ring held.",
    ),
  )
  tab = close_for(first, away)
  expect clock(tab) == "Day 3 of 5, {time}"
  expect plan_in(tab, "Orla at 15:00") == "Babysit by habit"
  expect card(tab) == ["While you were away", news]

  // The same absence isn't lived through twice.
  tab.reload()
  expect clock(tab) == "Day 3 of 5, {time}"
}

test "a long absence counts as one day, in which the calf may grow up" {
  first = open_game()
  for _ in 0..4 { first.click("Skip to dawn") }
  tab = close_for(first, 500h)

  var family = Family()
  for _ in 0..7200 { _ = family.pass_minute() }
  alone = family.logbook.days[4].minutes_alone()
  expect card(tab)[1]
    == "The family carried on for 24 h, and the calf was alone for {alone / 60} h {alone % 60} min. "
      + "The orcas frightened her for 1 min."
  expect card(tab)[2] == "Coda has grown up" and clock(tab) == "Day 1 of 5, 06:00"
}

test "the card shows a grown calf's last day, even if the absence went on past it" {
  (minutes, time) = each((0, "06:00"), (600, "16:00"))
  var story = Lineage()
  for _ in 0..4 * 1440 + minutes { _ = story.pass_minute() }
  tab = close_for(open_story(story), 24h)
  expect clock(tab) == "Day 1 of 5, {time}" and card(tab)[2] == "Coda has grown up"
  expect card(tab)[4]
    == "On her last day she was alone for 8 h 11 min. The orcas frightened her for 1 min."
  expect tab.count(css(".notice .ribbon")) == 1
}

test "the card says so if she was never alone on her last day" {
  // Each sitter is rested and fed before her turn.
  var story = Lineage()
  for minute in 0..5 * 1440 - 1 {
    if minute % 1440 == 0 {
      for watch, id in [3, 2, 1, 0, 3, 2, 1, 0] {
        story.suggest(id, watch, :babysit)
        story.suggest(id, (watch + 7) % 8, :dive)
        story.suggest(id, (watch + 6) % 8, :rest)
      }
    }

    _ = story.pass_minute()
  }

  tab = open_story(story)
  tab.click("Skip to dawn")
  expect card(tab)[2]
    == "On her last day she was never alone. The orcas frightened her for 1 h 10 min."
}

test "the longest card fits a small phone" {
  var story = Lineage()
  for _ in 0..9 * 1440 { _ = story.pass_minute() }
  tab = close_for(open_story(story), 24h)
  tab.resize(340, 640)
  expect tab.has_text(css(".notice"), "Old Orla has made her last dive")
  box = tab.bounding_box(css(".notice"))
  expect box.y >= 0.0 and not box.overlaps(tab.bounding_box(css(".stage > header")))
}

test "an absence's card has its part of a visit, and the diary has all of it for good" {
  tab = close_for(open_story(unguided_until(4, "19:20")), 2h)
  expect card(tab)[1]
    == "The family carried on for 2 h, and the calf was alone for 30 min. "
      + "The orcas frightened her for 18 min."

  line =
    "Day 4 In company for 70% of it, and alone for 7 h 3 min. The orcas frightened her for 38 min."
  tab.click("Skip to dawn")
  tab.click("Diary")
  expect tab.texts(css(".days p"))[3] == line
  tab.click("Skip to dawn")
  tab.reload()
  tab.click("Diary")
  tab.click("Coda’s five days")
  expect tab.texts(css(".raised .days p"))[3] == line
}

test "a hidden tab catches up when it's shown again" {
  tab = open_game()
  play_for(tab, 1s)
  hide_for(tab, 20m)
  expect clock(tab) == "Day 1 of 5, 06:23" and card(tab)[0] == "While you were away"
}

test "time spent paused in plain sight isn't an absence" {
  set_time_limit(120s)
  tab = open_game()
  tab.click("Dive, Orla")
  watch_for(tab, 16m)
  tab.reload()
  expect clock(tab) == "Day 1 of 5, 06:00"
}

test "opening a second window doesn't move on a family that's paused in the first" {
  set_time_limit(120s)
  tab = open_game()
  tab.click("Dive, Orla")
  watch_for(tab, 16m)
  expect clock(open_game()) == "Day 1 of 5, 06:00" and clock(tab) == "Day 1 of 5, 06:00"
}

test "an absence is the time in which no tab was in sight, whichever tab ends it" {
  set_time_limit(120s)
  (unwatched, time) = each((0m, "06:00"), (20m, "06:20"))
  (played, other) = (open_game(), open_game())
  played.click("Dive, Orla")
  (watched, hidden) = if each(true, false) { (played, other) } else { (other, played) }
  hidden.hide()
  watch_for(watched, 16m)
  if unwatched > 0m { watched.hide() }
  wait(unwatched)
  hidden.show()
  expect clock(hidden) == "Day 1 of 5, {time}" and clock(watched) == clock(hidden)
}

test "a family that was only glanced at waits for its first visit" {
  tab = close_for(open_game(), 48h)
  expect clock(tab) == "Day 1 of 5, 06:00" and card(tab)[0] == "Coda can’t follow them down"
}

fn stay_away(tab: BrowserTab, time: Duration, is_closed: Bool) -> BrowserTab {
  if is_closed { return close_for(tab, time) }
  hide_for(tab, time)
  tab
}

test "a family that's back as it began waits too, however it came to be there" {
  set_time_limit(120s)
  presses = each<List<Str>>(
    ["Skip to dawn", "Undo the skip"],
    ["Skip to dawn", "Diary", "Start a new family", "Start over"],
    ["Babysit, Tansy", "Babysit, Tansy"],
  )
  first = open_game()
  for press in presses { first.click(press) }
  tab = stay_away(first, 24h, each(true, false))
  expect clock(tab) == "Day 1 of 5, 06:00" and not tab.is_visible("While you were away")

  // The time that it waited isn't held against it, once it has begun.
  play_for(tab, 1s)
  tab.reload()
  expect clock(tab) == "Day 1 of 5, 06:03"
}

test "a family with a suggestion standing, or a later calf, lives on from its first minute" {
  (presses, status, news) = each<(List<Str>, Str, Str)>(
    (["Babysit, Tansy", "Skip to dawn", "Undo the skip"], "Coda is", "never alone"),
    (List.filled(5, "Skip to dawn"), "Wren is", "alone for 34 min"),
  )
  first = open_game()
  for press in presses { first.click(press) }
  tab = stay_away(first, 3h, each(true, false))
  expect clock(tab) == "Day 1 of 5, 09:00" and tab.has_text(css(".company"), status)
  expect card(tab)
    == ["While you were away", "The family carried on for 3 h, and the calf was {news}."]
}

test "two tabs follow one family, and only one of them runs its clock" {
  set_time_limit(120s)
  (first, second) = (open_game(), open_game())
  first.click("Follow them")
  wait(5s)
  expect card(second)[0] == "They’ve moved on in another tab"

  second.click("Follow them")
  second.click("Dive, Tansy")
  wait(5s)
  expect first.is_visible("Play") and second.is_visible("Pause")
  expect plan_in(first, "Tansy at 06:00") == "Dive suggested"
  expect plan_in(second, "Tansy at 06:00") == "Dive suggested"
}

test "a skip or a repeat reaches the other tab at once, before it can save over it" {
  (first, second) = (open_game(), open_game())
  first.click("Babysit, Tansy")
  first.click("Skip to dawn")
  wait(100ms)
  expect clock(second) == "Day 2 of 5, 06:00"
  first.click("Suggest the same again")
  wait(100ms)
  expect plan_in(second, "Tansy at 06:00") == "Babysit suggested, Babysit tried once"
}

test "closing a tab that was only keeping up doesn't stop the one that's played, or set it back" {
  (first, second) = (open_game(), open_game())
  first.click("12×")
  wait(5500ms)
  expect clock(first) == "Day 1 of 5, 09:18"
  second.close()
  wait(1s)
  expect clock(first) == "Day 1 of 5, 09:54" and first.is_visible("Pause")
}

type Glance = hide | hide_and_show | reload | close | open_another

fn glance_at(tab: BrowserTab, glance: Glance) {
  match glance {
    :hide => tab.hide()
    :hide_and_show => {
      tab.hide()
      tab.show()
    }
    :reload => tab.reload()
    :close => tab.close()
    :open_another => open_game().close()
  }
}

test "a tab in which nothing is pressed makes no difference to the one that's played" {
  set_time_limit(120s)
  (press, glance) = (each("12×", "Skip to dawn"), each(Glance.all))
  (played, idle, only) = (open_game(), open_game(), open_game(browser: "another"))
  for tab in [played, idle, only] { tab.resize(340, 400) }  // A small picture is quicker to paint.
  for tab in [played, only] { tab.click(press) }
  wait(3s)
  glance_at(idle, glance)
  wait(1s)
  expect played.screen() == only.screen()
}

test "a tab that has slept for an hour doesn't undo the days that were played in another" {
  tab = open_game()
  tab.click("Skip to dawn")
  tab.hide()
  wait(1h)
  play_on_unheard(tab)
  tab.show()
  expect clock(tab) == "Day 4 of 5, 06:00"
  tab.reload()
  expect clock(tab) == "Day 4 of 5, 06:00"
}

test "however a tab fell asleep, and for however long, it goes on from the newest save" {
  first_press = each("Close", "Babysit, Tansy", "12×")
  (asleep, unwatched, time) = each((1s, 0s, "06:00"), (1h, 0s, "06:00"), (1h, 20m, "06:20"))
  tab = open_game()
  tab.click(first_press)
  tab.hide()
  wait(asleep)
  play_on_unheard(tab)
  wait(unwatched)
  tab.show()
  wait(3s)
  tab.click("Dive, Brine")
  tab.reload()
  expect clock(tab) == "Day 4 of 5, {time}"
  expect plan_in(tab, "Orla at 12:00") == "Rest suggested"
  expect plan_in(tab, "Brine at 06:00") == "Dive suggested"
}

test "a tab that has slept doesn't count the time in which another showed the paused family" {
  (unwatched, time) = each((0m, "06:00"), (20m, "06:20"))
  tab = open_game()
  tab.click("Dive, Orla")
  tab.hide()
  wait(1h)

  // With nothing pressed, this is all that the other tab writes.
  tab.store(:local, "last_seen", json.encode(Clock.now()), is_heard: false)
  wait(unwatched)
  tab.show()
  expect clock(tab) == "Day 1 of 5, {time}"
  expect tab.is_visible("While you were away") == (unwatched > 0m)
}

test "play that couldn't be saved is kept while the tab is open, and saved once there's room" {
  tab = open_game()
  tab.click("Skip to dawn")
  tab.set_storage_full(true)
  tab.click("Skip to dawn")
  tab.hide()
  tab.show()
  expect clock(tab) == "Day 3 of 5, 06:00"
  tab.set_storage_full(false)
  tab.reload()
  expect clock(tab) == "Day 3 of 5, 06:00"
}

test "minutes that couldn't be saved are saved once there's room, and those before are kept" {
  press = each<Str?>(none, "Dive, Brine", "Skip to dawn")
  tab = open_story(unguided_until(5, "12:00"))
  play_for(tab, 2s)
  before = saved_story(tab)
  tab.set_storage_full(true)
  if press is some(button) { tab.click(button) }
  play_for(tab, 3s)
  expect saved_story(tab) == before
  tab.set_storage_full(false)
  screen = tab.texts(css(".clock, .doing"))
  tab.reload()
  expect tab.texts(css(".clock, .doing")) == screen
}

test "a family that's being played is saved again if the browser's storage is cleared" {
  tab = open_game()
  tab.click("Skip to dawn")
  tab.click("Play")
  wait(1s)
  for key in tab.stored_keys(:local) { tab.store(:local, key, none) }
  wait(3s)
  tab.click("Pause")
  time = clock(tab)
  expect time.starts_with("Day 2") and clock(open_game()) == time
}

test "if only the latest move can't be read, the diary is kept and the move is set aside" {
  tab = open_game()
  for _ in 0..6 { tab.click("Skip to dawn") }
  tab.store(:local, "last_move", "\{", is_heard: false)
  tab.reload()
  expect clock(tab) == "Day 1 of 5, 06:00" and tab.is_visible("Wren is with Coda")
  tab.click("Dive, Brine")
  expect tab.stored(:local, "last_move.unread") == "\{"
}

test "a save in which a whale couldn't reach the surface is refused" {
  good = save_of(Lineage())
  bad = good.replace(`"depth":1400,"breath":37`, `"depth":1400,"breath":5`)
  expect bad != good
  tab = open_game(stored: [("family", bad)])
  expect tab.is_visible("The family that was saved here couldn’t be read, so this is a new one.")

  // The new family takes its place, but the text is set aside.
  tab.click("Follow them")
  expect tab.stored(:local, "family.unread") == bad
}

// The page saved these after six days were skipped, and the seventh was played until 07:12.
const three_parts_family: [u8] = embed "../fixtures/three_parts/family.json"
const three_parts_last_move: [u8] = embed "../fixtures/three_parts/last_move.json"
const three_parts_last_played: [u8] = embed "../fixtures/three_parts/last_played.json"

// The family was in sight just now, so there's no time away.
fn open_three_parts(last_played: [u8]) -> BrowserTab {
  open_game(stored: [
    ("family", three_parts_family.utf8_lossy()),
    ("last_move", three_parts_last_move.utf8_lossy()),
    ("last_played", last_played.utf8_lossy()),
    ("last_seen", json.encode(Clock.now())),
  ])
}

test "a save in three parts opens at the minute that was last played" {
  tab = open_three_parts(three_parts_last_played)
  expect clock(tab) == "Day 2 of 5, 07:12" and tab.is_visible("Wren is diving with Coda")
  expect tab.texts(css(".totals li")) == [
    "Orla 3 h 43 min", "Brine 2 min", "Marea 2 h 22 min", "Tansy 4 h 12 min", "Coda 5 h 47 min",
    "Alone 9 h 6 min",
  ]
  tab.click("Diary")
  expect tab.has_text(css(".raised"), "Coda spent 34 h 57 min with Orla")
}

test "if only its latest minute can't be read, it opens at its latest move, with no card" {
  tab = open_three_parts("\{")
  expect clock(tab) == "Day 2 of 5, 06:00" and tab.has_text(css(".company"), "Wren is")
  expect card(tab).is_empty()
  tab.click("Diary")
  expect tab.has_text(css(".raised"), "Coda spent 34 h 57 min with Orla")
}

// The page saved this while a slot had a single count of minutes. It's 06:15 on Wren's second day.
// Since 06:00, Orla has babysat as she was asked to the day before, and Brine has dived as asked.
const story_v1: [u8] = embed "story_v1.json"

fn open_old_save(story: [u8]) -> BrowserTab {
  save = "\{\"story\":{story.utf8_lossy()},\"left_at\":\"{Clock.now()}\"}"
  open_game(stored: [("family", save)])
}

test "an older save opens with its habits and its diary" {
  tab = open_old_save(story_v1)
  expect clock(tab) == "Day 2 of 5, 06:15"
  expect plan_in(tab, "Orla at 06:00") == "Babysit suggested, Babysit tried once"
  expect plan_in(tab, "Tansy at 06:00") == "Babysit by habit"
  expect tab.count(css(".track .habit")) == 8
  tab.click("Diary")
  expect tab.texts(css(".days p")) == ["Day 1 In company for 99% of it, and alone for 8 min."]
  expect tab.has_text(css(".raised"), "Coda spent 31 h 17 min with Orla")
}

test "in an older save, Orla is bold, Brine is timid, and everyone else is steady" {
  tab = open_old_save(story_v1)
  expect courages(tab) == ["bold", "timid", "steady", "steady", "steady"]
  tab.click("Dive, Coda")
  tab.reload()
  expect courages(tab) == ["bold", "timid", "steady", "steady", "steady"]
}

test "in an older save, a whale who only has a founder's name is steady" {
  var story: List<u8> = story_v1
  for (id, later) in [(3, 12), (4, 13), (5, 14)] {
    story = story.replace("\"id\":{id},", "\"id\":{later},")
  }

  tab = open_old_save(story)
  expect tab.texts(css(".whales h3"))[3..] == ["Orla mother", "Brine aunt"]
  expect courages(tab)[3..] == ["steady", "steady"]
}

test "in an older save, a grown calf has nothing to unfold, and the growing one gets five days" {
  tab = open_old_save(story_v1)
  tab.click("Diary")
  (coda, first_day) = (tab.texts(css(".raised > li")), tab.texts(css(".days p")))
  expect tab.count(css(".raised summary")) == 0

  for _ in 0..4 { tab.click("Skip to dawn") }
  tab.reload()
  tab.click("Diary")
  expect tab.texts(css(".raised summary")) == ["Wren’s five days"]
  tab.click("Wren’s five days")
  days = tab.texts(css(".raised .days p"))
  expect days.size == 5 and days[..1] == first_day
  expect tab.texts(css(".raised > li"))[1..] == coda
}

test "in an older save, the growing calf is judged on her totals, with the days before it" {
  tab = open_old_save(story_late_dive)
  tab.click("Skip to dawn")
  expect card(tab)[1]
    .ends_with("She was frightened for 0 min and alone for 34 h 46 min in all, and grew up timid.")
  expect courages(tab)[4] == "timid"
}

test "an older save has no orcas on its day, and then the ones that it would have had" {
  tab = open_old_save(story_v1)
  tab.click("Dive, Coda")
  tab.reload()
  expect tab.count(css(".rota :is(.orcas, .visit)")) == 0
  tab.click("Skip to dawn")
  expect tab.texts(css(".orcas"))[0].starts_with("Orcas come at 07:00.")
  tab.click("Skip to dawn")
  tab.click("Diary")
  expect tab.texts(css(".days p")).map(line => line.contains("orcas") or line.contains("ring"))
    == [false, false, true]
  expect tab.texts(css(".raised p")) == [
    "Coda spent 31 h 17 min with Orla, so she hunts at 1,200 m, and is patient with babies. She had "
      + "company for 97% of her childhood, and practiced down to 597 m.",
  ]
}

// The page saved this just before there were orcas. It's 13:38 on Wren's first day, when they'd now
// be there, and she's under water.
const story_before_orcas: [u8] = embed "story_before_orcas.json"

test "an older save opens in the middle of a dive that orcas would have ruled out" {
  tab = open_old_save(story_before_orcas)
  expect tab.texts(css(".company"))[0].starts_with("Wren is diving with ")
  expect courages(tab) == ["bold", "timid", "steady", "steady", "steady"]
  tab.click("Skip to dawn")
  expect tab.texts(css(".orcas"))[0].starts_with("Orcas come at 22:00.")
  tab.click("Diary")
  tab.click("Coda’s five days")
  expect tab.texts(css(".raised p"))[0].ends_with(" m.")
  expect tab.texts(css(".raised .days p"))[2..] == [
    "Day 3 In company for 59% of it, and alone for 9 h 46 min.",
    "Day 4 In company for 68% of it, and alone for 7 h 34 min.",
    "Day 5 In company for 65% of it, and alone for 8 h 19 min.",
  ]
}

test "an older save's 15 minutes count toward the suggestion that stood" {
  (time, orla, brine) = each(
    ("06:19", "Babysit tried once", "Her own choice"),
    ("06:20", "Babysit by habit", "Dive tried once"),
  )
  tab = open_old_save(story_v1)
  play_until(tab, time)
  tab.click("Babysit, Orla")
  tab.click("Dive, Brine")
  tab.reload()
  tab.click("Skip to dawn")
  expect plan_in(tab, "Orla at 06:00") == orla and plan_in(tab, "Brine at 06:00") == brine
}

test "the calf waits at the surface for her fifth dawn" {
  var story = Lineage()
  for watch in 0..8 { story.suggest([0, 3, 2, 1][watch % 4], watch, :babysit) }
  for _ in 0..5 * 1440 - 2 { _ = story.pass_minute() }
  tab = open_story(story)
  expect clock(tab) == "Day 5 of 5, 05:58" and tab.is_visible("Coda is with Brine")
  tab.click("Skip to dawn")
  tab.click("Diary")
  expect tab.has_text(css(".raised"), "Coda spent 34 h 52 min with Orla")
  expect tab.has_text(css(".raised"), "for 71% of her childhood, and practiced down to 492 m.")
}

test "an earlier dawn doesn't hold back a dive" {
  var story = Lineage()
  for watch in 0..8 { story.suggest([2, 1, 0, 3][watch % 4], watch, :babysit) }
  live_until(edit story, 4, "05:30")
  expect story.family.calf.body.depth == 0
  live_until(edit story, 4, "05:40")
  tab = open_story(story)
  expect clock(tab) == "Day 4 of 5, 05:40" and tab.is_visible("Coda is diving with Tansy")
}

// The page saved this while a calf could start a dive at any time. It's 05:58 on day 5, and Coda is
// 420 m down with Tansy.
const story_late_dive: [u8] = embed "story_late_dive.json"

test "an older save in the middle of a late dive opens, and she grows up at dawn" {
  tab = open_old_save(story_late_dive)
  expect clock(tab) == "Day 5 of 5, 05:58" and tab.is_visible("Coda is diving with Tansy")
  tab.click("Skip to dawn")
  expect clock(tab) == "Day 1 of 5, 06:00" and card(tab)[0] == "Coda has grown up"
  tab.click("Diary")
  expect tab.has_text(css(".raised"), "practiced down to 493 m.")
}

test "starting over asks first, and then forgets the family for good" {
  tab = open_game()
  tab.click("Skip to dawn")
  tab.click("Diary")
  tab.click("Start a new family")
  tab.click("Cancel")
  expect clock(tab) == "Day 2 of 5, 06:00"
  tab.click("Start a new family")
  tab.click("Start over")
  tab.reload()
  expect clock(tab) == "Day 1 of 5, 06:00"
}

test "any point in the story reads back as it was saved" (minutes: u16) {
  var story = Lineage()
  story.suggest(1, 5, :rest)
  for _ in 0..minutes % 9000 { _ = story.pass_minute() }
  expect json.try_decode<Lineage>(json.encode(story)) == story
}
