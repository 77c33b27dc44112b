// What the page says of the family while orcas are there.
import test_tabs { css }
import ./helpers { open_story, plan_in, play_until }
import ./rules/stories { live_until, orla, turns_until, unguided_until }

with test_tabs

test "a guard's card says so, from the moment that she turns back" {
  tab = open_story(unguided_until(4, "19:00"))
  play_until(tab, "19:05")
  expect tab.texts(css(".doing")).map(it => it == "Guarding Coda.") == [true, false, false, false]
  play_until(tab, "19:45")
  expect tab.texts(css(".doing"))
    == ["Guarding Coda.", "Lolling at the surface.", "Guarding Coda.", "Guarding Coda."]
}

test "the calf's status follows the ring, from the first minute of a visit to the last" {
  tab = open_story(unguided_until(4, "18:59"))
  for (time, status) in [
    ("19:00", "Coda is alone"),
    ("19:01", "Coda is alone and frightened"),
    ("19:05", "Coda is alone and frightened"),
    ("19:20", "Coda is frightened"),
    ("19:45", "Coda is safe in the ring"),
    ("20:30", "Coda is safe in the ring"),
    ("20:31", "Coda is diving with Orla"),
  ] {
    play_until(tab, time)
    expect tab.texts(css(".company")) == [status]
  }
}

test "guarding counts toward no habit, and nor does the dive that it puts off" {
  set_time_limit(120s)
  (is_taken_back, marea) = each((true, "Her own choice"), (false, "Dive tried once"))
  tab = open_story(unguided_until(3, "10:30"))
  tab.click("Dive, Marea")
  tab.click("Dive, Brine")
  play_until(tab, "10:35")
  expect tab.texts(css(".doing"))[1..3] == ["Diving, as you suggested.", "Guarding Coda."]
  play_until(tab, "11:25")
  if is_taken_back { tab.click("Dive, Marea") }
  play_until(tab, "12:00")
  expect ["Orla", "Brine", "Marea", "Tansy"].map(name => plan_in(tab, "{name} at 09:00"))
    == ["Her own choice", "Dive tried once", marea, "Her own choice"]
}

test "a guard who is asked to babysit is following that, and it counts" {
  tab = open_story(unguided_until(3, "10:30"))
  tab.click("Babysit, Marea")
  play_until(tab, "10:50")
  expect tab.texts(css(".doing"))[2] == "Minding Coda, as you suggested."
  tab.click("Babysit, Marea")
  tab.click("Skip to dawn")
  expect plan_in(tab, "Marea at 09:00") == "Babysit tried once"
}

test "a bold whale's card says when hunger has sent her off" {
  var story = turns_until(4, "06:00")
  story.suggest(orla, 4, :babysit)
  live_until(edit story, 4, "19:05")
  expect open_story(story).texts(css(".doing"))[0] == "Diving, too hungry to wait."
}
