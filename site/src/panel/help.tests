import test_tabs { css }
import ../helpers { is_in_view, open_game }

with test_tabs

test "the help says which suggestion counts in a watch" {
  tab = open_game()
  tab.click("How to play")
  for words in [
    "keeps each suggestion add up, even if you change it or take it back.",
    "the one she kept longest counts, if it has 20 minutes or more.",
    "A tie goes to Babysit, then Dive, then Rest.",
  ] {
    expect tab.has_text(css(".help"), words)
  }
}

test "the help explains the ring, guarding and the thresholds of courage" {
  tab = open_game()
  tab.click("How to play")
  for words in [
    "From the family’s third day, orcas come for 90 minutes a day",
    "The calf starts no dive from 30 minutes before.",
    "frightened in each minute in which fewer than 3 adults are with her",
    "a bold whale breaks off any dive or nap to guard the calf.",
    "bold if she was frightened for at most 15 minutes in all, and alone for at most 6 hours.",
    "timid if she was frightened for over 90 minutes, or alone for over 24 hours.",
  ] {
    expect tab.has_text(css(".help"), words)
  }
}

test "the help tells of undoing a skip" {
  tab = open_game()
  tab.click("How to play")
  for words in [
    "that day’s card offers “Undo the skip”.",
    "drops anything that you’ve suggested since.",
    "Only the latest skip can be undone, and only until its card is closed or replaced",
    "Growing up is final, so the card that says she has grown up offers no undo.",
  ] {
    expect tab.has_text(css(".help"), words)
  }
}

test "the way out of the help stays in view while its text scrolls" {
  window = each((390, 800), (1280, 720), (640, 340))
  tab = open_game()
  tab.resize(window.0, window.1)
  tab.click("How to play")
  expect is_in_view(tab, css(".help h2"), css(".help"), window)
  expect not is_in_view(tab, css(".help summary"), css(".help"), window)
  for pixels in [0.0, 40.0, 5000.0] {
    tab.scroll_by(css(".help"), 0.0, pixels)
    expect is_in_view(tab, "Back to the sea", css(".help"), window)
  }

  // The end of the text comes clear of it.
  expect is_in_view(tab, css(".help summary"), css(".help"), window)
  expect not tab.bounding_box(css(".help summary")).overlaps(tab.bounding_box(css(".help footer")))
  tab.click("Back to the sea")
  expect tab.count(css(".help")) == 0
}
