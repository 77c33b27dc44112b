import test_tabs { css }
import ../helpers { open_game }

with test_tabs

test "the help says which suggestion counts in a watch" {
  tab = open_game()
  tab.click("How to play")
  for words in [
    "keeps each suggestion add up, even if you change it or take it back.",
    "the one she kept longest counts, if it has 20 minutes or more.",
    "A tie goes to Babysit, then Dive, then Rest.",
  ] {
    expect tab.has_text(css(".help"), words)
  }
}

test "the help explains the ring, guarding and the thresholds of courage" {
  tab = open_game()
  tab.click("How to play")
  for words in [
    "From the family’s third day, orcas come for 90 minutes a day",
    "The calf starts no dive from 30 minutes before.",
    "frightened in each minute in which fewer than 3 adults are with her",
    "a bold whale breaks off any dive or nap to guard the calf.",
    "bold if she was frightened for at most 15 minutes in all, and alone for at most 6 hours.",
    "timid if she was frightened for over 90 minutes, or alone for over 24 hours.",
  ] {
    expect tab.has_text(css(".help"), words)
  }
}
