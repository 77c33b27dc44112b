import test_tabs { css }
import ../helpers { open_game }

with test_tabs

test "the help says which suggestion counts in a watch" {
  tab = open_game()
  tab.click("How to play")
  for words in [
    "keeps each suggestion add up, even if you change it or take it back.",
    "the one she kept longest counts, if it has 20 minutes or more.",
    "A tie goes to Babysit, then Dive, then Rest.",
  ] {
    expect tab.has_text(css(".help"), words)
  }
}
