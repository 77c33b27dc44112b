// The calf starts no dive that could outlast her childhood.
import test_tabs { css }
import ./helpers { clock, open_story }
import ./rules/lineage { Lineage }
import ./rules/stories { brine, live_until, marea, orla, suggest_turns, tansy }

with test_tabs

test "the calf waits at the surface for her fifth dawn" {
  var story = Lineage()
  suggest_turns(edit story.family, order: [orla, tansy, marea, brine])
  live_until(edit story, 5, "05:58")
  tab = open_story(story)
  expect clock(tab) == "Day 5 of 5, 05:58" and tab.is_visible("Coda is with Brine")
  tab.click("Skip to dawn")
  tab.click("Diary")
  expect tab.has_text(css(".raised"), "Coda spent 34 h 52 min with Orla")
  expect tab.has_text(css(".raised"), "for 71% of her childhood, and practiced down to 492 m.")
}

test "an earlier dawn doesn't hold back a dive" {
  var story = Lineage()
  suggest_turns(edit story.family, order: [marea, brine, orla, tansy])
  live_until(edit story, 4, "05:30")
  expect story.family.calf.body.depth == 0
  live_until(edit story, 4, "05:40")
  tab = open_story(story)
  expect clock(tab) == "Day 4 of 5, 05:40" and tab.is_visible("Coda is diving with Tansy")
}
