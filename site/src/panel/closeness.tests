import test_tabs { css, wait }
import ../helpers { open_game, open_story, play_until }
import ../rules/stories { turns_until, unguided_until }

with test_tabs

test "the totals give each minute to the whale who was there, or to nobody" {
  tab = open_game()
  expect tab.is_visible("Coda will grow up like whoever spends the most time with her.")

  // Tansy sits until 09:00, and then the calf is alone until the clock is read at 09:18.
  tab.click("Babysit, Tansy")
  tab.click("12×")
  wait(5500ms)
  expect tab.texts(css(".totals li"))
    == ["Orla 0 min", "Brine 0 min", "Marea 0 min", "Tansy 3 h", "Alone 18 min"]
  expect tab.texts(css(".takes-after"))
    == ["Coda is taking after Tansy, who hunts at 800 m, and is devoted with babies."]
  widths =
    tab.bounding_boxes(css(".shares span")).map(box => box.width).filter(width => width > 0.0)
  expect widths.size == 2 and (widths[0] / widths[1]).is_near(10.0, 0.1)
}

test "she takes after nobody while all of her minutes have been alone" {
  tab = open_game()
  tab.click("Dive, Tansy")
  play_until(tab, "06:03")
  expect tab.texts(css(".totals li"))
    == ["Orla 0 min", "Brine 0 min", "Marea 0 min", "Tansy 0 min", "Alone 3 min"]
  expect tab.texts(css(".takes-after"))
    == ["Coda will grow up like whoever spends the most time with her."]

  // Brine comes up for air, and one minute is enough.
  play_until(tab, "06:33")
  expect tab.texts(css(".totals li"))
    == ["Orla 0 min", "Brine 1 min", "Marea 0 min", "Tansy 0 min", "Alone 32 min"]
  expect tab.texts(css(".takes-after b")) == ["Brine"]
}

test "the panel gives her frightened minutes, and the courage that her totals so far would give" {
  (story, minutes, courage) = each(
    (turns_until(5, "04:00"), 8, "bold"),
    (turns_until(5, "05:30"), 53, "steady"),
    (unguided_until(2, "06:00"), 0, "steady"),
    (unguided_until(4, "06:00"), 0, "timid"),
  )
  expect open_story(story).texts(css(".courage"))
    == ["She has been frightened for {minutes} min. On her totals so far, she’d grow up {courage}."]
}
