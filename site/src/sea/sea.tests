import test_tabs { BrowserTab, css, wait }
import ../helpers { open_game, open_story, play_for }
import ../rules/stories { unguided_until }

with test_tabs

fn brightness(tab: BrowserTab, x: F64, y: F64) -> Int {
  color = tab.color_at(css("canvas"), x, y)
  color.r + color.g + color.b
}

test "the water darkens with depth, and the sky darkens at night" {
  tab = open_game()
  tab.resize(1280, 800)
  wait(1s)
  expect brightness(tab, 5.0, 190.0) > brightness(tab, 5.0, 420.0) + 60
  expect brightness(tab, 5.0, 790.0) < 60
  expect brightness(tab, 380.0, 140.0) > 450

  tab.click("12×")
  wait(28s)
  expect brightness(tab, 740.0, 140.0) < 200
}

test "a whale is drawn at her depth, and leaves it when she turns up" {
  tab = open_game()
  tab.resize(1280, 800)
  wait(1s)

  // Brine has the second of four lanes in 760 pixels, and 1,400 m is 87% of the way down.
  expect brightness(tab, 298.0, 690.0) > 150
  tab.click("Babysit, Brine")
  play_for(tab, 5s)
  wait(2s)
  expect brightness(tab, 298.0, 690.0) < 100
}

test "a dashed line is drawn at the calf's deepest" {
  tab = open_game()
  tab.resize(1280, 800)
  wait(1s)

  // On the picture's scale, 80 m is 68 pixels below the surface, which is at 160.
  (dash, gap) =
    (tab.color_at(css("canvas"), 402.5, 228.5), tab.color_at(css("canvas"), 408.5, 228.5))
  expect dash.r > gap.r + 60
}

test "a black and white orca passes under the ring in a visit, and not before or after" {
  (time, is_there) = each(("09:40", false), ("10:30", true), ("11:50", false))
  tab = open_story(unguided_until(3, time))
  tab.resize(1280, 800)

  // With motion reduced they don't circle, so the nearest stays in the middle, at (380, 506).
  tab.set_reduced_motion(true)
  tab.reload()
  wait(4s)
  expect (brightness(tab, 380.0, 500.0) < 40) == is_there
  expect (brightness(tab, 432.0, 514.0) > 700) == is_there
}
