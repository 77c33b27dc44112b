import test_tabs { BrowserTab, TestColor, css, wait }
import ../helpers { open_game }

with test_tabs

fn brightness(tab: BrowserTab, x: F64, y: F64) -> Int {
  color = tab.color_at(css("canvas"), x, y)
  color.r + color.g + color.b
}

test "the water darkens with depth, and the sky darkens at night" {
  tab = open_game()
  tab.resize(1280, 800)
  wait(1s)
  expect brightness(tab, 5.0, 190.0) > brightness(tab, 5.0, 420.0) + 60
  expect brightness(tab, 5.0, 790.0) < 60
  expect brightness(tab, 380.0, 140.0) > 450

  tab.click("12×")
  wait(28s)
  expect brightness(tab, 740.0, 140.0) < 200
}
