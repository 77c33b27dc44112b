import test_tabs { BoundingBox, BrowserTab, becomes_true, css, open_tab, wait }

// Four frames a second keep long games cheap, and lose no time.
pub fn open_game() -> BrowserTab {
  tab = open_tab("/")
  tab.set_frame_rate(4)
  tab
}

// Plays at the slowest pace, which is three minutes a second, and then pauses.
pub fn play_for(tab: BrowserTab, time: Duration) {
  tab.click("Play")
  wait(time + 300ms)
  tab.click("Pause")
}

// Plays on for up to three hours, and pauses when the clock shows a time such as "08:50".
pub fn play_until(tab: BrowserTab, time: Str) {
  tab.click("Play")
  expect becomes_true(61s, () => clock(tab).ends_with(time))
  tab.click("Pause")
  expect clock(tab).ends_with(time)
}

// Plays the rest of the day at the fastest pace.
pub fn play_to_dawn(tab: BrowserTab) {
  tab.click("12×")
  wait(41s)
  expect clock(tab).ends_with("06:00") and tab.is_visible("Play")
}

pub fn clock(tab: BrowserTab) -> Text { tab.texts(css(".clock > *")).join(", ") }

// Whether all of an element is within a window of this size, and within the box that scrolls it.
pub fn is_in_view(tab: BrowserTab, target: Str, scroller: Str, window: (Int, Int)) -> Bool {
  it = tab.bounding_box(target)
  screen = BoundingBox { x: 0.0, y: 0.0, width: F64(window.0), height: F64(window.1) }
  [screen, tab.bounding_box(scroller)].all(
    frame => frame.x <= it.x <= frame.x + frame.width - it.width
      and frame.y <= it.y <= frame.y + frame.height - it.height
  )
}

// What each adult's card says of her courage, eldest first.
pub fn courages(tab: BrowserTab) -> List<Text> {
  tab.texts(css(".nature")).map(line => Text(line.split_text(" · ").list()[2]))
}

// A button in the rota, given as "Orla at 09:00".
pub fn cell(place: Str) -> Text { css(".rota [aria-label^='{place}']") }

pub fn plan_in(tab: BrowserTab, place: Str) -> Text {
  tab.attribute(cell(place), "data-tip") else ""
}

// Tansy, Marea, Brine and Orla take the watches in turn, twice round.
pub fn suggest_turns(tab: BrowserTab) {
  times = ["06:00", "09:00", "12:00", "15:00", "18:00", "21:00", "00:00", "03:00"]
  for i, time in times {
    tab.click(cell("{["Tansy", "Marea", "Brine", "Orla"][i % 4]} at {time}"))
  }
}
