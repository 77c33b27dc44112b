import test_tabs { BrowserTab, css, open_tab, wait }

// Four frames a second keep long games cheap, and lose no time.
pub fn open_game() -> BrowserTab {
  tab = open_tab("/")
  tab.set_frame_rate(4)
  tab
}

// Plays at the slowest pace, which is three minutes a second, and then pauses.
pub fn play_for(tab: BrowserTab, time: Duration) {
  tab.click("Play")
  wait(time + 300ms)
  tab.click("Pause")
}

pub fn clock(tab: BrowserTab) -> Text { tab.texts(css(".clock > *")).join(", ") }
