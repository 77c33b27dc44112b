// The steps and questions that the page's tests share.
import json
import test_tabs { BoundingBox, BrowserTab, becomes_true, css, open_blank_tab, wait }
import ./rules/clock as watches { Watch, watch_start }
import ./rules/lineage { Lineage }
import ./rules/names { name_of }
import ./rules/saves { SavedFamily, SavedMinute, SavedStory, latest }
import ./rules/stories { orla, turns, unguided_for }

// Opens the page, after putting any `stored` texts under their keys in the browser's storage.
pub fn open_game(
  stored: [(Str, Str)] = [],
  has_touch_screen: Bool = false,
  browser: Str = "tab",
) -> BrowserTab {
  tab = open_blank_tab(browser: browser)
  if has_touch_screen { tab.add_touch_screen() }
  for (key, text) in stored { tab.store(:local, key, text) }
  tab.visit("/")
  tab.set_frame_rate(4)  // This keeps long games cheap, and loses no time.
  tab
}

// The text that's kept under "family" for a story that was left just now.
pub fn save_of(take story: Lineage) -> Text {
  json.encode(SavedStory { story, left_at: Clock.now() })
}

pub fn open_story(take story: Lineage) -> BrowserTab {
  open_game(stored: [("family", save_of(story))])
}

// The story that a reload would find.
pub fn saved_story(tab: BrowserTab) -> Lineage? {
  whole = try json.try_decode<SavedStory>(try tab.stored(:local, "family"))
  family = json.try_decode<SavedFamily>(tab.stored(:local, "last_move") else "")
  minute = json.try_decode<SavedMinute>(tab.stored(:local, "last_played") else "")
  latest(whole, family, minute).story
}

// Another tab plays on to Day 4, with Orla asked to rest at noon. A tab that's frozen, or in the
// back/forward cache, isn't told.
pub fn play_on_unheard(tab: BrowserTab) {
  var story = unguided_for(days: 3)
  story.suggest(orla, 2, :rest)
  tab.store(:local, "family", save_of(story), is_heard: false)
}

pub fn hide_for(tab: BrowserTab, time: Duration) {
  tab.hide()
  wait(time)
  tab.show()
}

// Returns the tab in which the game is then opened again.
pub fn close_for(tab: BrowserTab, time: Duration) -> BrowserTab {
  tab.close()
  wait(time)
  open_game()
}

// Plays at the slowest pace, which is three minutes a second, and then pauses.
pub fn play_for(tab: BrowserTab, time: Duration) {
  tab.click("Play")
  wait(time + 300ms)
  tab.click("Pause")
}

// Plays on for up to three hours, and pauses when the clock shows a time such as "08:50".
pub fn play_until(tab: BrowserTab, time: Str) {
  tab.click("Play")
  expect becomes_true(61s, () => clock(tab).ends_with(time))
  tab.click("Pause")
  expect clock(tab).ends_with(time)
}

// Plays the rest of the day at the fastest pace.
pub fn play_to_dawn(tab: BrowserTab) {
  tab.click("12×")
  wait(41s)
  expect clock(tab).ends_with("06:00") and tab.is_visible("Play")
}

pub fn clock(tab: BrowserTab) -> Text { tab.texts(css(".clock > *")).join(", ") }

// The heading and sentences of the card that's over the sea, if there is one.
pub fn card(tab: BrowserTab) -> List<Text> { tab.texts(css(".notice :is(h2, p)")) }

// Whether all of an element is within a window of this size, and within the box that scrolls it.
pub fn is_in_view(tab: BrowserTab, target: Str, scroller: Str, window: (Int, Int)) -> Bool {
  it = tab.bounding_box(target)
  screen = BoundingBox { x: 0.0, y: 0.0, width: F64(window.0), height: F64(window.1) }
  [screen, tab.bounding_box(scroller)].all(
    frame => frame.x <= it.x <= frame.x + frame.width - it.width
      and frame.y <= it.y <= frame.y + frame.height - it.height
  )
}

// What each adult's card says of her courage, eldest first.
pub fn courages(tab: BrowserTab) -> List<Text> {
  tab.texts(css(".nature")).map(line => Text(line.split_text(" · ").list()[2]))
}

// A button in the plan, given as "Orla at 09:00".
pub fn cell(place: Str) -> Text { css(".plan [aria-label^='{place}']") }

pub fn plan_in(tab: BrowserTab, place: Str) -> Text {
  tab.attribute(cell(place), "data-tip") else ""
}

// The square of whichever whale has this place in the usual turns.
fn sitters_cell(turn: Int, watch: Watch) -> Text {
  cell("{name_of(turns[turn % 4])} at {watch_start(watch)}")
}

// Suggests the usual turns in the plan.
pub fn press_turns(tab: BrowserTab) {
  for watch in 0..8 { tab.click(sitters_cell(watch, watch)) }
}

// The same, with a dive for each sitter in the watch before hers, which takes two presses.
pub fn press_fed_turns(tab: BrowserTab) {
  press_turns(tab)
  for watch in 0..8 {
    for _ in 0..2 { tab.click(sitters_cell(watch + 1, watch)) }
  }
}
