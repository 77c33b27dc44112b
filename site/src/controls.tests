import test_tabs { BoundingBox, BrowserTab, css }
import ./helpers { is_in_view, open_game, save_of }
import ./rules/lineage { Lineage }
import ./rules/stories { unguided_until }
import ./words { calf_status }

with test_tabs

// Each button has one place at each size, in view and clear of a status that's wholly readable.
fn expect_still_controls(tab: BrowserTab, stories: [Lineage], windows: [(Int, Int)]) {
  var places = Map<(Int, Int), List<BoundingBox>>()
  for story in stories {
    tab.store(:local, "family", save_of(story))  // The page takes it for another tab's.
    expect tab.texts(css(".company")) == [calf_status(story.family)]
    for window in windows {
      tab.resize(window.0, window.1)
      buttons = tab.bounding_boxes(css(".controls button"))
      expect (window, buttons) == (window, places.get_or_insert(window, buttons))
      for part in [".controls", ".company"] {
        expect is_in_view(tab, css(part), css(".stage"), window)
      }

      expect not tab.overflows_horizontally(css(".controls, .clock, .company"))
      status = tab.bounding_box(css(".company"))
      expect not tab.bounding_boxes(css(".controls, .notice")).any(it => it.overlaps(status))
    }
  }
}

test "the controls stay where they are as the calf's status changes" {
  set_time_limit(120s)
  stories = [(1, "06:30"), (1, "07:55"), (1, "08:40"), (3, "10:30"), (4, "19:05")].map(
    ((day, time)) => unguided_until(day, time)
  )
  expect stories.map(story => calf_status(story.family)) == [
    "Coda is diving with Tansy",
    "Coda is alone",
    "Coda is with Tansy",
    "Coda is safe in the ring",
    "Coda is alone and frightened",
  ]
  windows = [320, 390, 480, 540, 1001, 1010, 1024, 1280].map(width => (width, 768))
  expect_still_controls(open_game(has_touch_screen: each(false, true)), stories, windows)
}

// On each of a calf's five days, the moments with the shortest and longest status, over all names.
fn extreme_stories() -> List<Lineage> {
  var story = Lineage(), extremes = Map<(Int, Bool), (Int, Lineage)>()
  for _ in 0..12 * 5 * 1440 {
    _ = story.pass_minute()
    length = calf_status(story.family).size
    for (is_longest, score) in [(true, length), (false, -length)] {
      key = (story.family.logbook.days.size, is_longest)
      if score > (extremes.get(key)?.0 else -99) {
        extremes[key] = (score, Lineage { family: story.family, raised: [] })
      }
    }
  }

  extremes.values().map(it => it.1)
}

test "at any width, they stay there on every day, from the shortest status to the longest" {
  set_time_limit(5m)
  windows = List.filled_by(25, i => (320 + i * 40, 600))
  expect_still_controls(open_game(has_touch_screen: each(false, true)), extreme_stories(), windows)
}
