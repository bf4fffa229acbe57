import test_tabs { BrowserTab, css, wait }
import ./page_helpers {
  best, is_helped, nearly_best, open_window, share, share_and_adjust, sizes, suggestion,
}

with test_tabs

// The point is in pixels, from the window's top left corner.
fn tap_at(tab: BrowserTab, x: F64, y: F64) {
  tab.finger_down(css("html"), x, y - tab.bounding_box(css("html")).y)
  tab.finger_up()
}

fn double_tap_at(tab: BrowserTab, x: F64, y: F64, gap: Duration) {
  tap_at(tab, x, y)
  wait(gap)
  tap_at(tab, x, y)
}

fn ask_from_the_top(tab: BrowserTab) {
  tab.scroll_by(css(".board"), 0.0, -1000.0)
  tab.tap("Suggest a change")
  wait(1s)
}

test "a double tap on a piece neither makes the change nor dismisses it" {
  set_time_limit(120s)
  tab = open_window(390, 800, true)
  tab.tap(css("[role=tab]:nth-child(4)"))
  share(tab, 8, [
    ("Lemon", "Cleo Elsie Gita"), ("Mint", "Ben Dev Elsie Finn"), ("Blueberry", "Ada Ben Hugo"),
    ("Orange", "Finn Gita Hugo"), ("Cherry", "Ada Cleo Dev Gita"),
  ])
  ask_from_the_top(tab)
  saved = tab.stored(:local, "progress")

  // These are on Gita's cherry, and on Hugo's orange.
  for (x, y) in [(254.0, 564.0), (362.0, 555.0)] {
    for gap in [50ms, 300ms] {
      tab.press("escape")
      double_tap_at(tab, x, y, gap)
      expect suggestion(tab) == "Gita leaves the cherry cake, for a score of 1/4."
      expect not is_helped(tab) and best(tab) == ["Your best: none yet"]
      expect tab.is_visible("Size") and tab.stored(:local, "progress") == saved
      wait(500ms)
    }
  }

  tap_at(tab, 254.0, 564.0)
  expect best(tab) == ["Your best: 1/4 with help"]
}

test "a double tap on a piece just above the dock leaves the best unhelped" {
  set_time_limit(120s)
  tab = open_window(390, 664, true)
  share_and_adjust(tab, 7, nearly_best)
  ask_from_the_top(tab)
  double_tap_at(tab, 255.0, 402.0, 100ms)
  expect best(tab) == ["Your best: 8/35"] and tab.texts(css(".held .size")) == ["17/35"]
}
