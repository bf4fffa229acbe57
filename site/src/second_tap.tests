import random
import test_tabs { BoundingBox, BrowserTab, css, wait }
import ./helpers { five_for_seven, shared }
import ./page_helpers {
  best, is_helped, pick_up, show, nearly_best, open_window, share, share_and_adjust, sizes,
  suggestion,
}

with test_tabs

// The point is in pixels, from the window's top left corner.
fn tap_at(tab: BrowserTab, x: F64, y: F64) {
  tab.finger_down(css("html"), x, y - tab.bounding_box(css("html")).y)
  tab.finger_up()
}

fn double_tap_at(tab: BrowserTab, x: F64, y: F64, gap: Duration) {
  tap_at(tab, x, y)
  wait(gap)
  tap_at(tab, x, y)
}

fn ask_from_the_top(tab: BrowserTab) {
  tab.scroll_by(css(".board"), 0.0, -1000.0)
  tab.tap("Suggest a change")
  wait(1s)
}

test "a double tap on a piece neither makes the change nor dismisses it" {
  set_time_limit(120s)
  tab = open_window(390, 800, true)
  tab.tap(css("[role=tab]:nth-child(4)"))
  share(tab, 8, [
    ("Lemon", "Cleo Elsie Gita"), ("Mint", "Ben Dev Elsie Finn"), ("Blueberry", "Ada Ben Hugo"),
    ("Orange", "Finn Gita Hugo"), ("Cherry", "Ada Cleo Dev Gita"),
  ])
  ask_from_the_top(tab)
  saved = tab.stored(:local, "progress")

  // These are on Gita's cherry, and on Hugo's orange.
  for (x, y) in [(254.0, 564.0), (362.0, 555.0)] {
    for gap in [50ms, 300ms] {
      tab.press("escape")
      double_tap_at(tab, x, y, gap)
      expect suggestion(tab) == "Gita leaves the cherry cake, for a score of 1/4."
      expect not is_helped(tab) and best(tab) == ["Your best: none yet"]
      expect tab.is_visible("Size") and tab.stored(:local, "progress") == saved
      wait(500ms)
    }
  }

  tap_at(tab, 254.0, 564.0)
  expect best(tab) == ["Your best: 1/4 with help"]
}

test "a double tap on a piece just above the dock leaves the best unhelped" {
  set_time_limit(120s)
  tab = open_window(390, 664, true)
  share_and_adjust(tab, 7, nearly_best)
  ask_from_the_top(tab)
  double_tap_at(tab, 255.0, 402.0, 100ms)
  expect best(tab) == ["Your best: 8/35"] and tab.texts(css(".held .size")) == ["17/35"]
}

type Device = mouse | finger

fn press_at(tab: BrowserTab, device: Device, x: F64, y: F64) {
  if device is :finger { return tap_at(tab, x, y) }
  tab.point_at(css("html"), x, y - tab.bounding_box(css("html")).y)
  tab.pointer_down()
  tab.pointer_up()
}

fn covers(box: BoundingBox, x: F64, y: F64) -> Bool {
  box.x <= x <= box.x + box.width and box.y <= y <= box.y + box.height
}

// The dock lies over the table. Its icons have no text, but their widths tell them apart.
fn control_at(tab: BrowserTab, x: F64, y: F64) -> Text? {
  if not covers(tab.bounding_box(css(".dock")), x, y) {
    return if covers(tab.bounding_box(css(".board")), x, y) { "the table" } else { none }
  }

  controls = css(".dock :is(button, input)")
  boxes = tab.bounding_boxes(controls)
  at = try boxes.find_where(box => covers(box, x, y))
  "{tab.texts(controls)[at]} {boxes[at].width}"
}

fn state(tab: BrowserTab) -> (Text, Text?) { (tab.screen(), tab.stored(:local, "progress")) }

test "wherever it lands, a second tap or click never presses what wasn't there at the first" {
  set_time_limit(5m)
  (device, width, height) =
    each((Device.finger, 390, 664), (Device.finger, 340, 580), (Device.mouse, 390, 664))
  tab = open_window(width, height, device is :finger)
  show(tab, :village_raffle, shared(five_for_seven, helpers.nearly_best))
  tab.press("a")
  table = tab.stored(:local, "progress")
  var rng = random.new(1), arrivals = 0
  for _ in 0..24 {
    if tab.stored(:local, "progress") != table {
      tab.store(:local, "progress", table)
      tab.reload()
    }

    // This aims at a place that a control has while a piece is held, or did have.
    tab.press("s")
    pick_up(tab, "Ada", 1)
    boxes = tab.bounding_boxes(css(":is(.knife, .suggestion) :is(button, input)"))
    box = boxes[rng.below(boxes.size)]
    (x, y) = (box.x + box.width * (0.2 + 0.6 * rng.float()), box.y + box.height / 2.0)
    if rng.below(3) > 0 { tab.press("escape") }
    wait(1s)
    first = control_at(tab, x, y)
    press_at(tab, device, x, y)
    if control_at(tab, x, y) is not some(second) or second == first { continue }
    arrivals += 1
    before = state(tab)
    wait([0ms, 50ms, 300ms][rng.below(3)])
    press_at(tab, device, x, y)
    expect state(tab) == before
  }

  expect arrivals >= 4
}
