import random
import test_tabs { BoundingBox, BrowserTab, css, wait }
import ./helpers { five_for_seven, nearly_best, shared_by_name }
import ./page_helpers {
  Device, any_save_in, best, cake, held, is_helped, open_raffle, open_window, pick_up, press_along,
  put_save, serve_marks, share, share_and_adjust, show, sizes, suggestion,
}

with test_tabs

// The point is in pixels, from the window's top left corner.
fn press_at(tab: BrowserTab, device: Device, x: F64, y: F64, within: Str = "html") {
  box = tab.bounding_box(css(within))
  press_along(tab, device, [(x - box.x, y - box.y)], within: within)
}

fn tap_at(tab: BrowserTab, x: F64, y: F64) { press_at(tab, :finger, x, y) }

fn double_tap_at(tab: BrowserTab, x: F64, y: F64, gap: Duration) {
  tap_at(tab, x, y)
  wait(gap)
  tap_at(tab, x, y)
}

fn ask_from_the_top(tab: BrowserTab) {
  tab.scroll_by(css(".board"), 0.0, -1000.0)
  tab.tap("Suggest a change")
  wait(1s)
}

test "a double tap on a piece neither makes the change nor dismisses it" {
  set_time_limit(120s)
  tab = open_window(390, 800, true)
  open_raffle(tab, "5 for 8")
  share(tab, 8, [
    ("Lemon", "Cleo Elsie Gita"), ("Mint", "Ben Dev Elsie Finn"), ("Blueberry", "Ada Ben Hugo"),
    ("Orange", "Finn Gita Hugo"), ("Cherry", "Ada Cleo Dev Gita"),
  ])
  ask_from_the_top(tab)
  saved = any_save_in(tab)

  // These are on Gita's cherry, and on Hugo's orange.
  for (x, y) in [(254.0, 564.0), (362.0, 555.0)] {
    for gap in [50ms, 300ms] {
      tab.press("escape")
      double_tap_at(tab, x, y, gap)
      expect suggestion(tab) == "Gita leaves the cherry cake, for a score of 1/4."
      expect not is_helped(tab) and best(tab) == ["Your best: none yet"]
      expect tab.is_visible("Size") and any_save_in(tab) == saved
      wait(500ms)
    }
  }

  tap_at(tab, 254.0, 564.0)
  expect best(tab) == ["Your best: 1/4 with help"]
}

test "a double tap on a piece just above the dock leaves the best unhelped" {
  set_time_limit(120s)
  tab = open_window(390, 664, true)
  share_and_adjust(tab, 7, nearly_best)
  ask_from_the_top(tab)
  double_tap_at(tab, 255.0, 402.0, 100ms)
  expect best(tab) == ["Your best: 8/35"] and held(tab) == "17/35"
}

fn covers(box: BoundingBox, x: F64, y: F64) -> Bool {
  box.x <= x <= box.x + box.width and box.y <= y <= box.y + box.height
}

// The dock lies over the table. Its icons have no text, but their widths tell them apart.
fn control_at(tab: BrowserTab, x: F64, y: F64) -> Text? {
  if not covers(tab.bounding_box(css(".dock")), x, y) {
    return if covers(tab.bounding_box(css(".board")), x, y) { "the table" } else { none }
  }

  controls = css(".dock :is(button, input)")
  boxes = tab.bounding_boxes(controls)
  at = try boxes.find_where(box => covers(box, x, y))
  "{tab.texts(controls)[at]} {boxes[at].width}"
}

fn state(tab: BrowserTab) -> (Text, Text?) { (tab.screen(), any_save_in(tab)) }

test "wherever it lands, a second tap or click never presses what wasn't there at the first" {
  set_time_limit(5m)
  (device, width, height) =
    each((Device.finger, 390, 664), (Device.finger, 340, 580), (Device.mouse, 390, 664))
  tab = open_window(width, height, device is :finger)
  show(tab, :village_raffle, shared_by_name(five_for_seven, nearly_best))
  tab.press("a")
  table = any_save_in(tab)
  var rng = random.new(1), arrivals = 0
  for _ in 0..24 {
    if any_save_in(tab) != table {
      put_save(tab, table)
      tab.reload()
    }

    // This aims at a place that a control has while a piece is held, or did have.
    tab.press("s")
    pick_up(tab, "Ada", 1)
    boxes = tab.bounding_boxes(css(":is(.knife, .suggestion) :is(button, input)"))
    box = boxes[rng.below(boxes.size)]
    (x, y) = (box.x + box.width * (0.2 + 0.6 * rng.float()), box.y + box.height / 2.0)
    if rng.below(3) > 0 { tab.press("escape") }
    wait(1s)
    first = control_at(tab, x, y)
    press_at(tab, device, x, y)
    if control_at(tab, x, y) is not some(second) or second == first { continue }
    arrivals += 1
    before = state(tab)
    wait([0ms, 50ms, 300ms][rng.below(3)])
    press_at(tab, device, x, y)
    expect state(tab) == before
  }

  expect arrivals >= 4
}

fn middle_of(box: BoundingBox) -> (F64, F64) { (box.x + box.width / 2.0, box.y + box.height / 2.0) }

test "quick presses on one button all count, and so does one just over the gap to the next" {
  device = each(Device.all)
  tab = open_window(390, 800, device is :finger)
  serve_marks(tab, [("Cherry", 7, "Ada"), ("Lemon", 7, "Ben"), ("Mint", 7, "Cleo")])
  (undo, redo) = (tab.bounding_box("Undo"), tab.bounding_box("Redo"))
  for _ in 0..3 {
    press_at(tab, device, undo.x + undo.width - 3.0, middle_of(undo).1)
  }

  expect sizes(tab) == ""
  press_at(tab, device, redo.x + 3.0, middle_of(redo).1)
  expect sizes(tab) == "1/6"
}

fn with_suggestion(device: Device) -> BrowserTab {
  tab = open_window(390, 664, device is :finger)
  show(tab, :village_raffle, shared_by_name(five_for_seven, nearly_best))
  tab.press("a")
  tab.press("s")
  tab
}

test "a button that moves in ignores that spot for 400 ms, but not the keys or a tap elsewhere" {
  set_time_limit(120s)
  tab = with_suggestion(:finger)
  tap_at(tab, 255.0, 402.0)
  for _ in 0..3 {
    wait(130ms)
    tap_at(tab, 262.0, 408.0)
  }

  expect held(tab) == "17/35" and not is_helped(tab)
  match each(0..3) {
    0 => tab.press_in("Make the change", "enter")
    1 => tap_at(tab, 310.0, 408.0)
    else => {
      wait(20ms)
      tap_at(tab, 262.0, 408.0)
    }
  }

  expect is_helped(tab)
}

test "a double press that closes a dialog doesn't press the button behind it" {
  set_time_limit(120s)
  device = each(Device.all)
  tab = with_suggestion(device)
  (x, y) = middle_of(tab.bounding_box("Make the change"))
  tab.press_in("Hint", "enter")
  expect not covers(tab.bounding_box(css(".hints")), x, y)
  press_at(tab, device, x, y, within: ".hints")
  expect not tab.is_visible(css(".hints"))
  press_at(tab, device, x, y + 2.0)
  expect not is_helped(tab)
  wait(500ms)
  press_at(tab, device, x, y)
  expect is_helped(tab)
}

test "a second press doesn't move a slider that has come since the first" {
  device = each(Device.all)
  tab = open_window(390, 800, device is :finger)
  tab.press_in(cake("Cherry"), "enter")
  slider = tab.bounding_box("Size")
  (x, y) = (slider.x + slider.width - 3.0, middle_of(slider).1)
  tab.press("escape")
  press_at(tab, device, x, y)
  tab.press_in(cake("Cherry"), "enter")
  press_at(tab, device, x, y)
  expect held(tab) == "1/2"
  wait(500ms)
  press_at(tab, device, x, y)
  expect held(tab) == "1"
}
