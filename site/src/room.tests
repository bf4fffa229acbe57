import test_tabs { BoundingBox, BrowserTab, css }
import ./helpers {
  drawn, five_for_seven, helped, in_a_row, nearly_best, shared, shared_by_name, sharing_of,
  village_row,
}
import ./levels { Level }
import ./page_helpers {
  advice, cake, open_window, pick_up, plate, score, serve_marks, share, share_and_adjust, show,
  suggestion, tap_on,
}

with test_tabs

// This sharing's advice and suggestion are among the longest.
const wordy: List<List<Int>> = [[1, 3, 4], [0, 5, 6], [0, 1, 4, 5], [0, 2, 3, 6], [1, 2, 4]]

fn open_phone(has_touch: Bool) -> BrowserTab { open_window(390, 800, has_touch) }

fn expect_all_in_view(tab: BrowserTab) {
  (dock, figure) = (tab.bounding_box(css(".dock")), tab.bounding_box(css(".readout b")))
  dishes = tab.bounding_boxes(css(".stand, .plate"))
  expect dishes.size == 12 and tab.bounding_box(css(".page")).y == 0.0
  for dish in dishes {
    expect dish.y >= 0.0 and dish.y + dish.height <= dock.y
    expect dish.x >= 0.0 and dish.x + dish.width <= 390.0
  }

  expect dock.y <= figure.y and figure.y + figure.height <= 800.0
  expect tab.texts(css(".readout b")) == tab.texts(css(".smallest"))
}

test "on a phone, the village stays in view while each wedge is held and a change is suggested" {
  set_time_limit(120s)
  tab = open_phone(each(true, false))
  board = tab.bounding_box(css(".board"))

  // The table's words are drawn to its scale, which is still four dishes across the window.
  expect board.width == 382.0
  expect tab.attribute(css(".board"), "viewBox") == "0 0 656 632"
  for (icing, winners) in nearly_best {
    for winner in winners.words() {
      tab.press_in(cake(icing), "enter")
      tab.type("Size", "6")
      expect_all_in_view(tab)
      tab.press_in(plate(winner), "enter")
    }
  }

  asking = tab.bounding_box("Suggest a change")
  tab.tap("Suggest a change")
  expect suggestion(tab) != "" and tab.texts(css(".readout b")) == ["1/6"]
  expect_all_in_view(tab)

  // Nothing has moved, so a second tap can't make the change by mistake.
  expect tab.bounding_box("Suggest a change") == asking and tab.bounding_box(css(".board")) == board
  tab.tap("Make the change")
  expect score(tab) == "5/21: Fair shares. First prize!"
  expect_all_in_view(tab)
}

test "on a phone, the village stays in view with a suggestion, the knife and the longest advice" {
  set_time_limit(120s)
  tab = open_phone(each(true, false))
  is_list = each(false, true)
  show(tab, :village_raffle, if is_list { village_row } else { shared(five_for_seven, wordy) })
  tab.press("a")
  tab.press("s")
  expect suggestion(tab).contains(if is_list { "No single change helps." } else { " trades " })
  if not is_list {
    expect_all_in_view(tab)
    tab.press("a")
    expect advice(tab).starts_with("These cuts are already the best")
    expect_all_in_view(tab)
  }

  // Under a whole list, the keyboard's focus would scroll the page, and a finger doesn't.
  if is_list { tap_on(tab, plate("Ben"), 0.1) } else { tab.press_in(plate("Elsie"), "enter") }

  expect_all_in_view(tab)
  tab.press_in(cake("Orange"), "enter")
  expect advice(tab).contains("has all been served") and tab.is_visible("Size")
  expect tab.is_visible("Make the change")
  expect_all_in_view(tab)
}

test "on a phone, the note that takes the place of Make the change covers no dish" {
  set_time_limit(120s)
  has_touch = each(true, false)
  tab = open_phone(has_touch)
  show(tab, :village_raffle, shared(five_for_seven, wordy))
  tab.press("s")
  card = tab.bounding_box(css(".suggestion"))
  serve_marks(tab, [("Cherry", 1, "Ada"), ("Lemon", 1, "Elsie")])
  tab.press("a")
  tab.press("a")
  expect tab.is_visible(css(".withheld")) and advice(tab).starts_with("These cuts are already")

  // A finger's buttons leave little room to spare.
  if has_touch {
    expect tab.bounding_box(css(".suggestion")).height <= card.height
  }

  expect_all_in_view(tab)
  tab.press_in(plate("Elsie"), "enter")
  tab.press_in(cake("Orange"), "enter")
  expect advice(tab).contains("has all been served") and tab.is_visible("Size")
  expect_all_in_view(tab)
}

test "under a suggestion, the dock doesn't hide a dish that Tab has reached" {
  set_time_limit(120s)
  tab = open_phone(true)
  (width, height) = each((390, 660), (600, 660), (853, 560))
  tab.resize(width, height)
  everyone = List.filled_by(7, plate => plate)
  show(
    tab,
    :village_raffle,
    each(
      shared_by_name(five_for_seven, nearly_best),
      shared(five_for_seven, List.filled(5, everyone)),
    ),
  )
  tab.press("s")
  tab.focus(cake("Cherry"))
  if each(true, false) { tab.press("enter") }
  for _ in 0..11 {
    tab.press("tab")
    dish = tab.bounding_box(css(".board :focus"))
    expect dish.y >= -1.0 and not dish.overlaps(tab.bounding_box(css(".dock")))
  }
}

test "on a phone, How to play opens at its beginning" {
  tab = open_phone(true)
  tab.tap("How to play")
  expect tab.bounding_box(css(".help h2")).y > 0.0
}

// A laptop, and a tablet.
fn open_low_window(has_touch: Bool) -> BrowserTab {
  if has_touch { open_window(1280, 800, true) } else { open_window(1366, 657, false) }
}

fn bottom(box: BoundingBox) -> F64 { box.y + box.height }

fn expect_knife_and_suggestion(tab: BrowserTab, height: F64) {
  (knife, sentence) = (tab.bounding_box(css(".knife")), tab.bounding_box(css(".proposal p")))
  expect tab.bounding_box(css(".page")).y == 0.0 and bottom(knife) <= height
  expect sentence.y >= 0.0 and bottom(sentence) <= knife.y
  if tab.count(css(".proposal ul")) == 0 { return }
  first = tab.bounding_box(css(".proposal li:first-child"))
  expect bottom(first) <= min(bottom(tab.bounding_box(css(".proposal ul"))), knife.y)
}

test "on a small laptop, the knife stays in the window with a suggestion" {
  set_time_limit(120s)
  tab = open_low_window(false)
  share_and_adjust(tab, 7, nearly_best)
  tab.click("Suggest a change")
  pick_up(tab, "Finn", 1)
  expect suggestion(tab) == "Ben leaves the cherry cake, for a score of 5/21."
  expect_knife_and_suggestion(tab, 657.0)
}

test "on a small laptop or a tablet, the knife stays in the window with a list's first change" {
  set_time_limit(120s)
  has_touch = each(false, true)
  tab = open_low_window(has_touch)
  share(tab, 7, sharing_of(village_row))
  tab.click("Suggest a change")
  tab.press_in(cake("Lemon"), "enter")
  expect tab.texts(css(".proposal li"))[0] == "Dev joins the lemon cake."
  expect_knife_and_suggestion(tab, if has_touch { 800.0 } else { 657.0 })
}

test "in a low window, every raffle's knife fits with its suggestion, and nothing moves for them" {
  set_time_limit(5m)
  (width, height) = each((1366, 657), (1280, 800))
  tab = open_window(width, height, each(false, true))
  staying = css(".board, .suggest, .tools, .scorecard")
  for level in Level.all {
    for table in [in_a_row(level), drawn(level.raffle(), u32(Int(level)))] {
      // The scorecard is at its tallest with a mark of help and a best to bring back.
      show(tab, level, helped(table), best: level.answer())
      tab.press("a")
      before = tab.bounding_boxes(staying)
      tab.press("s")

      // On a table that has been adjusted, this gives the longest advice that goes with the knife.
      pick_up(tab, "Ada", 1)
      first = table.pieces.first_where(piece => piece.plate == 0)?.cake
      tab.press_in(cake(if first == 0 { "Lemon" } else { "Cherry" }), "enter")
      expect_knife_and_suggestion(tab, F64(height))
      expect tab.bounding_boxes(staying) == before
      knife = tab.bounding_box(css(".knife"))
      expect tab.bounding_boxes(css(".advice, .suggestion")).all(box => not box.overlaps(knife))
    }
  }
}
