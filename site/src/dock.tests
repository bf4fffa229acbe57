import test_tabs { css, open_tab }
import ./page_helpers {
  advice, best_by_hand, cake, click_on, in_a_row, plate, score, serve, serve_marks, sizes,
}

with test_tabs

test "the knife's controls size a wedge before it's served" {
  tab = open_tab("/")
  click_on(tab, cake("Mint"), turn: 0.5)
  tab.click("Smaller")
  expect advice(tab) == "Now choose a plate for 10/21 of the mint cake."
  tab.type("Size", "11")
  tab.click("Larger")
  expect tab.texts(css(".knife .amount")) == ["13/42"]
  click_on(tab, plate("Ada"))
  click_on(tab, cake("Mint"), turn: 0.5)
  tab.click("All that’s left")
  expect sizes(tab) == "13/42 29/42"
  tab.click("Put it back")
  expect sizes(tab) == "13/42"
}

test "a piece on a plate is trimmed to fit the share, and its cake gets the rest" {
  tab = open_tab("/")
  serve(tab, "Mint", 0.5, "Ada")
  serve(tab, "Lemon", 0.5, "Ada")
  click_on(tab, plate("Ada"), turn: 0.7)
  tab.click("Fit the share")
  expect tab.name_of(plate("Ada")) == "Ada’s plate, 1/2 mint and 3/14 lemon, has 5/7 ✓"
  expect tab.name_of(cake("Lemon")) == "Lemon cake, 11/14 left"
  expect tab.is_disabled("Fit the share")
  tab.press("backspace")
  expect sizes(tab) == "1/2"
}

test "each mistake gets a sentence, and changes nothing" {
  tab = open_tab("/")
  click_on(tab, plate("Ada"))
  expect advice(tab) == "That plate is empty. Cut a wedge from a cake first."
  serve(tab, "Mint", 0.996, "Ada")
  click_on(tab, cake("Mint"))
  expect advice(tab).starts_with("The mint cake has all been served.")
  serve(tab, "Lemon", 0.5, "Ada")
  expect advice(tab) == "That won’t fit. Ada’s plate holds one whole cake at most."
  tab.press("escape")
  expect sizes(tab) == "1"
}

test "steps can be undone and redone, even starting over or with a wedge in hand" {
  tab = open_tab("/")
  expect tab.is_disabled("Undo") and tab.is_disabled("Start over")
  serve(tab, "Mint", 0.5, "Ada")
  serve(tab, "Lemon", 0.333, "Ben")
  tab.click("Start over")
  expect sizes(tab) == ""
  tab.click("Undo")
  click_on(tab, cake("Cherry"))
  tab.press("ctrl+z")
  expect sizes(tab) == "1/2"
  tab.click("Redo")
  expect sizes(tab) == "1/2 1/3"
}

test "rough cuts are adjusted to the best sizes, for the same people" {
  set_time_limit(120s)
  tab = open_tab("/")
  serve_marks(tab, best_by_hand.map(((icing, _, winner)) => (icing, 3, winner)))
  tab.click("Adjust the cuts")
  expect score(tab) == "5/21: Fair shares. First prize!"
  expect tab.name_of(plate("Ben")) == "Ben’s plate, 2/7 cherry and 3/7 mint, has 5/7 ✓"
  expect tab.name_of(plate("Elsie")) == "Elsie’s plate, 1/3 mint and 8/21 orange, has 5/7 ✓"
  expect tab.texts(css(".stand .caption")) == List.filled(5, "all served")
  expect tab.count(css(".pinch")) == 0
  tab.click("Undo")
  expect score(tab) == "1/14: No score until shares are equal"
}

test "adjusting a fair division makes its smallest piece grow, and says what stops it" {
  set_time_limit(120s)
  tab = open_tab("/")
  serve_marks(tab, [
    ("Cherry", 30, "Ada"), ("Cherry", 2, "Ben"), ("Cherry", 10, "Cleo"),
    ("Lemon", 28, "Ben"), ("Lemon", 14, "Dev"),
    ("Mint", 20, "Cleo"), ("Mint", 22, "Elsie"),
    ("Blueberry", 16, "Dev"), ("Blueberry", 26, "Finn"),
    ("Orange", 8, "Elsie"), ("Orange", 4, "Finn"), ("Orange", 30, "Gita"),
  ])
  expect score(tab) == "1/21: Fair shares. Third prize!"
  tab.press("a")

  // Ben's 2/42 of cherry and Finn's 4/42 of orange always add up to 1/7, so they become equal.
  expect advice(tab).starts_with("The smallest piece grew from 1/21 to 1/14. Ben, Dev and Finn eat")
  expect tab.count(css(".pinch")) == 2
}

test "adjusting what can't be improved changes nothing, and adds no step to undo" {
  set_time_limit(120s)
  tab = open_tab("/")
  serve_marks(tab, in_a_row)
  before = sizes(tab)
  tab.click("Adjust the cuts")
  expect advice(tab).starts_with("These cuts are already the best for this sharing.")
  expect sizes(tab) == before
  tab.click("Undo")
  expect tab.name_of(plate("Gita")) == "Gita’s plate, empty, needs 5/7"
}

test "adjusting too early says what's missing" {
  set_time_limit(120s)
  tab = open_tab("/")
  serve_marks(tab, in_a_row[..10])
  before = sizes(tab)
  tab.click("Adjust the cuts")
  expect advice(tab) == "No sizes can make this fair. There’s nothing yet for Gita."
  expect sizes(tab) == before
}

test "a piece is split to bring in another winner, unless it's as thin as the knife can cut" {
  tab = open_tab("/")
  serve(tab, "Mint", 0.667, "Ada")
  click_on(tab, plate("Ada"))
  tab.click("Split it")
  click_on(tab, plate("Ben"))
  expect tab.name_of(plate("Ada")) == "Ada’s plate, 1/3 mint, needs 8/21"
  expect tab.name_of(plate("Ben")) == "Ben’s plate, 1/3 mint, needs 8/21"
  click_on(tab, plate("Ada"))
  tab.type("Size", "0")
  expect sizes(tab) == "1/3 1/42" and tab.is_disabled("Split it")
}
