import test_tabs { css, open_tab }
import ./page_helpers { advice, cake, click_on, plate, serve, sizes }

with test_tabs

test "the knife's controls size a wedge before it's served" {
  tab = open_tab("/")
  click_on(tab, cake("Mint"), turn: 0.5)
  tab.click("Smaller")
  expect advice(tab) == "Now choose a plate for 10/21 of the mint cake."
  tab.type("Size", "11")
  tab.click("Larger")
  expect tab.texts(css(".knife .amount")) == ["13/42"]
  click_on(tab, plate("Ada"))
  click_on(tab, cake("Mint"), turn: 0.5)
  tab.click("All that’s left")
  expect sizes(tab) == "13/42 29/42"
  tab.click("Put it back")
  expect sizes(tab) == "13/42"
}

test "a piece on a plate is trimmed to fit the share, and its cake gets the rest" {
  tab = open_tab("/")
  serve(tab, "Mint", 0.5, "Ada")
  serve(tab, "Lemon", 0.5, "Ada")
  click_on(tab, plate("Ada"), turn: 0.7)
  tab.click("Fit the share")
  expect tab.name_of(plate("Ada")) == "Ada’s plate, 1/2 mint and 3/14 lemon, has 5/7 ✓"
  expect tab.name_of(cake("Lemon")) == "Lemon cake, 11/14 left"
  expect tab.is_disabled("Fit the share")
  tab.press("backspace")
  expect sizes(tab) == "1/2"
}

test "each mistake gets a sentence, and changes nothing" {
  tab = open_tab("/")
  click_on(tab, plate("Ada"))
  expect advice(tab) == "That plate is empty. Cut a wedge from a cake first."
  serve(tab, "Mint", 0.996, "Ada")
  click_on(tab, cake("Mint"))
  expect advice(tab).starts_with("The mint cake has all been served.")
  serve(tab, "Lemon", 0.5, "Ada")
  expect advice(tab) == "That won’t fit. Ada’s plate holds one whole cake at most."
  tab.press("escape")
  expect sizes(tab) == "1"
}

test "steps can be undone and redone, even starting over or with a wedge in hand" {
  tab = open_tab("/")
  expect tab.is_disabled("Undo") and tab.is_disabled("Start over")
  serve(tab, "Mint", 0.5, "Ada")
  serve(tab, "Lemon", 0.333, "Ben")
  tab.click("Start over")
  expect sizes(tab) == ""
  tab.click("Undo")
  click_on(tab, cake("Cherry"))
  tab.press("ctrl+z")
  expect sizes(tab) == "1/2"
  tab.click("Redo")
  expect sizes(tab) == "1/2 1/3"
}
