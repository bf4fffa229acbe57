import test_tabs { css, open_tab }
import ./levels { Level }
import ./page_helpers { score, serve, sizes }

test "the hints describe the best division" {
  expect hints(Level.elevenses.answer()) == [
    "One best way cuts 2 cakes into 3 pieces and 1 cake into 4 pieces.",
    "In it, 5 winners get 2 pieces.",
    "Its pieces are 4 × 1/4, 2 × 3/10 and 4 × 7/20.",
  ]
}

test "hints come one at a time, and the answer scores nothing" with test_tabs {
  tab = open_tab("/")
  serve(tab, "Mint", 0.5, "Ada")
  tab.click("Hint")
  expect tab.texts(css("dialog li"))
    == ["One best way cuts 2 cakes into 2 pieces and 3 cakes into 3 pieces."]
  tab.click("Another hint")
  expect tab.texts(css("dialog li"))[1]
    == "In it, 2 winners get 1 piece, 4 winners get 2 pieces and 1 winner gets 3 pieces."
  tab.click("Another hint")
  expect tab.count(css(".answer")) == 0
  tab.click("Show the answer")
  expect tab.texts(css(".answer .size")).join(" ")
    == "5/7 2/7 3/7 5/7 2/7 3/7 1/3 8/21 5/21 5/21 5/21 8/21 1/3"
  tab.click("Back to the table")
  expect sizes(tab) == "1/2" and score(tab) == "1/2: No score until shares are equal"
}

test "the shortcuts leave the table alone while the help is open" with test_tabs {
  tab = open_tab("/")
  serve(tab, "Mint", 0.5, "Ada")
  tab.click("How to play")
  expect tab.has_text(css("dialog"), "Put the piece back")
  tab.press("ctrl+z")
  tab.press("escape")
  expect tab.count(css("dialog[open]")) == 0 and sizes(tab) == "1/2"
}
