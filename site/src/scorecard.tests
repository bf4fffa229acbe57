import test_tabs { css, open_tab }
import ./helpers { village_row }
import ./page_helpers { advice, best_by_hand, plate, score, serve_marks, serve_pieces }

with test_tabs

test "filling the plates in a row scores a seventh, once the last is full" {
  set_time_limit(120s)
  tab = open_tab("/")
  expect score(tab) == "–: No score until shares are equal"
  serve_pieces(tab, village_row.pieces[..10])
  expect score(tab) == "1/7: No score until shares are equal"
  expect tab.count(css(".reached, .sprinkles")) == 0
  serve_pieces(tab, village_row.pieces[10..])
  expect score(tab) == "1/7: Fair shares. Third prize!"
  expect tab.texts(css(".reached span:last-child")) == ["Equal shares"]
  expect advice(tab) == "That’s fair, but someone has a sliver of 1/7. Can you spare them?"
}

test "the best division wins first prize, and loses it when a piece is moved" {
  set_time_limit(120s)
  tab = open_tab("/")
  serve_marks(tab, best_by_hand)
  expect score(tab) == "5/21: Fair shares. First prize!"
  expect tab.texts(css(".reached span:last-child")) == ["Equal shares", "Above 1/7", "Reach 5/21"]
  expect tab.count(css(".sprinkles")) == 1
  tab.press_in(plate("Gita"), "enter")
  tab.press_in(plate("Ada"), "enter")
  expect score(tab) == "5/21: No score until shares are equal"
  expect advice(tab).starts_with("All the cake is served, but the plates aren’t equal.")
}

test "a fair division with no sliver, which isn't the best, wins second prize" {
  set_time_limit(120s)
  tab = open_tab("/")
  serve_marks(tab, [
    ("Cherry", 21, "Ada"), ("Cherry", 21, "Ben"),
    ("Lemon", 9, "Ada"), ("Lemon", 16, "Cleo"), ("Lemon", 17, "Dev"),
    ("Mint", 9, "Ben"), ("Mint", 16, "Elsie"), ("Mint", 17, "Finn"),
    ("Blueberry", 14, "Cleo"), ("Blueberry", 13, "Dev"), ("Blueberry", 15, "Gita"),
    ("Orange", 14, "Elsie"), ("Orange", 13, "Finn"), ("Orange", 15, "Gita"),
  ])
  expect score(tab) == "3/14: Fair shares. Second prize!"
  expect tab.texts(css(".reached span:last-child")) == ["Equal shares", "Above 1/7"]
}
