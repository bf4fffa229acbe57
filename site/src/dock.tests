import test_tabs { BrowserTab, css, open_tab }
import ./helpers { nearly_best, sharing_of, village_row }
import ./page_helpers {
  advice, best_by_hand, cake, click_on, open_raffle, pick_up, plate, score, serve, serve_marks,
  serve_pieces, share_and_adjust, sizes,
}

with test_tabs

test "the knife's controls size a wedge before it's served" {
  tab = open_tab("/")
  click_on(tab, cake("Mint"), turn: 0.5)
  tab.click("Smaller")
  expect advice(tab) == "Now choose a plate for 10/21 of the mint cake."
  tab.type("Size", "11")
  tab.click("Larger")
  expect tab.texts(css(".knife .amount")) == ["13/42"]
  click_on(tab, plate("Ada"))
  click_on(tab, cake("Mint"), turn: 0.5)
  tab.click("All that’s left")
  expect sizes(tab) == "13/42 29/42"
  tab.click("Put it back")
  expect sizes(tab) == "13/42"
}

test "a piece on a plate is trimmed to fit the share, and its cake gets the rest" {
  tab = open_tab("/")
  serve(tab, "Mint", 0.5, "Ada")
  serve(tab, "Lemon", 0.5, "Ada")
  click_on(tab, plate("Ada"), turn: 0.7)
  tab.click("Fit the share")
  expect tab.name_of(plate("Ada")) == "Ada’s plate, 1/2 mint and 3/14 lemon, has 5/7 ✓"
  expect tab.name_of(cake("Lemon")) == "Lemon cake, 11/14 left"
  expect tab.is_disabled("Fit the share")
  tab.press("backspace")
  expect sizes(tab) == "1/2"
}

test "the advice says how to begin, how good a fair table is, and what to do with a held piece" {
  set_time_limit(120s)
  tab = open_tab("/")
  expect advice(tab)
    == "Choose a spot on a cake to cut a wedge, and then choose a plate to put it on."
  share_and_adjust(tab, 7, nearly_best)
  tab.press("escape")
  expect advice(tab) == "That’s fair, and every piece is at least 8/35. There’s a better way yet."
  pick_up(tab, "Ada", 1)
  expect advice(tab) == "Choose another plate for this piece, or change it here."
}

test "each mistake gets a sentence, and changes nothing" {
  tab = open_tab("/")
  click_on(tab, plate("Ada"))
  expect advice(tab) == "That plate is empty. Cut a wedge from a cake first."
  serve(tab, "Mint", 0.996, "Ada")
  click_on(tab, cake("Mint"))
  expect advice(tab).starts_with("The mint cake has all been served.")
  serve(tab, "Lemon", 0.5, "Ada")
  expect advice(tab) == "That won’t fit. Ada’s plate holds one whole cake at most."
  tab.press("escape")
  expect sizes(tab) == "1"
}

test "steps can be undone and redone, even starting over or with a wedge in hand" {
  tab = open_tab("/")
  expect tab.is_disabled("Undo") and tab.is_disabled("Start over")
  serve(tab, "Mint", 0.5, "Ada")
  serve(tab, "Lemon", 0.333, "Ben")
  tab.click("Start over")
  expect sizes(tab) == ""
  tab.click("Undo")
  click_on(tab, cake("Cherry"))
  tab.press("ctrl+z")
  expect sizes(tab) == "1/2"
  tab.click("Redo")
  expect sizes(tab) == "1/2 1/3"
  tab.click("Undo")
  tab.press("ctrl+shift+z")
  expect sizes(tab) == "1/2 1/3"
}

test "rough cuts are adjusted to the best sizes, for the same people" {
  set_time_limit(120s)
  tab = open_tab("/")
  serve_marks(tab, best_by_hand.map(((icing, _, winner)) => (icing, 3, winner)))
  tab.click("Adjust the cuts")
  expect score(tab) == "5/21: Fair shares. First prize!"
  expect tab.name_of(plate("Ben")) == "Ben’s plate, 2/7 cherry and 3/7 mint, has 5/7 ✓"
  expect tab.name_of(plate("Elsie")) == "Elsie’s plate, 1/3 mint and 8/21 orange, has 5/7 ✓"
  expect tab.texts(css(".stand .caption")) == List.filled(5, "all served")
  expect tab.count(css(".pinch")) == 0
  tab.click("Undo")
  expect score(tab) == "1/14: No score until shares are equal"
}

test "adjusting a fair division makes its smallest piece grow, and says what stops it" {
  set_time_limit(120s)
  tab = open_tab("/")
  serve_marks(tab, [
    ("Cherry", 30, "Ada"), ("Cherry", 2, "Ben"), ("Cherry", 10, "Cleo"),
    ("Lemon", 28, "Ben"), ("Lemon", 14, "Dev"),
    ("Mint", 20, "Cleo"), ("Mint", 22, "Elsie"),
    ("Blueberry", 16, "Dev"), ("Blueberry", 26, "Finn"),
    ("Orange", 8, "Elsie"), ("Orange", 4, "Finn"), ("Orange", 30, "Gita"),
  ])
  expect score(tab) == "1/21: Fair shares. Third prize!"
  tab.press("a")

  // Ben's 2/42 of cherry and Finn's 4/42 of orange always add up to 1/7, so they become equal.
  expect advice(tab).starts_with("The smallest piece grew from 1/21 to 1/14. Ben, Dev and Finn eat")
  expect tab.count(css(".pinch")) == 2
}

test "adjusting what can't be improved changes nothing, and adds no step to undo" {
  set_time_limit(120s)
  tab = open_tab("/")
  serve_pieces(tab, village_row.pieces)
  before = sizes(tab)
  tab.click("Adjust the cuts")
  expect advice(tab).starts_with("These cuts are already the best for this sharing.")
  expect sizes(tab) == before
  tab.click("Undo")
  expect tab.name_of(plate("Gita")) == "Gita’s plate, empty, needs 5/7"
}

test "adjusting too early says what's missing" {
  set_time_limit(120s)
  tab = open_tab("/")
  serve_pieces(tab, village_row.pieces[..10])
  before = sizes(tab)
  tab.click("Adjust the cuts")
  expect advice(tab) == "No sizes can make this fair. There’s nothing yet for Gita."
  expect sizes(tab) == before
}

test "a piece is split to bring in another winner, unless it's as thin as the knife can cut" {
  tab = open_tab("/")
  serve(tab, "Mint", 0.667, "Ada")
  click_on(tab, plate("Ada"))
  tab.click("Split it")
  click_on(tab, plate("Ben"))
  expect tab.name_of(plate("Ada")) == "Ada’s plate, 1/3 mint, needs 8/21"
  expect tab.name_of(plate("Ben")) == "Ben’s plate, 1/3 mint, needs 8/21"
  click_on(tab, plate("Ada"))
  tab.type("Size", "0")
  expect sizes(tab) == "1/3 1/42" and tab.is_disabled("Split it")
}

fn adjust_sharing(numbers: Str, marks: Int, sharing: [(Text, Text)]) -> BrowserTab {
  tab = open_tab("/")
  open_raffle(tab, numbers)
  share_and_adjust(tab, marks, sharing)
  tab
}

test "a group that needs more than a cake is explained, and again if nothing can be improved" {
  set_time_limit(120s)
  tab = adjust_sharing("5 for 7", 7, nearly_best)
  expect score(tab) == "8/35: Fair shares. Second prize!"
  expect tab.is_visible("Harder numbers: 5 cakes for 8") and tab.count(css(".pinch")) == 5
  expect advice(tab)
    == "Now it’s fair, with a smallest piece of 8/35. Ben, Elsie and Finn eat all of the lemon cake, and then need just 8/7 more, in 5 pieces. To do better, change who shares."

  before = sizes(tab)
  tab.click("Adjust the cuts")
  expect sizes(tab) == before
  expect advice(tab)
    == "These cuts are already the best for this sharing. Ben, Elsie and Finn eat all of the lemon cake, and then need just 8/7 more, in 5 pieces. To do better, change who shares."
}

test "in 4 for 5, what a winner leaves of two cakes can be more than one" {
  set_time_limit(120s)
  tab = adjust_sharing("4 for 5", 7, [
    ("Cherry", "Ada Cleo Dev Elsie"), ("Lemon", "Ben Cleo"), ("Mint", "Ada Ben Elsie"),
    ("Blueberry", "Ada Dev Elsie"),
  ])
  expect score(tab) == "6/25: Fair shares. Second prize!"
  expect advice(tab)
    == "Now it’s fair, with a smallest piece of 6/25. Dev eats only from the cherry and blueberry cakes, which leaves just 6/5, in 5 pieces. To do better, change who shares."
}

test "in 5 for 11, what a winner leaves of two cakes can be more than one" {
  set_time_limit(120s)
  tab = adjust_sharing("5 for 11", 11, [
    ("Cherry", "Cleo Dev Finn Kit"), ("Lemon", "Ben Elsie Gita Ivy Joss"),
    ("Mint", "Ada Cleo Gita Hugo Kit"), ("Blueberry", "Ada Elsie Finn Joss"),
    ("Orange", "Ben Dev Hugo Ivy"),
  ])
  expect score(tab) == "17/88: Fair shares. Second prize!"
  expect advice(tab)
    == "Now it’s fair, with a smallest piece of 17/88. Gita eats only from the lemon and mint cakes, which leaves just 17/11, in 8 pieces. To do better, change who shares."
}

test "in 3 for 5, what a winner leaves of two cakes can be more than one" {
  set_time_limit(120s)
  tab = adjust_sharing("3 for 5", 7, [
    ("Cherry", "Ben Cleo Dev Elsie"),
    ("Lemon", "Ada Ben Cleo Dev Elsie"),
    ("Mint", "Ada Ben Cleo Dev Elsie"),
  ])
  expect score(tab) == "7/40: Fair shares. Third prize!"
  expect advice(tab)
    == "Now it’s fair, with a smallest piece of 7/40. Ada eats only from the lemon and mint cakes, which leaves just 7/5, in 8 pieces. To do better, change who shares."
}

test "what a winner leaves of one cake is explained" {
  set_time_limit(120s)
  tab = adjust_sharing("5 for 7", 7, sharing_of(village_row))
  expect score(tab) == "1/7: Fair shares. Third prize!"
  expect advice(tab)
    == "Now it’s fair, with a smallest piece of 1/7. Dev eats only from the mint cake, which leaves just 2/7, in 2 pieces. To do better, change who shares."
}
