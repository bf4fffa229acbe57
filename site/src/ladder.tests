import test_tabs { BrowserTab, css, open_blank_tab, open_tab }
import ./helpers { in_a_row, village_row }
import ./page_helpers {
  best, best_by_hand, cake, click_on, open_raffle, open_window, plate, put_save, score, serve,
  serve_marks, serve_pieces, sizes,
}

with test_tabs

test "a fair division brings the offer of harder numbers" {
  set_time_limit(120s)
  tab = open_tab("/")
  serve_pieces(tab, village_row.pieces[..10])
  expect not tab.is_visible("Harder numbers: 5 cakes for 8")
  serve_pieces(tab, village_row.pieces[10..])
  tab.click("Harder numbers: 5 cakes for 8")
  expect tab.texts(css(".plate .caption")) == List.filled(8, "needs 5/8")
  expect tab.texts(css(".prizes span:last-child")) == ["Equal shares", "Above 1/8", "Reach 1/4"]
  expect best(tab) == ["Your best: none yet"] and tab.is_disabled("Undo")
  expect tab.texts(css("[role=tab] .sr-only")) == [", Third prize"]
}

test "harder numbers are offered up to the last raffle, and not after it" {
  set_time_limit(120s)
  tab = open_tab("/")
  open_raffle(tab, "9 for 11")
  serve_pieces(tab, in_a_row(:harvest_supper).pieces)
  expect score(tab) == "1/11: Fair shares. Third prize!"
  tab.click("Harder numbers: 8 cakes for 13")
  serve_pieces(tab, in_a_row(:bakers_dozen).pieces)
  expect score(tab) == "1/13: Fair shares. Third prize!"
  expect not tab.has_text(css(".dock"), "Harder numbers")
}

test "a raffle can be opened by a key or a tap, as well as by a click" {
  tab = open_window(390, 800, true)
  tab.press_in(css("[role=tab]:nth-child(1)"), "enter")
  expect tab.texts(css("h2")) == ["Elevenses"]
  tab.tap(css("[role=tab]:nth-child(4)"))
  expect tab.texts(css("h2")) == ["The bell ringers’ tea"]
}

test "each raffle keeps its own table, even after a reload, but not what was held" {
  tab = open_tab("/")
  serve(tab, "Mint", 0.333, "Gita")
  click_on(tab, cake("Orange"))
  open_raffle(tab, "3 for 5")
  expect sizes(tab) == ""
  serve(tab, "Cherry", 0.25, "Ada")
  tab.reload()
  expect tab.texts(css("h2")) == ["Elevenses"] and sizes(tab) == "1/4"
  open_raffle(tab, "5 for 7")
  expect sizes(tab) == "1/3"
}

test "a worse division doesn't replace the best, which can be brought back" {
  set_time_limit(120s)
  tab = open_tab("/")
  serve_marks(tab, best_by_hand)
  tab.click("Start over")
  serve_pieces(tab, village_row.pieces)
  tab.reload()
  expect best(tab) == ["Your best: 5/21"] and score(tab) == "1/7: Fair shares. Third prize!"
  tab.click("Bring it back")
  expect score(tab) == "5/21: Fair shares. First prize!" and not tab.is_visible("Bring it back")
}

test "adjusted cuts are saved with their prize, and can be trimmed after a reload" {
  set_time_limit(120s)
  tab = open_tab("/")
  serve_marks(tab, best_by_hand.map(((icing, _, winner)) => (icing, 3, winner)))
  tab.click("Adjust the cuts")
  adjusted = sizes(tab)
  tab.reload()
  expect sizes(tab) == adjusted and score(tab) == "5/21: Fair shares. First prize!"
  tab.press_in(plate("Gita"), "enter")
  tab.click("Smaller")
  tab.reload()
  expect score(tab) == "3/14: No score until shares are equal"
  expect best(tab) == ["Your best: 5/21"]
  expect tab.texts(css("[role=tab] .sr-only")) == [", First prize"]

  // Bringing the best back is a step like any other.
  tab.click("Bring it back")
  expect sizes(tab) == adjusted
  tab.click("Undo")
  expect score(tab) == "3/14: No score until shares are equal"
}

test "one tab's moves don't erase the prize that another has won" {
  set_time_limit(120s)
  (first, second) = (open_tab("/"), open_tab("/"))
  serve_marks(first, best_by_hand)
  second.click("Start over")
  serve_pieces(second, village_row.pieces)
  first.reload()
  expect best(first) == ["Your best: 5/21"] and best(second) == ["Your best: 5/21"]
}

test "a move in a tab that was left open doesn't erase the table that another has made" {
  (forgotten, other) = (open_tab("/"), open_tab("/"))
  serve_pieces(other, village_row.pieces[..3])
  other.close()
  serve_marks(forgotten, [("Orange", 21, "Gita")])
  forgotten.reload()
  expect sizes(forgotten) == "5/7 2/7 3/7 1/2"
}

test "a table that isn't in the browser's storage stays, whatever another tab leaves there" {
  tab = open_tab("/")
  (is_full, left_there) =
    each<(Bool, Text?)>((true, some("\{\}")), (false, some("damaged")), (false, none))
  tab.set_storage_full(is_full)
  serve_pieces(tab, village_row.pieces[..2])
  put_save(tab, left_there)
  tab.set_storage_full(false)
  serve_pieces(tab, village_row.pieces[2..3])
  expect sizes(tab) == "5/7 2/7 3/7"
  expect not tab.has_text(css("body"), "Your changes couldn't be saved")
  tab.reload()
  expect sizes(tab) == "5/7 2/7 3/7"
}

test "the page can still be played if its storage is damaged or full" {
  set_time_limit(120s)
  tab = open_blank_tab()
  put_save(tab, `{"level":"village_raffle","attempts":{"village_raffle":7}}`)
  tab.visit("/")
  tab.set_storage_full(true)
  serve_pieces(tab, village_row.pieces)
  expect score(tab) == "1/7: Fair shares. Third prize!"
}

test "every raffle has its own numbers, and an answer that shows the target" {
  set_time_limit(120s)
  tab = open_tab("/")
  for (cakes, winners, target) in [
    (3, 5, "1/4"), (4, 5, "3/10"), (5, 7, "5/21"), (5, 8, "1/4"), (5, 9, "2/9"),
    (7, 9, "5/18"), (7, 10, "7/30"), (5, 11, "13/66"), (9, 11, "13/44"), (8, 13, "1/4"),
  ] {
    open_raffle(tab, "{cakes} for {winners}")
    expect tab.has_text(css("[role=tab][aria-selected=true]"), "{cakes} for {winners}")
    expect tab.count(css(".stand")) == cakes
    expect tab.texts(css(".plate .caption")) == List.filled(winners, "needs {cakes}/{winners}")
    expect tab.is_visible("Reach {target}")
    for button in ["Hint", "Another hint", "Another hint", "Show the answer"] { tab.click(button) }
    expect tab.count(css(".answer .even")) == winners
      and tab.texts(css(".answer .size")).has(target)
    tab.press("escape")
  }
}
