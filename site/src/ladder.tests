import test_tabs { css, open_tab }
import ./helpers { in_a_row, village_row }
import ./page_helpers { best, open_raffle, open_window, score, serve_pieces }

with test_tabs

test "a fair division brings the offer of harder numbers" {
  set_time_limit(120s)
  tab = open_tab("/")
  serve_pieces(tab, village_row.pieces[..10])
  expect not tab.is_visible("Harder numbers: 5 cakes for 8")
  serve_pieces(tab, village_row.pieces[10..])
  tab.click("Harder numbers: 5 cakes for 8")
  expect tab.texts(css(".plate .caption")) == List.filled(8, "needs 5/8")
  expect tab.texts(css(".prizes span:last-child")) == ["Equal shares", "Above 1/8", "Reach 1/4"]
  expect best(tab) == ["Your best: none yet"] and tab.is_disabled("Undo")
  expect tab.texts(css("[role=tab] .sr-only")) == [", Third prize"]
}

test "harder numbers are offered up to the last raffle, and not after it" {
  set_time_limit(120s)
  tab = open_tab("/")
  open_raffle(tab, "9 for 11")
  serve_pieces(tab, in_a_row(:harvest_supper).pieces)
  expect score(tab) == "1/11: Fair shares. Third prize!"
  tab.click("Harder numbers: 8 cakes for 13")
  serve_pieces(tab, in_a_row(:bakers_dozen).pieces)
  expect score(tab) == "1/13: Fair shares. Third prize!"
  expect not tab.has_text(css(".dock"), "Harder numbers")
}

test "a raffle can be opened by a key or a tap, as well as by a click" {
  tab = open_window(390, 800, true)
  tab.press_in(css("[role=tab]:nth-child(1)"), "enter")
  expect tab.texts(css("h2")) == ["Elevenses"]
  tab.tap(css("[role=tab]:nth-child(4)"))
  expect tab.texts(css("h2")) == ["The bell ringers’ tea"]
}

test "every raffle has its own numbers, and an answer that shows the target" {
  set_time_limit(120s)
  tab = open_tab("/")
  for (cakes, winners, target) in [
    (3, 5, "1/4"), (4, 5, "3/10"), (5, 7, "5/21"), (5, 8, "1/4"), (5, 9, "2/9"),
    (7, 9, "5/18"), (7, 10, "7/30"), (5, 11, "13/66"), (9, 11, "13/44"), (8, 13, "1/4"),
  ] {
    open_raffle(tab, "{cakes} for {winners}")
    expect tab.has_text(css("[role=tab][aria-selected=true]"), "{cakes} for {winners}")
    expect tab.count(css(".stand")) == cakes
    expect tab.texts(css(".plate .caption")) == List.filled(winners, "needs {cakes}/{winners}")
    expect tab.is_visible("Reach {target}")
    for button in ["Hint", "Another hint", "Another hint", "Show the answer"] { tab.click(button) }
    expect tab.count(css(".answer .even")) == winners
      and tab.texts(css(".answer .size")).has(target)
    tab.press("escape")
  }
}
