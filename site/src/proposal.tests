// Following a suggestion by hand, on the page.
import test_tabs { BrowserTab, css, open_tab, wait }
import ./helpers {
  first_prize_sharing, five_for_seven, nearly_best, shared_by_name, sharing_of, village_row,
  wants_a_pass, wants_a_trade,
}
import ./page_helpers {
  best, is_helped, marked, open_raffle, pick_up, plate, score, serve_marks, share, share_and_adjust,
  show, sizes, suggestion,
}

with test_tabs

const row_list = "No single change helps. Together, these 2 give a score of 5/21: "
  + "Dev joins the lemon cake. Cleo joins the blueberry cake."

fn ask_about_the_row() -> BrowserTab {
  tab = open_tab("/")
  share(tab, 7, sharing_of(village_row))
  tab.click("Suggest a change")
  tab
}

// The row's list with each of its changes done, as a screen reader gets it.
const dev_is_done = row_list.replace("Dev joins", "Done: Dev joins")
const cleo_is_done = row_list.replace("Cleo joins", "Done: Cleo joins")

fn note(tab: BrowserTab) -> Text { tab.texts(css(".withheld[role=status]")).join("") }

test "a change is ticked just while it's done, and only the others are marked on the table" {
  set_time_limit(120s)
  tab = ask_about_the_row()
  share(tab, 7, [("Blueberry", "Cleo")])
  expect suggestion(tab) == cleo_is_done and marked(tab, ".ring") == "Lemon Dev"
  expect marked(tab, ".sign") == "Dev" and tab.count(css(".proposal li:first-child svg")) == 0
  expect tab.is_visible(css(".proposal[role=status] li:last-child svg"))
  tab.click("Undo")
  expect suggestion(tab) == row_list and tab.count(css(".proposal svg")) == 0
  expect marked(tab, ".ring") == "Lemon Blueberry Cleo Dev"
  tab.click("Redo")
  expect suggestion(tab) == cleo_is_done
  share(tab, 7, [("Lemon", "Dev")])
  expect suggestion(tab) == "" and tab.count(css(".suggested")) == 0
  tab.click("Adjust the cuts")
  expect best(tab) == ["Your best: 5/21"] and not is_helped(tab)
}

test "a list that's begun by hand stays through adjusting, and the rest is made in one step" {
  set_time_limit(120s)
  tab = ask_about_the_row()
  share_and_adjust(tab, 7, [("Blueberry", "Cleo")])
  expect score(tab) == "1/14: Fair shares. Third prize!" and suggestion(tab) == cleo_is_done
  adjusted = sizes(tab)
  tab.click("Make the change")
  expect best(tab) == ["Your best: 5/21 with help"] and is_helped(tab) and suggestion(tab) == ""
  tab.click("Undo")
  expect sizes(tab) == adjusted and not is_helped(tab) and suggestion(tab) == ""
}

test "a piece can be trimmed to make room, and passed as suggested, without help" {
  set_time_limit(120s)
  tab = open_tab("/")
  open_raffle(tab, "4 for 5")
  share_and_adjust(tab, 7, wants_a_pass)
  tab.press("s")
  pick_up(tab, "Cleo", 1)
  tab.type("Size", "7")
  expect tab.texts(css(".amount")) == ["1/5"]
  expect suggestion(tab) == "Cleo passes her lemon to Elsie, for a score of 3/10."
  tab.press_in(plate("Elsie"), "enter")
  expect suggestion(tab) == ""
  tab.click("Adjust the cuts")
  expect best(tab) == ["Your best: 3/10"]
}

test "half a trade isn't done, and making the change finishes it" {
  set_time_limit(120s)
  tab = open_tab("/")
  open_raffle(tab, "4 for 5")
  share(tab, 7, wants_a_trade)
  tab.press("s")
  pick_up(tab, "Elsie", 1)
  tab.press_in(plate("Ada"), "enter")
  expect suggestion(tab) == "Elsie trades her cherry for Ada’s lemon, for a score of 3/10."
  wait(1s)
  expect marked(tab, ".taken") == "Ada" and marked(tab, ".ring") == "Cherry Lemon Ada Elsie"
  tab.click("Make the change")
  expect score(tab) == "3/10: Fair shares. First prize!"
  expect sharers(tab, "cherry") == "Ada Ben" and sharers(tab, "lemon") == "Cleo Dev Elsie"
}

fn sharers(tab: BrowserTab, icing: Str) -> Text {
  ["Ada", "Ben", "Cleo", "Dev", "Elsie"]
    .filter(it => tab.name_of(plate(it)).contains(icing))
    .join(" ")
}

test "asking again replaces a list with the suggestion for the table as it now is" {
  set_time_limit(120s)
  tab = open_tab("/")
  open_raffle(tab, "3 for 5")
  share(tab, 7, [("Cherry", "Ada Ben"), ("Lemon", "Ben Cleo Dev"), ("Mint", "Dev Elsie")])
  tab.press("s")
  share(tab, 7, [("Mint", "Ada")])
  expect suggestion(tab)
    == "No single change helps. Together, these 3 give a score of 1/4: "
      + "Cleo joins the cherry cake. Elsie joins the lemon cake. Done: Ada joins the mint cake."
  tab.press("s")
  expect suggestion(tab) == "Ben leaves the lemon cake, for a score of 1/5."
}

test "a list goes on starting over, opening another raffle, a reload or another tab's trim" {
  set_time_limit(120s)
  tab = ask_about_the_row()
  share(tab, 7, [("Lemon", "Dev")])
  expect suggestion(tab) == dev_is_done
  match each(0..4) {
    0 => {
      tab.click("Start over")
      expect suggestion(tab) == ""
      tab.click("Undo")
    }
    1 => for numbers in ["3 for 5", "5 for 7"] { open_raffle(tab, numbers) }
    2 => tab.reload()
    else => {
      second = open_tab("/")
      pick_up(second, "Gita", 1)
      expect suggestion(tab) == dev_is_done
      second.click("Smaller")
    }
  }

  expect suggestion(tab) == "" and tab.name_of(plate("Dev")).contains("lemon")
}

test "bringing back the best ends a list, though none of it is done there" {
  tab = open_tab("/")
  show(tab, :village_raffle, village_row)
  pick_up(tab, "Ada", 1)
  tab.click("Smaller")
  tab.press("s")
  expect suggestion(tab) == row_list
  tab.click("Bring it back")
  expect suggestion(tab) == "" and score(tab) == "1/7: Fair shares. Third prize!"
  tab.click("Undo")
  expect suggestion(tab) == ""
}

test "an answer that says only to adjust goes at a trim" {
  set_time_limit(120s)
  tab = open_tab("/")
  share(tab, 7, first_prize_sharing)
  tab.press("s")
  pick_up(tab, "Ada", 1)
  expect suggestion(tab) == "No change is needed. Adjust the cuts to reach 5/21."
  tab.click("Smaller")
  expect suggestion(tab) == ""
}

test "while other moves spoil its score, a list stays but can't be made" {
  set_time_limit(120s)
  tab = ask_about_the_row()
  if each(true, false) {
    share(tab, 7, [("Cherry", "Cleo")])
  } else {
    pick_up(tab, "Gita", 1)
    tab.click("Put it back")
    tab.press("s")
  }

  expect suggestion(tab) == row_list and not tab.is_visible("Make the change")
  expect note(tab) == "After your other moves, this won’t give 5/21."
  tab.click("Undo")
  expect note(tab) == ""
  tab.click("Make the change")
  expect best(tab) == ["Your best: 5/21 with help"]
}

test "a suggestion can't be made once the player has found another way as good" {
  tab = open_tab("/")
  show(tab, :village_raffle, shared_by_name(five_for_seven, nearly_best))
  tab.press("s")
  serve_marks(tab, [("Lemon", 7, "Cleo")])
  expect suggestion(tab) == "Ben leaves the cherry cake, for a score of 5/21."
  expect note(tab) == "Adjusting alone now does at least as well."
  expect not tab.is_visible("Make the change")
  tab.click("Adjust the cuts")
  expect best(tab) == ["Your best: 5/21"]
}
