import test_tabs { BrowserTab, css, open_tab, wait }
import ./helpers {
  first_prize_sharing, five_for_seven, in_a_row, nearly_best, shared, shared_by_name, village_row,
  wants_a_pass, wants_a_trade,
}
import ./levels { Level }
import ./page_helpers {
  advice, any_save_in, best, cake, is_helped, marked, open_raffle, pick_up, plate, prizes, put_save,
  save_in, score, serve_marks, serve_pieces, share, share_and_adjust, show, sizes, suggestion,
}

with test_tabs

const ben_leaves = "Ben leaves the cherry cake, for a score of 5/21."
const first_prize = "5/21: Fair shares. First prize!"

fn ask_and_make(tab: BrowserTab) {
  tab.click("Suggest a change")
  tab.click("Make the change")
}

test "a change that's made wins with help, and the same change by hand wins without" {
  set_time_limit(120s)
  tab = open_tab("/")
  share_and_adjust(tab, 7, nearly_best)
  (adjusted, saved) = (sizes(tab), any_save_in(tab))
  tab.click("Suggest a change")
  expect suggestion(tab) == ben_leaves and tab.has_text(css(".proposal[role=status]"), ben_leaves)
  expect sizes(tab) == adjusted and any_save_in(tab) == saved
  expect best(tab) == ["Your best: 8/35"] and not is_helped(tab)
  tab.click("Make the change")
  expect score(tab) == first_prize and suggestion(tab) == "" and tab.is_focused("Suggest a change")
  expect best(tab) == ["Your best: 5/21 with help"] and prizes(tab) == [", First prize with help"]
  tab.press("s")
  expect suggestion(tab) == "First prize is won. No change can beat 5/21."
  expect not tab.is_visible("Make the change")
  tab.click("Undo")
  expect sizes(tab) == adjusted and best(tab) == ["Your best: 5/21 with help"]
  pick_up(tab, "Ben", 1)
  tab.click("Put it back")
  tab.click("Adjust the cuts")
  expect best(tab) == ["Your best: 5/21"] and prizes(tab) == [", First prize"]
  tab.click("Start over")
  share(tab, 7, nearly_best)
  ask_and_make(tab)
  expect is_helped(tab) and best(tab) == ["Your best: 5/21"] and prizes(tab) == [", First prize"]
}

test "help goes with its table through Undo, Redo, a reload and Bring it back" {
  set_time_limit(120s)
  tab = open_tab("/")
  share(tab, 7, nearly_best)
  ask_and_make(tab)
  tab.click("Undo")
  expect sizes(tab) == List.filled(16, "1/6").join(" ") and not is_helped(tab)
  tab.click("Redo")
  expect score(tab) == first_prize and is_helped(tab)
  tab.reload()
  expect best(tab) == ["Your best: 5/21 with help"]
  tab.click("Start over")
  tab.click("Bring it back")
  pick_up(tab, "Ada", 1)
  tab.click("Put it back")
  serve_marks(tab, [("Mint", 3, "Ada")])
  tab.click("Adjust the cuts")
  expect score(tab) == first_prize and best(tab) == ["Your best: 5/21 with help"]
  tab.click("Start over")
  share(tab, 7, first_prize_sharing)
  tab.click("Suggest a change")
  expect suggestion(tab) == "No change is needed. Adjust the cuts to reach 5/21."
  expect not tab.is_visible("Make the change")
  tab.click("Adjust the cuts")
  expect best(tab) == ["Your best: 5/21"]
}

test "a pass that would overflow a plate by hand can still be made" {
  set_time_limit(120s)
  tab = open_tab("/")
  open_raffle(tab, "4 for 5")
  share_and_adjust(tab, 7, wants_a_pass)
  expect score(tab) == "1/10: Fair shares. Third prize!"
  tab.press("s")
  pick_up(tab, "Cleo", 1)
  tab.press_in(plate("Elsie"), "enter")
  expect advice(tab) == "That won’t fit. Elsie’s plate holds one whole cake at most."
  expect suggestion(tab) == "Cleo passes her lemon to Elsie, for a score of 3/10."
  tab.click("Make the change")
  expect score(tab) == "3/10: Fair shares. First prize!" and tab.count(css(".held .icing")) == 0
}

test "a trade is suggested, whatever the order and sizes of the pieces" {
  set_time_limit(120s)
  tab = open_tab("/")
  open_raffle(tab, "4 for 5")
  if each(true, false) {
    share(tab, 7, wants_a_trade)
  } else {
    share(tab, 13, [("Blueberry", "Elsie Dev"), ("Mint", "Cleo Ada Ben")])
    share(tab, 2, [("Lemon", "Dev Cleo Ada"), ("Cherry", "Elsie Ben")])
  }

  tab.press("s")
  expect suggestion(tab) == "Elsie trades her cherry for Ada’s lemon, for a score of 3/10."
}

test "a suggestion calls Joss's piece theirs" {
  set_time_limit(120s)
  tab = open_tab("/")
  open_raffle(tab, "5 for 11")
  share(tab, 11, [
    ("Cherry", "Ada Ben Dev Joss Kit"),
    ("Lemon", "Ada Cleo Dev Kit"),
    ("Mint", "Finn Gita Hugo Ivy"),
    ("Blueberry", "Ben Cleo Elsie Finn"),
    ("Orange", "Elsie Gita Hugo Ivy Joss"),
  ])
  tab.press("s")
  expect suggestion(tab) == "Joss trades their cherry for Cleo’s lemon, for a score of 13/66."
}

test "nothing is suggested until every cake is begun, and then even a hopeless table is mended" {
  set_time_limit(120s)
  tab = open_tab("/")
  share(tab, 7, [
    ("Cherry", "Cleo Dev"), ("Lemon", "Elsie Finn Gita"), ("Mint", "Ben Dev Finn Gita"),
    ("Blueberry", "Ada Dev Elsie"),
  ])
  tab.press_in(cake("Orange"), "enter")
  tab.press("s")
  expect tab.is_disabled("Suggest a change") and suggestion(tab) == "" and tab.is_visible("Size")
  share_and_adjust(tab, 7, [("Orange", "Ada Cleo")])
  expect advice(tab).starts_with("No sizes can make this fair.")
  tab.press_in(cake("Orange"), "enter")
  tab.press("s")
  expect suggestion(tab) == "Ben joins the cherry cake, for a score of 4/21."
  expect not tab.is_visible("Size")
  tab.click("Make the change")
  expect advice(tab).starts_with("Now it’s fair, with a smallest piece of 4/21.")
  expect best(tab) == ["Your best: 4/21 with help"] and prizes(tab) == [", Second prize with help"]
}

test "if no single change helps, the page says so and lists some that do" {
  set_time_limit(120s)
  tab = open_tab("/")
  serve_pieces(tab, village_row.pieces)
  tab.press("s")
  expect tab.texts(css(".proposal :is(p, li)")) == [
    "No single change helps. Together, these 2 give a score of 5/21:",
    "Dev joins the lemon cake.",
    "Cleo joins the blueberry cake.",
  ]
  tab.click("Make the change")
  expect tab.name_of(plate("Cleo"))
    == "Cleo’s plate, 5/21 lemon, 5/21 mint and 5/21 blueberry, has 5/7 ✓"
  expect tab.name_of(plate("Dev")) == "Dev’s plate, 8/21 mint and 1/3 lemon, has 5/7 ✓"
}

test "in every raffle, making each suggestion gives its score, and ends in first prize" {
  set_time_limit(120s)
  tab = open_tab("/")
  level = each(Level.all)
  show(tab, level, in_a_row(level))
  while not score(tab).ends_with("First prize!") {
    before = tab.texts(css(".smallest"))[0]
    tab.press("s")
    promise = tab.texts(css(".proposal p"))[0]
    tab.click("Make the change")
    after = tab.texts(css(".smallest"))[0]
    expect after != before and promise[..promise.size - 1].ends_with(" a score of {after}")
    expect best(tab) == ["Your best: {after} with help"]
  }
}

fn with_suggestion() -> BrowserTab {
  tab = open_tab("/")
  show(tab, :village_raffle, shared_by_name(five_for_seven, nearly_best))
  tab.press("s")
  tab
}

test "a suggestion stays until it's dismissed, another raffle is opened or it's done" {
  tab = with_suggestion()
  wait(10m)
  tab.press_in(cake("Mint"), "enter")
  tab.press("escape")
  tab.press("ctrl+z")
  open_raffle(tab, "5 for 7")
  expect suggestion(tab) == ben_leaves
  match each(0..3) {
    0 => tab.click("Dismiss the suggestion")
    1 => for numbers in ["3 for 5", "5 for 7"] {
      open_raffle(tab, numbers)
      expect suggestion(tab) == ""
    }
    else => {
      serve_marks(tab, [("Mint", 1, "Ada")])
      expect suggestion(tab) == ben_leaves
      pick_up(tab, "Ben", 1)
      tab.click("Put it back")
      tab.click("Undo")
    }
  }

  expect suggestion(tab) == "" and not tab.is_visible("Make the change") and not is_helped(tab)
}

test "another tab's move ends a suggestion, and a change that's made shows there with its mark" {
  set_time_limit(120s)
  first = open_tab("/")
  share(first, 7, nearly_best)
  first.click("Suggest a change")
  second = open_tab("/")
  expect suggestion(first) == ben_leaves and suggestion(second) == ""
  pick_up(second, "Gita", 2)
  second.click("Put it back")
  expect suggestion(first) == "" and not first.is_visible("Make the change")
  serve_marks(second, [("Orange", 7, "Gita")])
  ask_and_make(first)
  expect score(second) == first_prize and best(second) == ["Your best: 5/21 with help"]
  second.close()

  // The best is saved after its table.
  save = save_in(first)
  (table, some(rest)) = save.cut_text(`"best":`) else panic("it has a best")
  mark = rest.replace(`"is_helped":true`, `"is_helped":"yes"`)
  put_save(first, "{table}\"best\":{mark}", is_heard: false)
  first.reload()
  expect first.has_text(css(".loss-notice"), "left out: your best for the village raffle.")
  expect score(first) == first_prize and is_helped(first)
  expect best(first) == ["Your best: 5/21 with help"]
}

test "the pieces that go are hatched, and their cakes and plates are ringed and signed" {
  tab = open_tab("/")
  tab.set_reduced_motion(true)
  hopeless: List<(Text, Text)> = [
    ("Cherry", "Cleo Dev"), ("Lemon", "Elsie Finn Gita"), ("Mint", "Ben Dev Finn Gita"),
    ("Blueberry", "Ada Dev Elsie"), ("Orange", "Ada Cleo"),
  ]

  for (level, sharing, pieces, rings, minus, plus) in [
    (Level.village_raffle, nearly_best, "Ben", "Cherry Ben", "Ben", ""),
    (Level.village_raffle, hopeless, "", "Cherry Ben", "", "Ben"),
    (Level.whist_drive, wants_a_pass, "Cleo", "Lemon Cleo Elsie", "Cleo", "Elsie"),
    (
      Level.whist_drive,
      wants_a_trade,
      "Ada Elsie",
      "Cherry Lemon Ada Elsie",
      "Ada Elsie",
      "Ada Elsie",
    ),
  ] {
    table = shared_by_name(level.raffle(), sharing)
    show(tab, level, table)
    tab.press("s")
    wait(1s)
    expect marked(tab, ".taken") == pieces and marked(tab, ".ring") == rings
    expect marked(tab, ".sign:not(.plus)") == minus and marked(tab, ".sign.plus") == plus
  }

  // Ada's lemon and Elsie's cherry are the ones that are hatched.
  for (nth, color) in [(1, "#fbdf68"), (2, "#f59ab2")] {
    outline = tab.attribute(css(".taken:nth-of-type({nth})"), "d") else panic("it has a shape")
    expect tab.attribute(css(".icing[d='{outline}']"), "fill") == color
  }

  tab.click("Dismiss the suggestion")
  expect tab.count(css(".suggested")) == 0
}

test "a tab that didn't hear of another's move can't make its old suggestion" {
  tab = with_suggestion()
  save = save_in(tab)
  theirs = save.replace(`"crumbs":1`, `"crumbs":7`)
  put_save(tab, theirs, is_heard: false)
  tab.click("Make the change")
  expect suggestion(tab) == "" and any_save_in(tab) == theirs
  expect score(tab) == "1/6: No score until shares are equal"
}

test "How to play explains suggestions, and lists their key" {
  tab = open_tab("/")
  tab.click("How to play")
  expect tab.has_text(css(".help"), "marks the table as helped until it’s next empty")
  expect tab.has_text(css(".help"), "with a tick beside each change that’s done")
  expect tab.has_text(css(".shortcuts"), "Suggest a change")
}

test "the longest list moves no dish, and leaves its button and the knife in a laptop's window" {
  tab = open_tab("/")
  everyone = List.filled_by(13, plate => plate)
  show(tab, :bakers_dozen, shared(Level.bakers_dozen.raffle(), List.filled(8, everyone)))
  board = tab.bounding_box(css(".board"))
  tab.click("Suggest a change")
  tab.press("tab")
  expect tab.count(css(".proposal li")) >= 13 and tab.is_focused(css(".proposal ul"))
  tab.press("tab")
  expect tab.is_focused("Make the change")
  tab.press_in(cake("Mint"), "enter")
  expect tab.bounding_box(css(".board")) == board
  expect not tab.bounding_box(css(".proposal ul")).overlaps(tab.bounding_box("Make the change"))
  knife = tab.bounding_box(css(".knife"))
  expect knife.y + knife.height <= 800.0
}
