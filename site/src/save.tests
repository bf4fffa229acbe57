// Saving on the page: first reloads, then damaged saves, and then storage that's full or erased.
// What two tabs save at once is in merge.tests.
import json
import test_tabs { BrowserTab, css, open_blank_tab, open_tab }
import ./helpers { first_prize_sharing, helped, nearly_best, village_row }
import ./levels { Level }
import ./page_helpers {
  best, best_by_hand, cake, click_on, left_out, notice, open_raffle, open_with_save, plate, prizes,
  put_save, save_in, score, serve, serve_marks, serve_pieces, share_and_adjust, show, sizes,
  unread_in, win_twice,
}
import ./progress { Progress }

with test_tabs

test "each raffle keeps its own table, even after a reload, but not what was held" {
  tab = open_tab("/")
  serve(tab, "Mint", 0.333, "Gita")
  click_on(tab, cake("Orange"))
  open_raffle(tab, "3 for 5")
  expect sizes(tab) == ""
  serve(tab, "Cherry", 0.25, "Ada")
  tab.reload()
  expect tab.texts(css("h2")) == ["Elevenses"] and sizes(tab) == "1/4"
  open_raffle(tab, "5 for 7")
  expect sizes(tab) == "1/3"
}

test "a worse division doesn't replace the best, which can be brought back" {
  set_time_limit(120s)
  tab = open_tab("/")
  serve_marks(tab, best_by_hand)
  tab.click("Start over")
  serve_pieces(tab, village_row.pieces)
  tab.reload()
  expect best(tab) == ["Your best: 5/21"] and score(tab) == "1/7: Fair shares. Third prize!"
  tab.click("Bring it back")
  expect score(tab) == "5/21: Fair shares. First prize!" and not tab.is_visible("Bring it back")
}

test "adjusted cuts are saved with their prize, and can be trimmed after a reload" {
  set_time_limit(120s)
  tab = open_tab("/")
  serve_marks(tab, best_by_hand.map(((icing, _, winner)) => (icing, 3, winner)))
  tab.click("Adjust the cuts")
  adjusted = sizes(tab)
  tab.reload()
  expect sizes(tab) == adjusted and score(tab) == "5/21: Fair shares. First prize!"
  tab.press_in(plate("Gita"), "enter")
  tab.click("Smaller")
  tab.reload()
  expect score(tab) == "3/14: No score until shares are equal"
  expect best(tab) == ["Your best: 5/21"]
  expect tab.texts(css("[role=tab] .sr-only")) == [", First prize"]

  // Bringing the best back is a step like any other.
  tab.click("Bring it back")
  expect sizes(tab) == adjusted
  tab.click("Undo")
  expect score(tab) == "3/14: No score until shares are equal"
}

test "a helped best and its prize say so, and its mark comes back with it" {
  var saved = Progress()
  saved.record(:elevenses, Level.elevenses.answer())
  saved.record(:village_raffle, helped(Level.village_raffle.answer()))
  tab = open_with_save(json.encode(saved))
  expect score(tab) == "5/21: Fair shares. First prize!" and notice(tab) == ""
  expect prizes(tab) == [", First prize", ", First prize with help"]
  expect tab.count(css("[role=tab] .helped")) == 1
  expect tab.count(css("[aria-selected=true] .helped")) == 1
  tab.click("Start over")
  expect best(tab) == ["Your best: 5/21 with help"]
  expect not tab.is_visible("This table has had help.")
  tab.click("Bring it back")
  tab.reload()
  expect best(tab) == ["Your best: 5/21 with help"] and tab.is_visible("This table has had help.")
}

// Gives the first piece of a raffle's "latest" or "best" 99999 crumbs.
fn with_huge_piece(save: Str, raffle: Str, part: Str) -> Text {
  var at = 0
  for name in [raffle, part, "crumbs"] {
    member = "\"{name}\":"
    at += (save[at..].find_bytes(member) else panic("the save has {name}")) + member.size
  }

  end = at + (save[at..].find('}') else panic("a piece ends"))
  "{save[..at]}99999{save[end..]}"
}

test "an impossible piece costs just its own table, and the old text is kept aside" {
  set_time_limit(120s)
  tab = open_tab("/")
  win_twice(tab)
  damaged = with_huge_piece(save_in(tab), "village_raffle", "latest")
  put_save(tab, damaged)
  tab.reload()
  expect tab.texts(css("h2")) == ["Elevenses"] and score(tab) == "1/4: Fair shares. First prize!"
  expect notice(tab) == "{left_out}: your table for the village raffle."
  open_raffle(tab, "5 for 7")
  expect sizes(tab) == "" and best(tab) == ["Your best: 8/35"]
  tab.click("Bring it back")
  expect score(tab) == "8/35: Fair shares. Second prize!" and notice(tab) != ""
  tab.reload()
  expect notice(tab) == ""
  expect prizes(tab) == [", First prize", ", Second prize"]
  expect unread_in(tab) == damaged
}

test "an impossible piece in a best costs just that best and its prize" {
  set_time_limit(120s)
  tab = open_tab("/")
  win_twice(tab)
  open_raffle(tab, "5 for 7")
  tab.click("Start over")
  put_save(tab, with_huge_piece(save_in(tab), "village_raffle", "best"))
  tab.reload()
  expect best(tab) == ["Your best: none yet"] and prizes(tab) == [", First prize"]
  expect notice(tab) == "{left_out}: your best for the village raffle."
  open_raffle(tab, "3 for 5")
  expect best(tab) == ["Your best: 1/4"] and score(tab) == "1/4: Fair shares. First prize!"
}

test "an open page keeps a table whose saved copy is damaged, and still takes up another tab's" {
  set_time_limit(120s)
  (tab, other) = (open_tab("/"), open_tab("/", browser: "other"))
  serve_marks(tab, [("Cherry", 7, "Ada")])
  open_raffle(tab, "3 for 5")
  serve_marks(tab, [("Cherry", 10, "Ada")])
  put_save(other, save_in(tab))
  other.reload()
  serve_marks(other, [("Lemon", 20, "Ben")])
  open_raffle(tab, each("3 for 5", "5 for 7"))
  damaged = with_huge_piece(save_in(other), "village_raffle", "latest")
  put_save(tab, damaged, is_heard: each(true, false))
  open_raffle(tab, "4 for 5")
  expect notice(tab) == "{left_out}: your table for the village raffle."
  tab.reload()
  open_raffle(tab, "3 for 5")
  expect sizes(tab) == "1/4 1/2"
  open_raffle(tab, "5 for 7")
  expect sizes(tab) == "1/6" and unread_in(tab) == damaged
}

test "what was read of a damaged save can be played on when storage is full" {
  tab = open_tab("/")
  serve_marks(tab, [("Cherry", 7, "Ada")])
  open_raffle(tab, "3 for 5")
  serve_marks(tab, [("Cherry", 10, "Ada")])
  damaged = with_huge_piece(save_in(tab), "village_raffle", "latest")
  put_save(tab, damaged)
  tab.reload()
  tab.set_storage_full(true)
  serve_marks(tab, [("Lemon", 20, "Ben"), ("Mint", 5, "Cleo")])
  expect sizes(tab) == "1/4 1/2 1/8" and save_in(tab) == damaged
}

test "an unknown raffle costs the others nothing, and the village raffle opens" {
  set_time_limit(120s)
  tab = open_tab("/")
  win_twice(tab)
  strange = save_in(tab)
    .replace(`"level":"elevenses"`, `"level":"tombola"`)
    .replace(`"attempts":{`, `"attempts":{"tombola":7,`)
  put_save(tab, strange)
  tab.reload()
  expect tab.texts(css("h2")) == ["The village raffle"] and notice(tab) == "{left_out}."
  expect prizes(tab) == [", First prize", ", Second prize"]
  expect score(tab) == "8/35: Fair shares. Second prize!"
  open_raffle(tab, "3 for 5")
  expect score(tab) == "1/4: Fair shares. First prize!"
}

test "text that can't be parsed gives a fresh start and a notice, until a move is saved" {
  tab = open_with_save(`{`)
  tab.reload()
  expect notice(tab) == "Your saved tables and bests couldn’t be read." and sizes(tab) == ""
  serve_marks(tab, [("Cherry", 7, "Ada")])
  tab.reload()
  expect notice(tab) == "" and sizes(tab) == "1/6"
  expect unread_in(tab) == `{`
}

test "a second text that can't be parsed doesn't replace the one that was kept aside" {
  tab = open_with_save(`{`)
  serve_marks(tab, [("Cherry", 7, "Ada")])
  put_save(tab, "[")
  serve_marks(tab, [("Lemon", 7, "Ben")])
  expect unread_in(tab) == `{`
}

fn with_no_grain_in_best(save: Str) -> Text {
  (before, some(best)) = save.cut_text(`"best":`) else panic("it has a best")
  (raffle, some(rest)) = best.cut_text(`"grain":`) else panic("a best has a grain")
  "{before}\"best\":{raffle}\"grain\":0{rest[(rest.find(',') else panic("more follows"))..]}"
}

test "a winning table takes the place of a damaged best, whether or not it's on show" {
  set_time_limit(120s)
  tab = open_tab("/")
  share_and_adjust(tab, 7, first_prize_sharing)
  if each(false, true) { open_raffle(tab, "3 for 5") }
  put_save(tab, with_no_grain_in_best(save_in(tab)), is_heard: false)
  tab.reload()
  expect notice(tab) == "{left_out}: your best for the village raffle."
  expect prizes(tab) == [", First prize"]
  open_raffle(tab, "5 for 7")
  expect best(tab) == ["Your best: 5/21"]
  tab.click("Start over")
  tab.reload()
  expect best(tab) == ["Your best: 5/21"] and sizes(tab) == ""
}

test "a winning table that's on show stays the best, whatever becomes of the save" {
  tab = open_tab("/")
  show(tab, :village_raffle, Level.village_raffle.answer())
  no_best = with_no_grain_in_best(save_in(tab))
  neither = with_huge_piece(no_best, "village_raffle", "latest")
  put_save(tab, each<Text?>(some(no_best), some(neither), some(`{`), none))
  expect score(tab) == "5/21: Fair shares. First prize!" and best(tab) == ["Your best: 5/21"]
  tab.click("Start over")
  tab.reload()
  expect best(tab) == ["Your best: 5/21"]
}

const failure = "Your changes couldn't be saved on this device."

fn expect_second_prize(tab: BrowserTab) {
  expect score(tab) == "8/35: Fair shares. Second prize!" and best(tab) == ["Your best: 8/35"]
  expect prizes(tab) == [", Second prize"]
}

test "a damaged save that can't be mended at first is mended once there's room" {
  damaged = `{"attempts":{"barn_dance":7}}`
  tab = open_with_save(damaged)
  tab.set_storage_full(true)
  serve_marks(tab, [("Cherry", 7, "Ada")])
  expect tab.has_text(css("body"), failure) and save_in(tab) == damaged
  tab.set_storage_full(false)
  serve_marks(tab, [("Lemon", 7, "Ben")])
  expect not tab.has_text(css("body"), failure)
  expect notice(tab) == "{left_out}: your table for the barn dance."
  expect unread_in(tab) == damaged
  tab.reload()
  expect sizes(tab) == "1/6 1/6" and tab.texts(css(".eater")) == ["Ada", "Ben"]
  expect notice(tab) == ""
}

test "a tab goes on saving after one failed save, though another tab has saved since" {
  set_time_limit(120s)
  (tab, other) = (open_tab("/"), open_tab("/"))
  tab.set_storage_full(true)
  serve_marks(tab, [("Cherry", 7, "Ada")])
  expect tab.has_text(css("body"), failure)
  tab.set_storage_full(false)
  tab.click("Dismiss")
  open_raffle(other, "3 for 5")
  other.close()
  tab.click("Start over")
  share_and_adjust(tab, 7, nearly_best)
  tab.reload()
  open_raffle(tab, "5 for 7")
  expect_second_prize(tab)
}

test "the next save that works keeps a missed table and best, and another tab's table too" {
  set_time_limit(120s)
  (tab, other) = (open_tab("/"), open_tab("/"))
  tab.set_storage_full(true)
  share_and_adjust(tab, 7, nearly_best)
  tab.set_storage_full(false)
  open_raffle(other, "3 for 5")
  serve_marks(other, [("Lemon", 10, "Ben")])
  open_raffle(tab, "4 for 5")
  expect not tab.has_text(css("body"), failure)
  tab.reload()
  open_raffle(tab, "5 for 7")
  expect_second_prize(tab)
  open_raffle(tab, "3 for 5")
  expect sizes(tab) == "1/4" and tab.texts(css(".eater")) == ["Ben"]
}

test "a reload loses nothing that was missed, once there's room" {
  set_time_limit(120s)
  tab = open_tab("/")
  tab.set_storage_full(true)
  share_and_adjust(tab, 7, nearly_best)
  tab.set_storage_full(false)
  tab.reload()
  expect_second_prize(tab)
}

test "a table that isn't in the browser's storage stays, whatever another tab leaves there" {
  tab = open_tab("/")
  (is_full, left_there) =
    each<(Bool, Text?)>((true, some("\{\}")), (false, some("damaged")), (false, none))
  tab.set_storage_full(is_full)
  serve_pieces(tab, village_row.pieces[..2])
  put_save(tab, left_there)
  tab.set_storage_full(false)
  serve_pieces(tab, village_row.pieces[2..3])
  expect sizes(tab) == "5/7 2/7 3/7"
  expect not tab.has_text(css("body"), "Your changes couldn't be saved")
  tab.reload()
  expect sizes(tab) == "5/7 2/7 3/7"
}

test "the page can still be played if its storage is damaged or full" {
  set_time_limit(120s)
  tab = open_blank_tab()
  put_save(tab, `{"level":"village_raffle","attempts":{"village_raffle":7}}`)
  tab.visit("/")
  tab.set_storage_full(true)
  serve_pieces(tab, village_row.pieces)
  expect score(tab) == "1/7: Fair shares. Third prize!"
}

test "a raffle that isn't on show keeps its table and Undo if storage is full or emptied" {
  tab = open_tab("/")
  is_full = each(true, false)
  tab.set_storage_full(is_full)
  serve_marks(tab, [("Cherry", 7, "Ada"), ("Lemon", 14, "Ben")])
  open_raffle(tab, "3 for 5")
  if not is_full { put_save(tab, none) }
  open_raffle(tab, "5 for 7")
  expect sizes(tab) == "1/6 1/3"
  tab.press("ctrl+z")
  expect sizes(tab) == "1/6"
}
