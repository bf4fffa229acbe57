import json
import test_tabs { BrowserTab, css, open_blank_tab, open_tab, wait }
import ./helpers { first_prize_sharing, helped, nearly_best }
import ./levels { Level }
import ./page_helpers {
  best, open_raffle, open_with_save, prizes, put_save, save_in, score, serve, serve_marks,
  share_and_adjust, show, sizes, unread_in, win_twice,
}
import ./progress { Progress }

with test_tabs

// Gives the first piece of a raffle's "latest" or "best" 99999 crumbs.
fn with_huge_piece(save: Str, raffle: Str, part: Str) -> Text {
  var at = 0
  for name in [raffle, part, "crumbs"] {
    member = "\"{name}\":"
    at += (save[at..].find_bytes(member) else panic("the save has {name}")) + member.size
  }

  end = at + (save[at..].find('}') else panic("a piece ends"))
  "{save[..at]}99999{save[end..]}"
}

fn notice(tab: BrowserTab) -> Text { tab.texts(css(".loss-notice p")).join("") }

const left_out = "Some of your saved game couldn’t be read, and was left out"

test "an impossible piece costs just its own table, and the old text is kept aside" {
  set_time_limit(120s)
  tab = open_tab("/")
  win_twice(tab)
  damaged = with_huge_piece(save_in(tab), "village_raffle", "latest")
  put_save(tab, damaged)
  tab.reload()
  expect tab.texts(css("h2")) == ["Elevenses"] and score(tab) == "1/4: Fair shares. First prize!"
  expect notice(tab) == "{left_out}: your table for the village raffle."
  open_raffle(tab, "5 for 7")
  expect sizes(tab) == "" and best(tab) == ["Your best: 8/35"]
  tab.click("Bring it back")
  expect score(tab) == "8/35: Fair shares. Second prize!" and notice(tab) != ""
  tab.reload()
  expect notice(tab) == ""
  expect prizes(tab) == [", First prize", ", Second prize"]
  expect unread_in(tab) == damaged
}

test "an impossible piece in a best costs just that best and its prize" {
  set_time_limit(120s)
  tab = open_tab("/")
  win_twice(tab)
  open_raffle(tab, "5 for 7")
  tab.click("Start over")
  put_save(tab, with_huge_piece(save_in(tab), "village_raffle", "best"))
  tab.reload()
  expect best(tab) == ["Your best: none yet"] and prizes(tab) == [", First prize"]
  expect notice(tab) == "{left_out}: your best for the village raffle."
  open_raffle(tab, "3 for 5")
  expect best(tab) == ["Your best: 1/4"] and score(tab) == "1/4: Fair shares. First prize!"
}

test "an open page keeps a table whose saved copy is damaged, and still takes up another tab's" {
  set_time_limit(120s)
  (tab, other) = (open_tab("/"), open_tab("/", browser: "other"))
  serve_marks(tab, [("Cherry", 7, "Ada")])
  open_raffle(tab, "3 for 5")
  serve_marks(tab, [("Cherry", 10, "Ada")])
  put_save(other, save_in(tab))
  other.reload()
  serve_marks(other, [("Lemon", 20, "Ben")])
  open_raffle(tab, each("3 for 5", "5 for 7"))
  damaged = with_huge_piece(save_in(other), "village_raffle", "latest")
  put_save(tab, damaged, is_heard: each(true, false))
  open_raffle(tab, "4 for 5")
  expect notice(tab) == "{left_out}: your table for the village raffle."
  tab.reload()
  open_raffle(tab, "3 for 5")
  expect sizes(tab) == "1/4 1/2"
  open_raffle(tab, "5 for 7")
  expect sizes(tab) == "1/6" and unread_in(tab) == damaged
}

test "what was read of a damaged save can be played on when storage is full" {
  tab = open_tab("/")
  serve_marks(tab, [("Cherry", 7, "Ada")])
  open_raffle(tab, "3 for 5")
  serve_marks(tab, [("Cherry", 10, "Ada")])
  damaged = with_huge_piece(save_in(tab), "village_raffle", "latest")
  put_save(tab, damaged)
  tab.reload()
  tab.set_storage_full(true)
  serve_marks(tab, [("Lemon", 20, "Ben"), ("Mint", 5, "Cleo")])
  expect sizes(tab) == "1/4 1/2 1/8" and save_in(tab) == damaged
}

test "an unknown raffle costs the others nothing, and the village raffle opens" {
  set_time_limit(120s)
  tab = open_tab("/")
  win_twice(tab)
  strange = save_in(tab)
    .replace(`"level":"elevenses"`, `"level":"tombola"`)
    .replace(`"attempts":{`, `"attempts":{"tombola":7,`)
  put_save(tab, strange)
  tab.reload()
  expect tab.texts(css("h2")) == ["The village raffle"] and notice(tab) == "{left_out}."
  expect prizes(tab) == [", First prize", ", Second prize"]
  expect score(tab) == "8/35: Fair shares. Second prize!"
  open_raffle(tab, "3 for 5")
  expect score(tab) == "1/4: Fair shares. First prize!"
}

test "with nothing saved, there's no notice" { expect notice(open_with_save(none)) == "" }

test "a helped best and its prize say so, and its mark comes back with it" {
  var saved = Progress()
  saved.record(:elevenses, Level.elevenses.answer())
  saved.record(:village_raffle, helped(Level.village_raffle.answer()))
  tab = open_with_save(json.encode(saved))
  expect score(tab) == "5/21: Fair shares. First prize!" and notice(tab) == ""
  expect prizes(tab) == [", First prize", ", First prize with help"]
  expect tab.count(css("[role=tab] .helped")) == 1
  expect tab.count(css("[aria-selected=true] .helped")) == 1
  tab.click("Start over")
  expect best(tab) == ["Your best: 5/21 with help"]
  expect not tab.is_visible("This table has had help.")
  tab.click("Bring it back")
  tab.reload()
  expect best(tab) == ["Your best: 5/21 with help"] and tab.is_visible("This table has had help.")
}

test "text that can't be parsed gives a fresh start and a notice, until a move is saved" {
  tab = open_with_save(`{`)
  tab.reload()
  expect notice(tab) == "Your saved tables and bests couldn’t be read." and sizes(tab) == ""
  serve_marks(tab, [("Cherry", 7, "Ada")])
  tab.reload()
  expect notice(tab) == "" and sizes(tab) == "1/6"
  expect unread_in(tab) == `{`
}

test "a second text that can't be parsed doesn't replace the one that was kept aside" {
  tab = open_with_save(`{`)
  serve_marks(tab, [("Cherry", 7, "Ada")])
  put_save(tab, "[")
  serve_marks(tab, [("Lemon", 7, "Ben")])
  expect unread_in(tab) == `{`
}

test "the notice stays until it's dismissed, and only new damage brings it back" {
  damaged = `{"attempts":{"barn_dance":7}}`
  tab = open_with_save(damaged)
  wait(10m)
  expect notice(tab) == "{left_out}: your table for the barn dance."
  tab.click("Dismiss")
  serve_marks(tab, [("Cherry", 7, "Ada")])
  expect notice(tab) == ""
  put_save(tab, damaged)
  put_save(tab, `{"attempts":{"elevenses":{"best":7}}}`)
  expect notice(tab)
    == "{left_out}: your tables for Elevenses and the barn dance, and your best for Elevenses."
}

test "the longest notice names all ten raffles, and covers nothing" {
  entries = Level.all.map(level => "\"{level.name}\":\{\"best\":7}")
  tab = open_with_save("\{\"attempts\":\{{entries.join(",")}}}")
  tab.resize(each(1280, 390), 800)
  expect Level.all.all(level => notice(tab).contains(level.title[1..]))
  for part in [".masthead", ".board", ".dock", ".scorecard"] {
    expect not tab.bounding_box(css(".loss-notice")).overlaps(tab.bounding_box(css(part)))
  }

  serve(tab, "Cherry", 0.25, "Ada")
  expect not tab.overflows_horizontally(css("html")) and tab.texts(css(".eater")) == ["Ada"]
}

const failure = "Your changes couldn't be saved on this device."

fn expect_second_prize(tab: BrowserTab) {
  expect score(tab) == "8/35: Fair shares. Second prize!" and best(tab) == ["Your best: 8/35"]
  expect prizes(tab) == [", Second prize"]
}

test "a damaged save that can't be mended at first is mended once there's room" {
  damaged = `{"attempts":{"barn_dance":7}}`
  tab = open_with_save(damaged)
  tab.set_storage_full(true)
  serve_marks(tab, [("Cherry", 7, "Ada")])
  expect tab.has_text(css("body"), failure) and save_in(tab) == damaged
  tab.set_storage_full(false)
  serve_marks(tab, [("Lemon", 7, "Ben")])
  expect not tab.has_text(css("body"), failure)
  expect notice(tab) == "{left_out}: your table for the barn dance."
  expect unread_in(tab) == damaged
  tab.reload()
  expect sizes(tab) == "1/6 1/6" and tab.texts(css(".eater")) == ["Ada", "Ben"]
  expect notice(tab) == ""
}

test "a tab goes on saving after one failed save, though another tab has saved since" {
  set_time_limit(120s)
  (tab, other) = (open_tab("/"), open_tab("/"))
  tab.set_storage_full(true)
  serve_marks(tab, [("Cherry", 7, "Ada")])
  expect tab.has_text(css("body"), failure)
  tab.set_storage_full(false)
  tab.click("Dismiss")
  open_raffle(other, "3 for 5")
  other.close()
  tab.click("Start over")
  share_and_adjust(tab, 7, nearly_best)
  tab.reload()
  open_raffle(tab, "5 for 7")
  expect_second_prize(tab)
}

test "the next save that works keeps a missed table and best, and another tab's table too" {
  set_time_limit(120s)
  (tab, other) = (open_tab("/"), open_tab("/"))
  tab.set_storage_full(true)
  share_and_adjust(tab, 7, nearly_best)
  tab.set_storage_full(false)
  open_raffle(other, "3 for 5")
  serve_marks(other, [("Lemon", 10, "Ben")])
  open_raffle(tab, "4 for 5")
  expect not tab.has_text(css("body"), failure)
  tab.reload()
  open_raffle(tab, "5 for 7")
  expect_second_prize(tab)
  open_raffle(tab, "3 for 5")
  expect sizes(tab) == "1/4" and tab.texts(css(".eater")) == ["Ben"]
}

test "a reload loses nothing that was missed, once there's room" {
  set_time_limit(120s)
  tab = open_tab("/")
  tab.set_storage_full(true)
  share_and_adjust(tab, 7, nearly_best)
  tab.set_storage_full(false)
  tab.reload()
  expect_second_prize(tab)
}

test "a missed table gives way to another tab's, but its best is kept" {
  set_time_limit(120s)
  tab = open_tab("/")
  tab.set_storage_full(true)
  share_and_adjust(tab, 7, nearly_best)
  tab.set_storage_full(false)
  other = open_tab("/", browser: "other")
  serve_marks(other, [("Lemon", 7, "Ben")])
  put_save(tab, save_in(other), is_heard: each(true, false))
  open_raffle(tab, "3 for 5")
  tab.reload()
  open_raffle(tab, "5 for 7")
  expect tab.texts(css(".eater")) == ["Ben"] and best(tab) == ["Your best: 8/35"]
}

test "a missed best of a raffle that isn't on show outlasts all of another tab's moves there" {
  set_time_limit(120s)
  (tab, other) = (open_tab("/"), open_tab("/"))
  tab.set_storage_full(true)
  share_and_adjust(tab, 7, nearly_best)
  open_raffle(tab, "3 for 5")
  tab.set_storage_full(false)
  serve_marks(other, [("Lemon", 7, "Ben"), ("Mint", 7, "Cleo")])
  open_raffle(tab, "5 for 7")
  expect other.texts(css(".eater")) == ["Ben", "Cleo"] and best(other) == ["Your best: 8/35"]
}

test "a missed table is kept if room is made by erasing the save, and another tab saves first" {
  tab = open_tab("/")
  serve_marks(tab, [("Cherry", 7, "Ada")])
  tab.set_storage_full(true)
  serve_marks(tab, [("Lemon", 14, "Ben")])
  tab.set_storage_full(false)
  is_heard = each(true, false)
  put_save(tab, none, is_heard: is_heard)
  put_save(tab, `{"level":"elevenses"}`, is_heard: is_heard)
  tab.reload()
  open_raffle(tab, "5 for 7")
  expect sizes(tab) == "1/6 1/3"
}

fn with_no_grain_in_best(save: Str) -> Text {
  (before, some(best)) = save.cut_text(`"best":`) else panic("it has a best")
  (raffle, some(rest)) = best.cut_text(`"grain":`) else panic("a best has a grain")
  "{before}\"best\":{raffle}\"grain\":0{rest[(rest.find(',') else panic("more follows"))..]}"
}

test "a winning table takes the place of a damaged best, whether or not it's on show" {
  set_time_limit(120s)
  tab = open_tab("/")
  share_and_adjust(tab, 7, first_prize_sharing)
  if each(false, true) { open_raffle(tab, "3 for 5") }
  put_save(tab, with_no_grain_in_best(save_in(tab)), is_heard: false)
  tab.reload()
  expect notice(tab) == "{left_out}: your best for the village raffle."
  expect prizes(tab) == [", First prize"]
  open_raffle(tab, "5 for 7")
  expect best(tab) == ["Your best: 5/21"]
  tab.click("Start over")
  tab.reload()
  expect best(tab) == ["Your best: 5/21"] and sizes(tab) == ""
}

test "a winning table that's on show stays the best, whatever becomes of the save" {
  tab = open_tab("/")
  show(tab, :village_raffle, Level.village_raffle.answer())
  no_best = with_no_grain_in_best(save_in(tab))
  neither = with_huge_piece(no_best, "village_raffle", "latest")
  put_save(tab, each<Text?>(some(no_best), some(neither), some(`{`), none))
  expect score(tab) == "5/21: Fair shares. First prize!" and best(tab) == ["Your best: 5/21"]
  tab.click("Start over")
  tab.reload()
  expect best(tab) == ["Your best: 5/21"]
}
