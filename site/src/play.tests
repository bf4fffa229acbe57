// Each raffle's Undo and Redo, on the page.
import json
import random
import test_tabs { BrowserTab, css, open_tab }
import ./division { Division }
import ./helpers { cake_name, winner_name }
import ./page_helpers {
  any_save_in, best, numbers_of, open_raffle, plate, put_save, serve, serve_marks, sizes, win_twice,
}
import ./progress { Progress }
import ./words

with test_tabs

// A tab that's frozen, or in the back/forward cache, doesn't hear what's saved elsewhere.
type Step =
  | serve(cake: Int, plate: Int)
  | serve_elsewhere(raffle: Int, cake: Int, plate: Int, is_heard: Bool)
  | undo
  | redo
  | open(raffle: Int)
  | reload

// These are in the first two raffles. A page is slow to open, so one long run beats many short.
fn drawn_steps(seed: u32) -> List<Step> {
  var rng = random.new(seed)
  List.filled_by(80, _ => match rng.below(24) {
    0..=5 => Step.serve(rng.below(3), rng.below(5))
    6..=10 => Step.serve_elsewhere(rng.below(2), rng.below(3), rng.below(5), rng.below(2) == 0)
    11..=14 => Step.undo
    15..=17 => Step.redo
    18..=22 => Step.open(rng.below(2))
    else => Step.reload
  })
}

fn stored(tab: BrowserTab) -> Progress { json.decode<Progress>(any_save_in(tab) else "\{\}") }

test "whichever tab serves it, no wedge is lost, and Undo takes back only this tab's own" {
  set_time_limit(120s)
  tab = open_tab("/")
  open_raffle(tab, numbers_of(Level.all[0]))
  var tables = Level.all[..2].map(it => Division(it.raffle())), shown = 0
  var past = [List<Division>(), List<Division>()], future = copy past, has_heard_all = true
  for step in drawn_steps(each(1, 2)) {
    match step {
      :serve(from, to) => {
        serve_marks(tab, [(cake_name(from), 1, winner_name(to))])
        past[shown].push(tables[shown])
        future[shown].clear()
        tables[shown].serve(from, to, 1)
        has_heard_all = true
      }
      :serve_elsewhere(raffle, from, to, is_heard) => {
        tables[raffle].serve(from, to, 1)
        var theirs = stored(tab)
        theirs.record(Level.all[raffle], tables[raffle])
        put_save(tab, json.encode(theirs), is_heard: is_heard)
        past[raffle].clear()
        future[raffle].clear()
        has_heard_all = is_heard
      }
      :undo => {
        tab.press("ctrl+z")
        if past[shown].pop() is some(table) {
          future[shown].push(replace(edit tables[shown], table))
        }
      }
      :redo => {
        tab.press("ctrl+shift+z")
        if future[shown].pop() is some(table) {
          past[shown].push(replace(edit tables[shown], table))
        }
      }
      :open(raffle) => {
        open_raffle(tab, numbers_of(Level.all[raffle]))
        shown = raffle
      }
      :reload => {
        tab.reload()
        past.fill([])
        future.fill([])
      }
    }

    for raffle, table in tables { expect stored(tab).table(Level.all[raffle]) == table }

    if not has_heard_all { continue }
    expect tab.is_disabled("Undo") == past[shown].is_empty()
    expect tab.is_disabled("Redo") == future[shown].is_empty()
    for at in 0..5 {
      expect tab.name_of(plate(winner_name(at))) == words.plate_label(tables[shown], at)
    }
  }
}

test "each raffle keeps its own Undo and Redo while another is on show" {
  tab = open_tab("/")
  serve_marks(tab, [("Cherry", 7, "Ada"), ("Cherry", 7, "Ben"), ("Lemon", 7, "Cleo")])
  tab.click("Start over")
  open_raffle(tab, "3 for 5")
  expect tab.is_disabled("Undo")
  serve_marks(tab, [("Cherry", 10, "Ada")])
  open_raffle(tab, "5 for 7")
  tab.click("Undo")
  expect sizes(tab) == "1/6 1/6 1/6"
  tab.click("Undo")
  expect tab.texts(css(".eater")) == ["Ada", "Ben"]
  open_raffle(tab, "3 for 5")
  expect sizes(tab) == "1/4" and tab.is_disabled("Redo")
  open_raffle(tab, "5 for 7")
  tab.click("Redo")
  expect tab.name_of(plate("Cleo")) == "Cleo’s plate, 1/6 lemon, needs 23/42"
}

test "bringing back the best can be undone after a look at another raffle" {
  set_time_limit(120s)
  tab = open_tab("/")
  win_twice(tab)
  open_raffle(tab, "5 for 7")
  tab.click("Start over")
  serve_marks(tab, [("Cherry", 7, "Ada")])
  tab.click("Bring it back")
  open_raffle(tab, "4 for 5")
  open_raffle(tab, "5 for 7")
  tab.click("Undo")
  expect sizes(tab) == "1/6" and best(tab) == ["Your best: 8/35"]
}

test "another tab's move ends Undo for that raffle alone, though it isn't on show" {
  first = open_tab("/")
  serve_marks(first, [("Cherry", 7, "Ada")])
  open_raffle(first, "3 for 5")
  serve_marks(first, [("Cherry", 10, "Ada")])
  second = open_tab("/")
  open_raffle(second, "5 for 7")
  serve_marks(second, [("Lemon", 7, "Ben")])
  open_raffle(first, "5 for 7")
  expect sizes(first) == "1/6 1/6" and first.is_disabled("Undo")
  open_raffle(first, "3 for 5")
  first.click("Undo")
  expect sizes(first) == "" and sizes(second) == "1/6 1/6"
}

test "changing raffle lets go of a piece, and its trims are still one step to undo" {
  tab = open_tab("/")
  serve_marks(tab, [("Cherry", 7, "Ada")])
  tab.press_in(plate("Ada"), "enter")
  for _ in 0..2 { tab.press("right") }
  open_raffle(tab, "3 for 5")
  open_raffle(tab, "5 for 7")
  expect sizes(tab) == "3/14" and tab.count(css(".held .icing")) == 0
  tab.click("Undo")
  expect sizes(tab) == "1/6"
}
