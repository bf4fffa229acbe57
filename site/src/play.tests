import json
import random
import test_tabs { BrowserTab, css, open_tab }
import ./division { Division }
import ./page_helpers { plate, serve_marks }
import ./village
import ./words

with test_tabs

// A tab that's frozen, or in the back/forward cache, doesn't hear what's saved elsewhere.
type Step =
  | serve(cake: Int, plate: Int)
  | serve_elsewhere(raffle: Int, cake: Int, plate: Int, is_heard: Bool)
  | undo
  | open(raffle: Int)
  | reload

// These are in the first two raffles. A page is slow to open, so one long run beats many short.
fn drawn_steps(seed: u32) -> List<Step> {
  var rng = random.new(seed)
  List.filled_by(50, _ => match rng.below(12) {
    0..=2 => Step.serve(rng.below(3), rng.below(5))
    3..=6 => Step.serve_elsewhere(rng.below(2), rng.below(3), rng.below(5), rng.below(2) == 0)
    7..=8 => Step.undo
    9..=10 => Step.open(rng.below(2))
    else => Step.reload
  })
}

fn stored(tab: BrowserTab) -> Progress {
  json.decode<Progress>(tab.stored(:local, "progress") else "\{\}")
}

fn choose_raffle(tab: BrowserTab, chosen: Level) {
  tab.press_in(css("[role=tab]:nth-child({Int(chosen) + 1})"), "enter")
}

test "whichever tab serves it, no wedge is lost, and Undo takes back only this tab's own" {
  set_time_limit(120s)
  tab = open_tab("/")
  choose_raffle(tab, Level.all[0])
  var tables = Level.all[..2].map(it => Division(it.raffle())), shown = 0
  var own_steps = List<Division>(), has_heard_all = true
  for step in drawn_steps(each(1, 2)) {
    match step {
      :serve(from, to) => {
        icing = words.capitalized(village.icing(from).name)
        serve_marks(tab, [(icing, 1, village.winner(to).title)])
        own_steps.push(tables[shown])
        tables[shown].serve(from, to, 1)
        has_heard_all = true
      }
      :serve_elsewhere(raffle, from, to, is_heard) => {
        tables[raffle].serve(from, to, 1)
        var theirs = stored(tab)
        theirs.record(Level.all[raffle], tables[raffle])
        tab.store(:local, "progress", json.encode(theirs), is_heard: is_heard)
        if raffle == shown { own_steps.clear() }
        has_heard_all = is_heard
      }
      :undo => {
        tab.press("ctrl+z")
        if own_steps.pop() is some(before) { tables[shown] = before }
      }
      :open(raffle) => {
        choose_raffle(tab, Level.all[raffle])
        if raffle != shown { own_steps.clear() }
        shown = raffle
      }
      :reload => {
        tab.reload()
        own_steps.clear()
      }
    }

    for raffle, table in tables {
      expect stored(tab).attempt(Level.all[raffle]).latest == table
    }

    if not has_heard_all { continue }
    for at in 0..5 {
      expect tab.name_of(plate(village.winner(at).title)) == words.plate_label(tables[shown], at)
    }
  }
}
