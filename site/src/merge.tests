// Two tabs that share one save.
import json
import random
import test_tabs { BrowserTab, css, open_tab }
import ./division { Division }
import ./fraction { Fraction }
import ./game { Game }
import ./helpers { cake_name, nearly_best, shared, village_row, winner_name }
import ./levels { Level }
import ./page_helpers {
  best, best_by_hand, cake, numbers_of, open_raffle, plate, put_save, save_in, serve_marks,
  serve_pieces, share_and_adjust, sizes,
}
import ./progress { Progress }
import ./words

with test_tabs

test "one tab's moves don't erase the prize that another has won" {
  set_time_limit(120s)
  (first, second) = (open_tab("/"), open_tab("/"))
  serve_marks(first, best_by_hand)
  second.click("Start over")
  serve_pieces(second, village_row.pieces)
  first.reload()
  expect best(first) == ["Your best: 5/21"] and best(second) == ["Your best: 5/21"]
}

test "a move in a tab that was left open doesn't erase the table that another has made" {
  (forgotten, other) = (open_tab("/"), open_tab("/"))
  serve_pieces(other, village_row.pieces[..3])
  other.close()
  serve_marks(forgotten, [("Orange", 21, "Gita")])
  forgotten.reload()
  expect sizes(forgotten) == "5/7 2/7 3/7 1/2"
}

test "a missed table gives way to another tab's, but its best is kept" {
  set_time_limit(120s)
  tab = open_tab("/")
  tab.set_storage_full(true)
  share_and_adjust(tab, 7, nearly_best)
  tab.set_storage_full(false)
  other = open_tab("/", browser: "other")
  serve_marks(other, [("Lemon", 7, "Ben")])
  put_save(tab, save_in(other), is_heard: each(true, false))
  open_raffle(tab, "3 for 5")
  tab.reload()
  open_raffle(tab, "5 for 7")
  expect tab.texts(css(".eater")) == ["Ben"] and best(tab) == ["Your best: 8/35"]
}

test "a missed best of a raffle that isn't on show outlasts all of another tab's moves there" {
  set_time_limit(120s)
  (tab, other) = (open_tab("/"), open_tab("/"))
  tab.set_storage_full(true)
  share_and_adjust(tab, 7, nearly_best)
  open_raffle(tab, "3 for 5")
  tab.set_storage_full(false)
  serve_marks(other, [("Lemon", 7, "Ben"), ("Mint", 7, "Cleo")])
  open_raffle(tab, "5 for 7")
  expect other.texts(css(".eater")) == ["Ben", "Cleo"] and best(other) == ["Your best: 8/35"]
}

test "a missed table is kept if room is made by erasing the save, and another tab saves first" {
  tab = open_tab("/")
  serve_marks(tab, [("Cherry", 7, "Ada")])
  tab.set_storage_full(true)
  serve_marks(tab, [("Lemon", 14, "Ben")])
  tab.set_storage_full(false)
  is_heard = each(true, false)
  put_save(tab, none, is_heard: is_heard)
  put_save(tab, `{"level":"elevenses"}`, is_heard: is_heard)
  tab.reload()
  open_raffle(tab, "5 for 7")
  expect sizes(tab) == "1/6 1/3"
}

// In the rest of this file, two tabs play while storage fills and empties, and are compared with a
// plain model of the save.
type Move = adjust | put_back(plate: Int) | serve(cake: Int, plate: Int)
type Step = move(Move) | open_the_other_raffle | reload | fill_or_make_room

fn drawn_step(edit rng: random.Rng) -> Step {
  match rng.below(20) {
    0..=5 => :move(:adjust)
    6..=9 => :move(:put_back(rng.below(5)))
    10..=11 => :move(:serve(rng.below(3), rng.below(5)))
    12..=14 => :open_the_other_raffle
    15 => :reload
    else => :fill_or_make_room
  }
}

// Makes the move on the page, and returns the table that it should leave.
fn make(tab: BrowserTab, table: Division, move: Move) -> Division {
  var game = Game(table)
  match move {
    :adjust => {
      tab.press("a")
      game.adjust_cuts()
    }
    :put_back(from) => {
      tab.press_in(plate(winner_name(from)), "enter")
      tab.press("backspace")
      game.choose_plate(from)
      game.put_back()
    }
    :serve(from, to) => {
      tab.press_in(cake(cake_name(from)), "enter")
      tab.press_in(plate(winner_name(to)), "enter")
      tab.press("escape")
      game.choose_cake(from, none)
      game.choose_plate(to)
    }
  }

  game.division
}

// One raffle, as it's saved or as a tab has it.
data Kept { table: Division, best: Fraction? = none }

fn higher(one: Fraction?, other: Fraction?) -> Fraction? {
  (some(first), some(second)) = (one, other) else return if one is none { other } else { one }
  if first.is_below(second) { second } else { first }
}

data Player { tab: BrowserTab, shown: Int = 0, raffles: List<Kept> }

// The save gets all that this tab has. The other tab takes up each table that has changed.
fn write(edit saved: List<Kept>, writer: [Kept], edit other: List<Kept>) {
  for at, kept in writer {
    if kept.table != saved[at].table { other[at].table = kept.table }
    other[at].best = higher(other[at].best, kept.best)
    saved[at] = kept
  }
}

test "whatever failed before, a save that has room keeps every table and best" {
  set_time_limit(5m)

  // Everyone shares every cake, so the scores can rise for a long time.
  var first = Progress()
  var saved = Level.all[..2].map(level => Kept {
    table: shared(level.raffle(), List.filled(level.cakes, [0, 1, 2, 3, 4])),
  })

  for at, kept in saved { first.record(Level.all[at], kept.table) }
  first.open(Level.all[0])
  var players = List.filled_by(2, _ => Player { tab: open_tab("/"), raffles: saved })
  put_save(players[0].tab, json.encode(first))
  for player in players {
    player.tab.set_reduced_motion(true)
    player.tab.reload()
  }

  var rng = random.new(each(1, 2)), is_full = false
  for _ in 0..90 {
    at = rng.below(2)
    Player { tab, shown, raffles } = copy players[at]
    var saves = true
    step = drawn_step(edit rng)
    match step {
      :move(move) => {
        table = make(tab, raffles[shown].table, move)
        players[at].raffles[shown] = Kept {
          table,
          best: higher(raffles[shown].best, table.score()),
        }

        saves = table != raffles[shown].table
      }
      :open_the_other_raffle => {
        players[at].shown = 1 - shown
        open_raffle(tab, numbers_of(Level.all[1 - shown]))
      }
      :reload => {
        tab.reload()
        open_raffle(tab, numbers_of(Level.all[shown]))
      }
      :fill_or_make_room => {
        is_full = not is_full
        tab.set_storage_full(is_full)
        saves = false
      }
    }

    if saves and not is_full {
      write(edit saved, copy players[at].raffles, edit players[1 - at].raffles)
    }

    if step is :reload { players[at].raffles = saved }
    stored = json.decode<Progress>(save_in(tab))
    for number, kept in saved {
      level = Level.all[number]
      expect Kept { table: stored.table(level), best: stored.best_score(level) } == kept
    }

    for player in players {
      kept = player.raffles[player.shown]
      expect best(player.tab) == ["Your best: {kept.best?.text() else "none yet"}"]
      for number in 0..5 {
        name = winner_name(number)
        expect player.tab.name_of(plate(name)) == words.plate_label(kept.table, number)
      }
    }
  }
}
