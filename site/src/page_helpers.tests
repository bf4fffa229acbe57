// Steps for the page tests, which find the dishes by where the page has drawn them.
import json
import math { tau }
import test_tabs { BrowserTab, css, open_blank_tab }
import ./division { Division, Piece }
import ./helpers { cake_name, nearly_best, winner_name }
import ./levels { Level }
import ./progress { Progress }

// A touch screen gets larger buttons, and so a taller dock.
pub fn open_window(width: Int, height: Int, has_touch: Bool) -> BrowserTab {
  tab = open_blank_tab()
  if has_touch { tab.add_touch_screen() }
  tab.resize(width, height)
  tab.set_reduced_motion(true)
  tab.visit("/")
  tab
}

pub fn cake(name: Str) -> Text { css(".stand[aria-label^='{name} cake']") }

pub fn plate(name: Str) -> Text { css(".plate[aria-label^='{name}’s']") }

// The point of the drawing that's `turn` of the way round a dish.
pub fn place(tab: BrowserTab, dish: Str, turn: F64) -> (F64, F64) {
  moved = tab.attribute("{dish} > g:first-child", "transform") else panic("a dish is placed")
  [x, y] = moved.replace("translate(", "").replace(")", "").words().list() else panic("x and y")

  // The top of a cake is 7 above the middle of its dish.
  (number(x) + 50.0 * (turn * tau).sin(), number(y) - 7.0 - 50.0 * (turn * tau).cos())
}

fn number(text: Str) -> F64 { text.to_float() else panic("{text} isn't a number") }

pub fn point(tab: BrowserTab, dish: Str, turn: F64) {
  (x, y) = place(tab, dish, turn)
  tab.point_at(css(".board"), x, y)
}

pub type Device = mouse | finger

// A point of the table is in the drawing's units, and one of any other element is in pixels.
pub fn put_down(tab: BrowserTab, device: Device, at: (F64, F64), within: Str = ".board") {
  if device is :finger { return tab.finger_down(css(within), at.0, at.1) }
  tab.point_at(css(within), at.0, at.1)
  tab.pointer_down()
}

pub fn move_to(tab: BrowserTab, device: Device, at: (F64, F64), within: Str = ".board") {
  match device {
    :mouse => tab.point_at(css(within), at.0, at.1)
    :finger => tab.finger_move(css(within), at.0, at.1)
  }
}

pub fn lift(tab: BrowserTab, device: Device) {
  if device is :mouse { tab.pointer_up() } else { tab.finger_up() }
}

// Presses at the first of these points, moves through the rest, and lets go.
pub fn press_along(tab: BrowserTab, device: Device, path: [(F64, F64)], within: Str = ".board") {
  put_down(tab, device, path[0], within: within)
  for at in path[1..] { move_to(tab, device, at, within: within) }
  lift(tab, device)
}

pub fn click_on(tab: BrowserTab, dish: Str, turn: F64 = 0.1) {
  press_along(tab, :mouse, [place(tab, dish, turn)])
}

pub fn tap_on(tab: BrowserTab, dish: Str, turn: F64) {
  press_along(tab, :finger, [place(tab, dish, turn)])
}

// Cuts a cake at `turn`, and serves that wedge.
pub fn serve(tab: BrowserTab, icing: Str, turn: F64, winner: Str) {
  click_on(tab, cake(icing), turn: turn)
  click_on(tab, plate(winner))
}

pub fn numbers_of(level: Level) -> Text { "{level.cakes} for {level.winners}" }

// A phone breaks a raffle's label over three lines, so this goes by its place in the row.
pub fn open_raffle(tab: BrowserTab, numbers: Str) {
  at = Level.all.find_where(it => numbers_of(it) == numbers) else panic("{numbers} isn't a raffle")
  tab.click(css("[role=tab]:nth-child({at + 1})"))
}

pub fn sizes(tab: BrowserTab) -> Text { tab.texts(css("main .size")).join(" ") }

pub fn held(tab: BrowserTab) -> Text { tab.texts(css(".held .size")).join("") }

pub fn advice(tab: BrowserTab) -> Text { tab.texts(css(".advice")).join("") }

// Gives the smallest piece, and then what the scorecard says about it.
pub fn score(tab: BrowserTab) -> Text {
  (tab.texts(css(".smallest")) + tab.texts(css(".verdict"))).join(": ")
}

pub fn best(tab: BrowserTab) -> List<Text> { tab.texts(css(".best span")) }

pub fn prizes(tab: BrowserTab) -> List<Text> { tab.texts(css("[role=tab] .sr-only")) }

pub fn suggestion(tab: BrowserTab) -> Text { tab.texts(css(".proposal :is(p, li)")).join(" ") }

pub fn notice(tab: BrowserTab) -> Text { tab.texts(css(".loss-notice p")).join("") }

// How the notice begins, unless nothing could be read.
pub const left_out = "Some of your saved game couldn’t be read, and was left out"

pub fn is_helped(tab: BrowserTab) -> Bool { tab.is_visible("This table has had help.") }

// Choosing a plate goes through its pieces, so this stops at the one that's wanted.
pub fn pick_up(tab: BrowserTab, winner: Str, nth: Int) {
  for _ in 0..nth { tab.press_in(plate(winner), "enter") }
}

// The dishes that these marks lie on.
pub fn marked(tab: BrowserTab, marks: Str) -> Text {
  if tab.count(css(marks)) == 0 { return "" }
  dishes = tab.bounding_boxes(css(".board :is(.doily, .china)"))
  names = tab.texts(css(".board .name"))
  tab.bounding_boxes(css(marks))
    .map(mark => {
      (x, y) = (mark.x + mark.width / 2.0, mark.y + mark.height / 2.0)
      distances = dishes.map(it => (it.x + it.width / 2.0 - x).hypot(it.y + it.height / 2.0 - y))
      names[distances.find(distances.min_by(it => it) else 0.0) else panic("there are dishes")]
    })
    .join(" ")
}

// Players' saves are under this key. It isn't taken from save.stet, so that a change there is
// caught.
const save_key = "progress"

pub fn any_save_in(tab: BrowserTab) -> Text? { tab.stored(:local, save_key) }

pub fn save_in(tab: BrowserTab) -> Text { any_save_in(tab) else panic("there's a save") }

// The text of a damaged save, once it has been put aside.
pub fn unread_in(tab: BrowserTab) -> Text? { tab.stored(:local, "{save_key}.unread") }

// Saves as another tab would. A tab that's frozen, or in the back/forward cache, doesn't hear it.
pub fn put_save(tab: BrowserTab, text: Str?, is_heard: Bool = true) {
  tab.store(:local, save_key, text, is_heard: is_heard)
}

pub fn open_with_save(save: Str?) -> BrowserTab {
  tab = open_blank_tab()
  put_save(tab, save)
  tab.visit("/")
  tab
}

// Opens a raffle with this table, and nothing else saved but any best.
pub fn show(tab: BrowserTab, level: Level, table: Division, best: Division? = none) {
  var saved = Progress()
  saved.open(level)
  if best is some(earlier) { saved.record(level, earlier) }
  saved.record(level, table)
  put_save(tab, json.encode(saved))
  tab.reload()
}

// Serves each wedge by the keys. Its size is in the knife's marks, of which the village has 42.
pub fn serve_marks(tab: BrowserTab, wedges: [(Str, Int, Str)]) {
  for (icing, marks, winner) in wedges {
    tab.press_in(cake(icing), "enter")
    tab.type("Size", "{marks - 1}")
    tab.press_in(plate(winner), "enter")
  }
}

// Serves pieces of a table that hasn't been adjusted, where a crumb is one of the knife's marks.
pub fn serve_pieces(tab: BrowserTab, pieces: [Piece]) {
  for piece in pieces {
    serve_marks(tab, [(cake_name(piece.cake), piece.crumbs, winner_name(piece.plate))])
  }
}

// Serves a wedge of this many marks from each cake to each of the winners who are named with it.
pub fn share(tab: BrowserTab, marks: Int, sharing: [(Text, Text)]) {
  for (icing, winners) in sharing {
    for winner in winners.words() { serve_marks(tab, [(icing, marks, winner)]) }
  }
}

pub fn share_and_adjust(tab: BrowserTab, marks: Int, sharing: [(Text, Text)]) {
  share(tab, marks, sharing)
  tab.click("Adjust the cuts")
}

// Wins second prize in 5 for 7, with 8/35, and then first prize in 3 for 5, which stays open.
pub fn win_twice(tab: BrowserTab) {
  share_and_adjust(tab, 7, nearly_best)
  open_raffle(tab, "3 for 5")
  share_and_adjust(tab, 7, [
    ("Cherry", "Ada Ben Cleo"), ("Lemon", "Ada Dev Elsie"), ("Mint", "Ben Cleo Dev Elsie"),
  ])
}

// In this best division, Gita has three pieces of 5/21.
pub const best_by_hand: List<(Str, Int, Str)> = [
  ("Cherry", 30, "Ada"), ("Cherry", 12, "Ben"),
  ("Lemon", 30, "Cleo"), ("Lemon", 12, "Dev"),
  ("Mint", 18, "Ben"), ("Mint", 14, "Elsie"), ("Mint", 10, "Gita"),
  ("Blueberry", 18, "Dev"), ("Blueberry", 14, "Finn"), ("Blueberry", 10, "Gita"),
  ("Orange", 16, "Elsie"), ("Orange", 16, "Finn"), ("Orange", 10, "Gita"),
]
