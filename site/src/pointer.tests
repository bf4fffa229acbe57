import math { tau }
import random
import test_tabs { BrowserTab, css, open_tab, wait }
import ./division { Division }
import ./game { Game }
import ./helpers { five_for_seven }
import ./page_helpers {
  Device, advice, any_save_in, cake, click_on, held, lift, move_to, open_raffle, open_window,
  pick_up, place, plate, point, press_along, put_down, serve, serve_marks, sizes, tap_on,
}
import ./words

with test_tabs

fn drag(tab: BrowserTab, from: Str, turn: F64, to: Str) {
  press_along(tab, :mouse, [place(tab, from, turn), place(tab, to, 0.1)])
}

test "one drag cuts a wedge and serves it, and leaves nothing held" {
  tab = open_tab("/")
  drag(tab, cake("Mint"), 0.333, plate("Finn"))
  expect tab.name_of(plate("Finn")) == "Finn’s plate, 1/3 mint, needs 8/21"
  expect tab.count(css(".held .icing")) == 0
  drag(tab, plate("Finn"), 0.2, plate("Ada"))
  expect tab.name_of(plate("Ada")) == "Ada’s plate, 1/3 mint, needs 8/21"
  drag(tab, plate("Ada"), 0.2, cake("Mint"))
  expect sizes(tab) == ""
}

test "a wedge that has been sized keeps its size when it's dragged" {
  tab = open_tab("/")
  click_on(tab, cake("Mint"), turn: 0.5)
  tab.click("Larger")
  drag(tab, cake("Mint"), 0.2, plate("Ben"))
  expect tab.name_of(plate("Ben")) == "Ben’s plate, 11/21 mint, needs 4/21"
}

test "a drag moves the piece that's pressed, and not one that was held before" {
  tab = open_tab("/")
  serve(tab, "Mint", 0.5, "Ada")
  click_on(tab, cake("Lemon"), turn: 0.333)
  drag(tab, plate("Ada"), 0.2, plate("Ben"))
  expect tab.name_of(plate("Ben")) == "Ben’s plate, 1/2 mint, needs 3/14" and sizes(tab) == "1/2"
}

test "Escape or Undo in the middle of a drag leaves nothing to drop" {
  tab = open_tab("/")
  serve(tab, "Mint", 0.5, "Ada")
  put_down(tab, :mouse, place(tab, plate("Ada"), 0.2))
  move_to(tab, :mouse, place(tab, plate("Ben"), 0.1))
  tab.press(each("escape", "ctrl+z"))
  tab.pointer_up()
  expect tab.name_of(plate("Ben")) == "Ben’s plate, empty, needs 5/7"
  expect tab.count(css(".held .icing")) == 0
}

test "a finger drags a wedge on a phone, and a second finger doesn't steal it" {
  tab = open_tab("/")
  tab.resize(390, 900)
  put_down(tab, :finger, place(tab, cake("Cherry"), 0.5))
  move_to(tab, :finger, place(tab, plate("Ben"), 0.1))
  (x, y) = place(tab, cake("Lemon"), 0.2)
  tab.finger_down(css(".board"), x, y, finger: 2)
  tab.finger_up(finger: 2)
  tab.finger_up()
  expect tab.name_of(plate("Ben")) == "Ben’s plate, 1/2 cherry, needs 3/14" and sizes(tab) == "1/2"
}

test "an interrupted drag serves nothing, and a tap can finish it" {
  tab = open_tab("/")
  put_down(tab, :finger, place(tab, cake("Cherry"), 0.5))
  move_to(tab, :finger, place(tab, plate("Ben"), 0.1))
  tab.cancel_touch()
  expect tab.name_of(plate("Ben")) == "Ben’s plate, empty, needs 5/7"
  tap_on(tab, plate("Dev"), 0.1)
  expect tab.name_of(plate("Dev")) == "Dev’s plate, 1/2 cherry, needs 3/14"
}

test "a finger scrolls from an empty plate, and the wedge stays in the hand" {
  tab = open_tab("/")
  tab.resize(390, 700)
  tap_on(tab, cake("Cherry"), 0.5)
  top = tab.bounding_box(css("h1")).y
  press_along(tab, :finger, [place(tab, plate("Ben"), 0.0), place(tab, cake("Lemon"), 0.1)])
  expect tab.bounding_box(css("h1")).y < top
  expect held(tab) == "1/2" and tab.count(css(".eater")) == 0
}

test "a click cuts just the wedge that was shown, even close to halfway between two marks" {
  set_time_limit(120s)
  tab = open_tab("/")
  tab.resize(390, 900)
  for step in 0..12 {
    point(tab, cake("Lemon"), 0.55 + F64(step) * 0.002)
    shown = tab.texts(css(".aim"))
    tab.pointer_down()
    tab.pointer_up()
    expect tab.texts(css(".held .size")) == shown
    tab.press("escape")
    wait(1s)
  }
}

test "a right click cuts nothing, and the knife's tag goes when the pointer leaves the table" {
  tab = open_tab("/")
  point(tab, cake("Lemon"), 0.333)
  expect tab.texts(css(".aim")) == ["1/3"] and not tab.is_visible("Cut me")
  tab.right_click(cake("Lemon"))
  expect sizes(tab) == "" and tab.count(css(".aim")) == 1
  tab.hover(css("h1"))
  expect tab.count(css(".aim")) == 0 and tab.is_visible("Cut me")
}

test "a double click on a piece picks it up, and it stays in the hand" {
  tab = open_tab("/")

  // The piece is wide enough to be under the middle of the plate and its name, which is clicked.
  serve(tab, "Cherry", 0.714, "Ada")
  wait(1s)
  tab.double_click(plate("Ada"))
  expect held(tab) == "5/7"
}

test "two quick taps on a piece pick it up, and then let it go" {
  tab = open_window(1280, 800, true)
  tap_on(tab, cake("Cherry"), 0.167)
  tap_on(tab, plate("Ada"), 0.1)
  wait(1s)
  tap_on(tab, plate("Ada"), 0.1)
  expect held(tab) == "1/6"
  wait(100ms)
  tap_on(tab, plate("Ada"), 0.1)
  expect held(tab) == "" and sizes(tab) == "1/6"
}

test "a double click on a plate serves the wedge, and doesn't pick it up again" {
  tab = open_tab("/")
  click_on(tab, cake("Mint"), turn: 0.5)
  tab.double_click(plate("Ada"))
  expect sizes(tab) == "1/2" and tab.count(css(".held .icing")) == 0
}

test "a tap that trembles still serves the held wedge, and doesn't drag the piece under it" {
  tab = open_tab("/")
  tab.resize(390, 900)
  serve(tab, "Mint", 0.5, "Ada")
  tap_on(tab, cake("Lemon"), 0.215)
  (x, y) = place(tab, plate("Ada"), 0.25)
  press_along(tab, :finger, [(x, y), (x, y + 13.0)])
  expect tab.name_of(plate("Ada")) == "Ada’s plate, 1/2 mint and 3/14 lemon, has 5/7 ✓"
  expect tab.count(css(".held .icing")) == 0
}

test "after a finger has scrolled from one plate, a screen reader's click serves the one it names" {
  tab = open_tab("/")
  tab.resize(390, 700)
  tab.fire_event(cake("Mint"), "click")
  press_along(tab, :finger, [place(tab, plate("Ben"), 0.0), place(tab, cake("Lemon"), 0.1)])
  tab.fire_event(plate("Dev"), "click")
  expect tab.texts(css(".eater")) == ["Dev"]
}

test "a mouse that's pressed on a plate and let go somewhere else serves nothing" {
  tab = open_tab("/")
  click_on(tab, cake("Mint"), turn: 0.5)
  drag(tab, plate("Ada"), 0.2, plate("Gita"))
  expect tab.count(css(".eater")) == 0 and held(tab) == "1/2"
}

type Ending = in_place | on_same_dish | elsewhere | interrupted

// Presses on Ben's empty plate, where there's nothing to drag.
fn press_and_end(tab: BrowserTab, device: Device, ending: Ending) {
  put_down(tab, device, place(tab, plate("Ben"), 0.0))
  match ending {
    :in_place => {}
    :on_same_dish => move_to(tab, device, place(tab, plate("Ben"), 0.1))
    :elsewhere => move_to(tab, device, place(tab, cake("Lemon"), 0.1))
    :interrupted if device is :finger => return tab.cancel_touch()
    :interrupted => move_to(tab, device, (-5.0, -5.0))
  }

  lift(tab, device)
}

test "however a press ends, it serves its own plate or none, and the next click starts afresh" {
  set_time_limit(120s)
  tab = open_tab("/")
  (device, ending) = (each(Device.all), each(Ending.all))
  tab.fire_event(cake("Mint"), "click")
  press_and_end(tab, device, ending)

  served: List<Text> = if ending is (:in_place | :on_same_dish) { ["Ben"] } else { [] }
  expect tab.texts(css(".eater")) == served

  tab.fire_event(cake("Orange"), "click")
  tab.fire_event(plate("Dev"), "click")
  expect tab.texts(css(".eater")) == served + ["Dev"]
  expect tab.name_of(plate("Dev")) == "Dev’s plate, 1/2 orange, needs 3/14"
}

// On a tablet, a pen isn't a finger, but it ends with a touchend as one does. A test has no pen, so
// this fires a pen's events. They have no position, which puts them on the cloth.
test "a pen's tap counts, though its click is prevented" {
  tab = open_tab("/")
  click_on(tab, cake("Mint"), turn: 0.5)
  expect tab.count(css(".held .icing")) == 1
  for event in ["pointerdown", "pointerup", "touchend"] { tab.fire_event(css(".board"), event) }
  expect tab.count(css(".held .icing")) == 0
}

test "a double tap serves once, and the next wedge can be cut and served at once" {
  tab = open_tab("/")
  tap_on(tab, cake("Cherry"), 0.167)
  tap_on(tab, plate("Ada"), 0.1)
  wait(100ms)
  tap_on(tab, plate("Ada"), 0.1)
  expect held(tab) == ""
  tap_on(tab, cake("Cherry"), 0.333)
  tap_on(tab, plate("Ben"), 0.1)
  expect sizes(tab) == "1/6 1/6" and tab.texts(css(".eater")) == ["Ada", "Ben"]
  wait(1s)
  tap_on(tab, plate("Ben"), 0.1)
  expect held(tab) == "1/6"
}

fn hold_key(tab: BrowserTab, dish: Str, key: Str, repeats: Int) {
  tab.focus(dish)
  tab.key_down(key)
  for _ in 0..repeats { tab.key_repeat(key) }
  tab.key_up(key)
}

test "a held Enter serves once, and another press picks the piece up" {
  tab = open_tab("/")
  click_on(tab, cake("Cherry"), turn: 0.167)
  hold_key(tab, plate("Ada"), "enter", 5)
  expect tab.name_of(plate("Ada")) == "Ada’s plate, 1/6 cherry, needs 23/42" and held(tab) == ""
  tab.press("enter")
  expect held(tab) == "1/6"
}

test "every tap counts, unless a tap has served that plate in the last 400 ms" {
  set_time_limit(5m)
  tab = open_tab("/")
  (icings, winners) = (["Cherry", "Lemon"], ["Ada", "Ben"])
  var rng = random.new(each(1, 2)), expected = Game(Division(five_for_seven))
  var now = 0, served_at = [-400, -400]
  for _ in 0..60 {
    pause = [0, 0, 150, 300, 450][rng.below(5)]
    wait(Duration.from_ms(pause))
    now += pause
    at = rng.below(2)
    if rng.below(3) == 0 {
      turn = F64(45 - expected.division.left_of(at)) / 42.0
      tap_on(tab, cake(icings[at]), turn)
      expected.choose_cake(at, turn)
    } else {
      // This is on the plate's first piece, if it has one.
      tap_on(tab, plate(winners[at]), 0.03)
      if now - served_at[at] >= 400 {
        before = copy expected.division
        first = before.pieces.first_where(piece => piece.plate == at)
        expected.choose_plate(at, pointed_cake: first?.cake)
        if expected.division != before { served_at[at] = now }
      }
    }

    table = expected.division
    expect held(tab) == (expected.held_size().map(size => words.amount(table, size)) else "")
    for number, name in winners {
      expect tab.name_of(plate(name)) == words.plate_label(table, number)
    }
  }
}

test "the 400 ms run from the tap that served, and not from one that was ignored" {
  tab = open_tab("/")
  tap_on(tab, cake("Cherry"), 0.167)
  tap_on(tab, plate("Ada"), 0.1)
  wait(380ms)
  tap_on(tab, plate("Ada"), 0.1)
  expect held(tab) == ""
  wait(30ms)
  tap_on(tab, plate("Ada"), 0.1)
  expect held(tab) == "1/6"
}

test "a tap counts at once on a plate that refused the last, or on another raffle's plate" {
  tab = open_tab("/")
  serve_marks(tab, [("Mint", 7, "Ada")])
  open_raffle(tab, "3 for 5")
  serve_marks(tab, [("Mint", 30, "Ada")])
  for turn in [0.5, 0.25] {
    tap_on(tab, cake("Cherry"), turn)
    tap_on(tab, plate("Ada"), 0.1)
  }

  expect sizes(tab) == "3/4 1/4" and held(tab) == ""
  open_raffle(tab, "5 for 7")
  tap_on(tab, plate("Ada"), 0.1)
  expect held(tab) == "1/6"
}

test "whatever is held, the repeats of Enter or Space change nothing on any dish" {
  set_time_limit(120s)
  tab = open_tab("/")
  tab.resize(390, 600)
  key = each("enter", "space")

  // These cut, serve, pick up, pass, find an empty plate, pick up and put back.
  (cherry, ada, ben) = (cake("Cherry"), plate("Ada"), plate("Ben"))
  for dish in [cherry, ada, ada, ben, ada, ben, cherry] {
    tab.focus(dish)
    before = tab.screen()
    tab.key_down(key)
    (pressed, board) = (tab.screen(), tab.bounding_box(css(".board")))
    tab.key_repeat(key)
    tab.key_up(key)
    expect pressed != before and tab.screen() == pressed
    expect tab.bounding_box(css(".board")) == board
  }
}

test "a held arrow key goes on sizing the wedge" {
  tab = open_tab("/")
  click_on(tab, cake("Cherry"), turn: 0.167)
  hold_key(tab, cake("Cherry"), "right", 5)
  expect held(tab) == "13/42"
}

test "a serve that slips on the plate's own piece still serves, and that piece can be dragged off" {
  device = each(Device.all)
  tab = open_window(1280, 800, device is :finger)
  serve_marks(tab, [("Cherry", 7, "Ada")])
  click_on(tab, cake("Lemon"), turn: 0.167)
  (x, y) = place(tab, plate("Ada"), 0.08)
  units_a_pixel = 150.0 / tab.bounding_box("{plate("Ada")} .china").width
  press_along(tab, device, [(x, y), (x, y + each(12.0, 20.0) * units_a_pixel)])
  expect tab.name_of(plate("Ada")) == "Ada’s plate, 1/6 cherry and 1/6 lemon, needs 8/21"
  click_on(tab, cake("Mint"), turn: 0.167)
  press_along(tab, device, [(x, y), place(tab, plate("Ben"), 0.1)])
  expect tab.name_of(plate("Ben")) == "Ben’s plate, 1/6 cherry, needs 23/42"
  expect tab.name_of(cake("Mint")) == "Mint cake, whole"
}

// A point on the plate, which may be on a piece, on the china or on the name below.
fn drawn_point(edit rng: random.Rng, middle: (F64, F64)) -> (F64, F64) {
  (x, y) = middle
  if rng.below(5) == 0 { return (x + 60.0 * rng.float() - 30.0, y + 100.0) }
  (angle, distance) = (tau * rng.float(), 65.0 * rng.float())
  (x + distance * angle.sin(), y + distance * angle.cos())
}

test "with something to serve, any press that stays on its plate does what a click does" {
  set_time_limit(5m)
  (device, width) = each((Device.mouse, 1280), (Device.finger, 1280), (Device.finger, 390))
  tab = open_window(width, 800, device is :finger)

  // Ada has a piece, Ben has none, and Cleo has no room.
  serve_marks(tab, [("Cherry", 21, "Ada"), ("Mint", 40, "Cleo"), ("Orange", 7, "Dev")])
  table = any_save_in(tab)
  var rng = random.new(1)
  for winner in ["Ada", "Ben", "Cleo"] {
    middle = (place(tab, plate(winner), 0.0).0, place(tab, plate(winner), 0.25).1)
    for holds_wedge in [true, false, true, false] {
      path = List.filled_by(2 + rng.below(2), _ => drawn_point(edit rng, middle))
      outcomes = [1, path.size].map(points => {
        if holds_wedge { tab.press_in(cake("Lemon"), "enter") } else { pick_up(tab, "Dev", 1) }
        wait(1s)
        press_along(tab, device, path[..points])
        saved = any_save_in(tab)
        outcome = (saved, held(tab), advice(tab), tab.bounding_box(css(".board")))
        tab.press(if saved == table { "escape" } else { "ctrl+z" })
        outcome
      })

      expect (outcomes[0].0 == table) == (winner == "Cleo")
      expect outcomes[1] == outcomes[0]
    }
  }
}
