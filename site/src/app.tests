import test_tabs { css, open_tab, wait }
import ./page_helpers {
  advice, best, cake, click_on, open_raffle, place, plate, point, score, serve, serve_marks, sizes,
  suggestion,
}

with test_tabs

test "the page opens on five whole cakes and seven empty plates" {
  tab = open_tab("/")
  expect tab.texts(css("h2")) == ["The village raffle"]
  expect tab.texts(css(".stand .caption")) == List.filled(5, "whole")
  expect tab.texts(css(".plate .caption")) == List.filled(7, "needs 5/7")
  expect tab.count(css(".icing")) == 5
}

test "README.md's short game plays as it's shown, though the fifths are only rough" {
  set_time_limit(120s)
  tab = open_tab("/")
  open_raffle(tab, "3 for 5")
  fifth = each(0.17, 0.23)
  for (icing, winners) in [
    ("Cherry", "Ada Ben Cleo"), ("Lemon", "Ada Dev Elsie"), ("Mint", "Ben Cleo Dev"),
  ] {
    for at, winner in winners.words().list() { serve(tab, icing, F64(at + 1) * fifth, winner) }
  }

  tab.click("Adjust the cuts")
  expect tab.texts(css(".plate .caption")) == List.filled(5, "has 3/5 ✓")
  expect score(tab) == "1/5: Fair shares. Third prize!"
  tab.click("Suggest a change")
  expect suggestion(tab) == "Elsie joins the cherry cake, for a score of 1/4."
  click_on(tab, plate("Ada"), turn: 0.1)
  tab.click("Split it")
  click_on(tab, plate("Elsie"))
  tab.click("Adjust the cuts")
  expect score(tab) == "1/4: Fair shares. First prize!" and best(tab) == ["Your best: 1/4"]
  expect advice(tab) == "Nobody gets a sliver! No way of cutting these cakes can beat 1/4."
}

test "pointing at a cake shows the wedge, and two clicks serve it" {
  tab = open_tab("/")
  point(tab, cake("Lemon"), 0.285)
  expect tab.texts(css(".aim")) == ["2/7"]
  serve(tab, "Lemon", 0.285, "Ben")
  serve(tab, "Lemon", 0.785, "Cleo")
  serve(tab, "Mint", 0.5, "Cleo")
  expect tab.name_of(cake("Lemon")) == "Lemon cake, 3/14 left"
  expect tab.name_of(plate("Ben")) == "Ben’s plate, 2/7 lemon, needs 3/7"
  expect tab.name_of(plate("Cleo")) == "Cleo’s plate, 1/2 lemon and 1/2 mint, 2/7 too much"
  expect tab.texts(css(".plate .caption"))[..3] == ["needs 5/7", "needs 3/7", "2/7 too much"]
  expect tab.texts(css(".eater")) == ["Ben", "Cleo", "Cleo"]
  expect sizes(tab) == "2/7 1/2 1/2"
}

test "the plate that a wedge would just fill lights up" {
  tab = open_tab("/")
  serve(tab, "Lemon", 0.285, "Ben")
  point(tab, cake("Mint"), 0.43)
  expect tab.texts(css(".fits .name")) == ["Ben"]
  point(tab, cake("Mint"), 0.5)
  expect tab.count(css(".fits")) == 0
}

test "the piece that's clicked moves to another plate, or goes back to its cake" {
  tab = open_tab("/")
  serve(tab, "Lemon", 0.285, "Ben")
  serve(tab, "Mint", 0.5, "Ben")
  click_on(tab, plate("Ben"), turn: 0.6)
  click_on(tab, plate("Gita"))
  expect tab.name_of(plate("Gita")) == "Gita’s plate, 1/2 mint, needs 3/14"
  click_on(tab, plate("Ben"), turn: 0.2)
  click_on(tab, cake("Lemon"))
  expect tab.name_of(cake("Lemon")) == "Lemon cake, whole" and sizes(tab) == "1/2"
}

test "a wedge can be cut, sized and served by keys alone" {
  tab = open_tab("/")
  tab.press_in(cake("Cherry"), "enter")
  for _ in 0..10 { tab.press("right") }
  tab.press("left")
  tab.press_in(plate("Ada"), "space")
  expect tab.name_of(plate("Ada")) == "Ada’s plate, 5/7 cherry, has 5/7 ✓"
  expect tab.count(css(".face[data-mood=pleased]")) == 1
}

test "the Up and Down arrows size a wedge too" {
  tab = open_tab("/")
  tab.press_in(cake("Cherry"), "enter")
  expect sizes(tab) == "1/2"
  for (key, size) in [("up", "11/21"), ("up", "23/42"), ("down", "11/21")] {
    tab.press(key)
    expect sizes(tab) == size
  }
}

test "a plate that's one mark short or one mark over doesn't look even" {
  tab = open_tab("/")
  serve_marks(tab, [("Cherry", 29, "Ada"), ("Lemon", 30, "Ben"), ("Mint", 31, "Cleo")])
  expect tab.texts(css(".plate.even .name")) == ["Ben"]
  expect tab.texts(css(".plate.over .name")) == ["Cleo"]
}

test "a winner who's handed a sliver looks it" {
  tab = open_tab("/")
  serve(tab, "Lemon", 0.143, "Ada")
  serve(tab, "Mint", 0.167, "Ben")
  expect tab.attribute("{plate("Ada")} .face", "data-mood") == "slighted"
  expect tab.attribute("{plate("Ben")} .face", "data-mood") == "waiting"
}

test "a winner with too much is startled, unless some of it is a sliver" {
  tab = open_tab("/")
  serve_marks(tab, [("Cherry", 21, "Ada"), ("Lemon", 14, "Ada")])
  expect tab.texts("{plate("Ada")} .caption") == ["5/42 too much"]
  expect tab.attribute("{plate("Ada")} .face", "data-mood") == "startled"
  serve_marks(tab, [("Mint", 6, "Ada")])
  expect tab.texts("{plate("Ada")} .caption") == ["11/42 too much"]
  expect tab.attribute("{plate("Ada")} .face", "data-mood") == "slighted"
}

test "wedges are drawn joined up on their plate, each as wide as its size" {
  tab = open_tab("/")
  serve(tab, "Mint", 0.333, "Ben")
  serve(tab, "Lemon", 0.167, "Ben")
  wait(2s)
  (x, y) = (place(tab, plate("Ben"), 0.0).0, place(tab, plate("Ben"), 0.25).1)

  // The lemon wedge has turned, to run from a third of the way round to the bottom.
  lemon = css(".icing[fill='#fbdf68'][d^='M{x.to_fixed(2)} {y.to_fixed(2)}']")
  outline = tab.attribute(lemon, "d") else ""
  expect outline.contains("L{(x + 53.69).to_fixed(2)} {(y + 31.0).to_fixed(2)}A")
  expect outline.ends_with("{x.to_fixed(2)} {(y + 62.0).to_fixed(2)}Z")
}

test "a cake's caption leaves out the wedge that's being held" {
  tab = open_tab("/")
  expect tab.is_visible("Cut me")
  click_on(tab, cake("Lemon"), turn: 0.333)
  expect tab.texts(css(".stand .caption"))[..2] == ["whole", "2/3 left"]
  expect not tab.is_visible("Cut me")
}

test "the hardest raffle fits a small phone, and a laptop without scrolling" {
  tab = open_tab("/")
  open_raffle(tab, "8 for 13")
  serve(tab, "Lemon", 0.5, "Mo")
  click_on(tab, plate("Mo"))
  table = tab.bounding_box(css(".cloth"))
  expect table.y + table.height <= 800.0
  tab.resize(320, 640)
  expect not tab.overflows_horizontally(css("html"))
}

test "no steps at random make the page panic" {
  set_time_limit(120s)
  tab = open_tab("/")
  serve(tab, "Lemon", 0.5, "Ada")
  tab.run_random_steps(80)
}

test "a screen reader's clicks, which have no position, cut and serve" {
  tab = open_tab("/")
  tab.fire_event(cake("Mint"), "click")
  tab.fire_event(plate("Dev"), "click")
  expect tab.name_of(plate("Dev")) == "Dev’s plate, 1/2 mint, needs 3/14"
}

test "the outline on a plate is one share, and a wedge that's dragged there turns to its place" {
  tab = open_tab("/")
  (x, y) = (place(tab, plate("Ben"), 0.0).0, place(tab, plate("Ben"), 0.25).1)

  // Five sevenths of the way round is 60.45 to the left of the middle, and 13.8 below it.
  share = tab.attribute("{plate("Ben")} .share", "d") else ""
  expect share.ends_with("{(x - 60.446).to_fixed(2)} {(y + 13.796).to_fixed(2)}Z")
  serve(tab, "Mint", 0.5, "Ben")
  point(tab, cake("Lemon"), 0.167)
  tab.pointer_down()
  point(tab, plate("Ben"), 0.1)
  wait(2s)

  // It hovers 8 above the plate, and begins at the bottom, where the mint ends.
  held = tab.attribute(css(".held .icing"), "d") else ""
  across = x.to_fixed(2)
  expect held.starts_with("M{across} {(y - 8.0).to_fixed(2)}L{across} {(y + 54.0).to_fixed(2)}A")
}

test "in a narrow window, the dock doesn't hide the plate that Tab has reached" {
  tab = open_tab("/")
  tab.resize(800, 660)
  tab.press_in(cake("Orange"), "enter")
  for _ in 0..7 { tab.press("tab") }
  expect tab.is_focused(plate("Gita"))
  expect not tab.bounding_box(plate("Gita")).overlaps(tab.bounding_box(css(".dock")))
}

test "every dish that Tab reaches is in full view, in a window of any shape" {
  set_time_limit(120s)
  tab = open_tab("/")
  (width, height) = each((320, 560), (390, 660), (740, 340), (853, 480), (1280, 500))
  open_raffle(tab, "8 for 13")
  tab.resize(width, height)

  // The dock is at its tallest with the knife out, and the longest advice that goes with it.
  serve_marks(tab, [("Blueberry", 52, "Ada")])
  tab.press_in(cake("Cherry"), "enter")
  tab.press_in(cake("Blueberry"), "enter")
  expect tab.is_visible("Size") and tab.has_text(css(".advice"), "has all been served")
  for key in ["tab", "shift+tab"] {
    for _ in 0..17 {
      tab.press(key)
      dish = tab.bounding_box(css(".board :focus"))
      expect dish.y >= -1.0 and dish.y + dish.height <= F64(height) + 1.0
      expect not dish.overlaps(tab.bounding_box(css(".dock")))
    }
  }
}
