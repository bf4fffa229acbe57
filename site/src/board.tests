import random
import test_tabs { BrowserTab, css, open_tab, wait }
import ./division { Division }
import ./levels { Level }
import ./page_helpers { cake, held, open_raffle, place, plate, point, serve_marks, show, sizes }
import ./village { Icing }
import ./words

with test_tabs

// This goes by what the browser has drawn, and not by the page's own idea of a text's size.
fn expect_no_overlaps(tab: BrowserTab, within: Str = "main") {
  drawn = tab.bounding_boxes(css("{within} :is(.size, .aim rect)"))
  names = tab.bounding_boxes(css("{within} :is(.name, .caption, .eater)"))
  for at, size in drawn {
    expect (drawn[..at] + names).first_where(other => other.overlaps(size)) is none
  }
}

test "the sizes of two thin pieces don't overlap" {
  tab = open_tab("/")
  tab.resize(each(1280, 390), 800)
  serve_marks(tab, [("Cherry", 2, "Ada"), ("Lemon", 2, "Ada")])
  wait(1s)
  expect_no_overlaps(tab)
  expect sizes(tab).starts_with("1/21")
}

test "of nine small pieces, one shows its size, and so does each that's picked up" {
  set_time_limit(120s)
  tab = open_tab("/")
  open_raffle(tab, "9 for 11")
  tab.resize(each(1280, 390), 800)
  tab.set_reduced_motion(true)
  for icing in Icing.all.map(it => words.capitalized(it.name)) {
    serve_marks(tab, [(icing, 1, "Ada"), (icing, 4, "Ben")])
  }

  expect_no_overlaps(tab)
  for (winner, size) in [("Ada", "1/44"), ("Ben", "1/11")] {
    expect sizes(tab).contains(size)
    for icing in Icing.all {
      expect tab.name_of(plate(winner)).contains("{size} {icing.name}")
      tab.press_in(plate(winner), "enter")
      expect tab.texts(css(".held .size")) == [size]
      expect_no_overlaps(tab)
    }

    tab.press("escape")
  }
}

// Most plates get a thin piece of most cakes, and a few get a wide one.
fn crowded(level: Level, seed: Int) -> Division {
  var rng = random.new(u32(seed)), table = Division(level.raffle())
  for to in 0..level.winners {
    for from in 0..level.cakes {
      most = if rng.below(5) == 0 { table.whole() / 4 } else { 3 }
      _ = table.serve(from, to, 1 + rng.below(most)) catch _ { continue }
    }
  }

  table
}

test "in every raffle, a crowded table shows the held and the smallest sizes, and none overlaps" {
  set_time_limit(120s)
  tab = open_tab("/")
  width = each(1280, 520, 390)
  tab.resize(width, 800)
  tab.set_reduced_motion(true)
  for level in Level.all {
    table = crowded(level, width)
    show(tab, level, table)
    for piece in table.pieces[..2] {
      tab.press_in(plate("Ada"), "enter")
      expect_no_overlaps(tab)
      expect tab.texts(css(".held .size")) == [words.amount(table, piece.crumbs)]
      var unclaimed = tab.texts(css(".size"))
      for at in 0..level.winners {
        least = table.pieces.filter(it => it.plate == at).map(it => it.crumbs).min() else continue
        _ = unclaimed.remove(unclaimed.find(words.amount(table, least)) else panic("it's left out"))
      }
    }
  }
}

test "every best division shows all its sizes, on the table and as the answer" {
  set_time_limit(120s)
  tab = open_tab("/")
  tab.resize(each(1280, 390), 800)
  tab.set_reduced_motion(true)
  for level in Level.all {
    table = level.answer()
    show(tab, level, table)
    for button in ["Hint", "Another hint", "Another hint", "Show the answer"] { tab.click(button) }
    for drawing in ["main", ".answer"] {
      expect_no_overlaps(tab, within: drawing)
      expect tab.count(css("{drawing} .size")) == table.pieces.size
    }
  }
}

test "a size keeps off the names while its wedge is aimed, cut, dragged or gliding" {
  set_time_limit(120s)
  tab = open_tab("/")
  tab.resize(each(1280, 390), 900)
  serve_marks(tab, [("Orange", 17, "Ada"), ("Orange", 5, "Elsie"), ("Mint", 1, "Ada")])
  tab.press_in(cake("Orange"), "enter")
  tab.type("Size", "0")
  wait(1s)
  for step in 0..12 {
    point(tab, cake("Orange"), 0.56 + F64(step) * 0.04)
    expect tab.count(css(".aim")) == 1
    expect_no_overlaps(tab)
  }

  tab.press("escape")
  point(tab, plate("Ada"), 0.2)
  tab.pointer_down()
  (x, y) = place(tab, plate("Ada"), 0.5)
  for step in 0..12 {
    tab.point_at(css(".board"), x + F64(step) * 8.0, y + F64(step) * 12.0)
    wait(100ms)
    expect held(tab) == "17/42"
    expect_no_overlaps(tab)
  }
}
