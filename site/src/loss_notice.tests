import test_tabs { css, wait }
import ./levels { Level }
import ./page_helpers { left_out, notice, open_with_save, put_save, serve, serve_marks }

with test_tabs

test "with nothing saved, there's no notice" { expect notice(open_with_save(none)) == "" }

test "the notice stays until it's dismissed, and only new damage brings it back" {
  damaged = `{"attempts":{"barn_dance":7}}`
  tab = open_with_save(damaged)
  wait(10m)
  expect notice(tab) == "{left_out}: your table for the barn dance."
  tab.click("Dismiss")
  serve_marks(tab, [("Cherry", 7, "Ada")])
  expect notice(tab) == ""
  put_save(tab, damaged)
  put_save(tab, `{"attempts":{"elevenses":{"best":7}}}`)
  expect notice(tab)
    == "{left_out}: your tables for Elevenses and the barn dance, and your best for Elevenses."
}

test "the longest notice names all ten raffles, and covers nothing" {
  entries = Level.all.map(level => "\"{level.name}\":\{\"best\":7}")
  tab = open_with_save("\{\"attempts\":\{{entries.join(",")}}}")
  tab.resize(each(1280, 390), 800)
  expect Level.all.all(level => notice(tab).contains(level.title[1..]))
  for part in [".masthead", ".board", ".dock", ".scorecard"] {
    expect not tab.bounding_box(css(".loss-notice")).overlaps(tab.bounding_box(css(part)))
  }

  serve(tab, "Cherry", 0.25, "Ada")
  expect not tab.overflows_horizontally(css("html")) and tab.texts(css(".eater")) == ["Ada"]
}
