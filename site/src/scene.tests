import ./helpers { three_for_five }

const places = Layout(three_for_five, 5)

fn partly_served() -> Division {
  var division = Division(three_for_five)
  division.serve(1, 4, 5)
  division.serve(1, 2, 15)
  division.serve(0, 4, 10)
  division
}

test "pieces join on their plate, and the rest of each cake stays on its stand" {
  expect wedges(partly_served(), :empty, places)
      .map(wedge => (wedge.cake, wedge.sector, wedge.label))
    == [
      (0, Sector { center: places.cakes[0], start: 0.5, sweep: 0.5 }, ""),
      (2, Sector { center: places.cakes[2], start: 0.0, sweep: 1.0 }, ""),
      (1, Sector { center: places.plates[2], start: 0.0, sweep: 0.75 }, "3/4"),
      (1, Sector { center: places.plates[4], start: 0.0, sweep: 0.25 }, "1/4"),
      (0, Sector { center: places.plates[4], start: 0.25, sweep: 0.5 }, "1/2"),
    ]
}

test "a stand shows where each piece was cut from" {
  expect gaps(partly_served(), places, 1)
      .map(gap => (gap.plate, gap.sector.start, gap.sector.sweep))
    == [(4, 0.0, 0.25), (2, 0.25, 0.75)]
}

test "a wedge that has been cut is lifted out of what's left" {
  [rest, cut] = wedges(partly_served(), :wedge(0, 5), places)[..2] else panic("there are two")
  expect (rest.sector.start, rest.sector.sweep, rest.is_held) == (0.75, 0.25, false)
  expect (cut.sector.start, cut.sector.sweep, cut.is_held, cut.label) == (0.5, 0.25, true, "1/4")
}
