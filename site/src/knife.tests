import ./helpers { shared, three_for_five }

test "the knife stops at the nearest mark, counting from the last cut" {
  var division = Division(three_for_five)
  expect wedge_at(division, 0, 0.26) == 5
  division.serve(0, 0, 5)
  expect wedge_at(division, 0, 0.59) == 7
  expect wedge_at(division, 0, 0.251) == 1
}

test "pointing at the gap takes the rest, until there's none" {
  var division = Division(three_for_five)
  division.serve(0, 0, 13)
  expect wedge_at(division, 0, 0.1) == 7 and first_wedge(division, 0) == 7
  division.serve(0, 1, 7)
  expect wedge_at(division, 0, 0.1) is none and first_wedge(division, 0) is none
}

test "the knife also stops between marks, at what a plate is owed" {
  // A cake now has 60 crumbs, the marks are 3 apart, and the first plate is owed 36 - 29.
  division = shared(three_for_five, [[0]]).recut(12, [29]) else panic("it fits")
  expect stops(division, 11) == [3, 6, 7, 9, 11]
}
