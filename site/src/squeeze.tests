import ./helpers { shared, three_for_five, village_row }

test "a cake in four pieces pinches them to a quarter" {
  squeeze = tightest(shared(three_for_five, [[0, 1, 2, 3], [0, 1, 4], [2, 3, 4]]))
  expect squeeze.cakes == [false, true, true] and squeeze.plates.all(is_member => is_member)
  expect (squeeze.owed, squeeze.pinched) == (5, 4)
}

test "cutting in a row leaves a seventh" {
  squeeze = tightest(village_row)
  expect not squeeze.is_hopeless()
  expect squeeze.owed == squeeze.pinched
}

test "an empty plate is hopeless, and so is a cake for one" {
  expect tightest(shared(three_for_five, [])).is_hopeless()
  expect tightest(shared(three_for_five, [[0, 1], [1, 2], [2, 3]])).is_hopeless()
  expect tightest(shared(three_for_five, [[0], [0, 1, 2], [2, 3, 4]])).is_hopeless()
}
