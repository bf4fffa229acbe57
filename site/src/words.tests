import ./helpers { shared, three_for_five }

// A cake has 2000 crumbs here, and a share is 1200.
fn with_one_piece(crumbs: Int) -> Division {
  shared(three_for_five, [[0]]).recut(400, [crumbs]) else panic("it fits")
}

test "a plate gets its tick only for an exact share, however fine the crumbs are" {
  expect plate_caption(with_one_piece(1199), 0) == "needs 1/2000"
  expect plate_caption(with_one_piece(1200), 0) == "has 3/5 ✓"
  expect plate_caption(with_one_piece(1201), 0) == "1/2000 too much"
}

test "a cake is all served only when none is on its stand or in the hand" {
  expect cake_caption(with_one_piece(1), 0, 0) == "1999/2000 left"
  expect cake_caption(with_one_piece(1999), 0, 0) == "1/2000 left"
  expect cake_caption(with_one_piece(1999), 0, 1) == "none left"
  expect cake_caption(with_one_piece(2000), 0, 0) == "all served"
}
