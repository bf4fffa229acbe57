import ./helpers {
  adjusted_score, five_for_seven, nearly_best, shared, shared_by_name, village_row,
}

const dev_joins_lemon = Change.join(PieceId { cake: 1, plate: 3 })
const cleo_joins_blueberry = Change.join(PieceId { cake: 3, plate: 2 })

fn row_offer() -> Offer {
  Offer.tried(village_row, [dev_joins_lemon, cleo_joins_blueberry]) else panic("they help")
}

test "an offer that's partly done is renewed with the same score" {
  table = shared(five_for_seven, [[0, 1], [1, 2], [2, 3, 4], [2, 4, 5], [5, 6]])
  renewed = row_offer().renewed_for(table) else panic("it can still be made")
  expect row_offer().left_on(table) == [dev_joins_lemon]
  expect renewed.score() == Fraction(5, 21) and renewed.after.division.pieces.size == 13
}

test "an offer isn't renewed if other moves have spoiled its score, or all its fairness" {
  crowded = shared(five_for_seven, [[0, 1, 2], [1, 2], [2, 3, 4], [4, 5], [5, 6]])
  without_gita = shared(five_for_seven, [[0, 1], [1, 2], [2, 3, 4], [4, 5], [5]])
  expect row_offer().renewed_for(each(crowded, without_gita, Division(five_for_seven))) is none
}

// On the 8/35 table, Ben leaves the cherry cake for 5/21.
fn ben_leaves() -> Offer {
  Offer.tried(shared_by_name(five_for_seven, nearly_best), [
    Change.leave(PieceId { cake: 0, plate: 1 }),
  ]) else panic("it helps")
}

test "another move that leaves the score alone is kept when an offer is renewed" {
  var table = copy ben_leaves().before
  table.resize(0, 3, 1)
  renewed = ben_leaves().renewed_for(table) else panic("it still gives 5/21")
  expect renewed.after.division.size_of(0, 3) > 0 and renewed.after.division.size_of(0, 1) == 0
}

test "an offer isn't renewed if adjusting alone now does as well" {
  var table = copy ben_leaves().before
  table.resize(0, each(1, 4), 0)
  expect adjusted_score(table) == Fraction(5, 21) and ben_leaves().renewed_for(table) is none
}
