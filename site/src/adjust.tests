import random
import ./division { Raffle }
import ./fraction { Fraction }
import ./helpers { five_for_seven, shared, three_for_five }

test "rough cuts become the best sizes for their sharing" {
  adjusted = adjust(shared(three_for_five, [[0, 1, 2, 3], [0, 1, 4], [2, 3, 4]])).division
  sizes = adjusted.pieces.map(piece => adjusted.fraction(piece.crumbs).text())
  expect sizes.join(" ") == "1/4 1/4 1/4 1/4 7/20 7/20 3/10 7/20 7/20 3/10"
}

test "the best sizes may lie between the knife's marks" {
  everyone = [0, 1, 2, 3, 4, 5, 6]
  coarse = Raffle { ..five_for_seven, marks: 1 }
  adjusted = adjust(shared(coarse, [[0, 1, 2], [0, 1, 3], [2, 3, 4, 5], [4, 6], [5, 6]])).division
  expect adjusted.score() == Fraction(1, 14)
  expect adjust(shared(coarse, List.filled(5, everyone.list()))).division.score() == Fraction(1, 7)
}

test "adjusting twice changes nothing more" {
  once = adjust(shared(three_for_five, [[0, 1, 2], [0, 1, 3, 4], [2, 3, 4, 0]])).division
  expect adjust(once).division == once
}

test "a sharing that can't be fair is refused" {
  expect adjust(shared(three_for_five, [])) fails Hopeless { .. }
  expect adjust(shared(three_for_five, [[0, 1], [0, 1], [2, 3, 4]])) fails Hopeless { .. }
}

test "a piece that would have to vanish is refused, and not dropped" {
  two_for_four = Raffle { cakes: 2, winners: 4, marks: 2 }
  expect adjust(shared(two_for_four, [[0, 1], [2, 3]])).division.score() == Fraction(1, 2)
  expect adjust(shared(two_for_four, [[0, 1], [1, 2, 3]])) fails Hopeless { .. }
}

test "any sharing is refused or made fair" (seed: u32) {
  var rng = random.new(seed)
  cakes = 1 + rng.below(6)
  raffle = Raffle { cakes, winners: cakes + 1 + rng.below(7), marks: 6 }
  var rough = Division(raffle)
  for plate in 0..raffle.winners {
    for _ in 0..2 + rng.below(2) { rough.resize(rng.below(cakes), plate, 1) }
  }

  adjusted = adjust(rough) catch _ { return }
  expect adjusted.division.score() is not none
  expect adjusted.division.pieces.map(piece => (piece.cake, piece.plate))
    == rough.pieces.map(piece => (piece.cake, piece.plate))
}

test "one winner's many pieces can be what holds the score down" {
  // The last winner has three pieces, so the smallest is at most a third of 5/8.
  five_for_eight = Raffle { cakes: 5, winners: 8, marks: 6 }
  plates: List<List<Int>> = [[0, 1, 7], [2, 3, 7], [4, 5, 7], [0, 2, 4, 6], [1, 3, 5, 6]]
  expect adjust(shared(five_for_eight, plates)).division.score() == Fraction(5, 24)
}
