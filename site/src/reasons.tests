import ./helpers { five_for_seven, shared, three_for_five }
import ./squeeze { tightest }

fn why(division: Division) -> Text {
  squeeze = tightest(division)
  if squeeze.is_hopeless() {
    why_hopeless(division, squeeze)
  } else {
    why_no_larger(division, squeeze)
  }
}

test "each kind of squeeze is told from its shorter side" {
  expect why(shared(three_for_five, [[0, 1, 2, 3], [0, 1, 4], [2, 3, 4]]))
    == "The cherry cake is cut into 4 pieces."
  expect why(shared(five_for_seven, [[0, 1], [2, 3], [1, 4, 6], [3, 5, 6], [4, 5, 6]]))
    == "Gita’s 5/7 comes in 3 pieces."
  expect why(shared(three_for_five, [[0, 1], [0, 1, 2, 3], [2, 3, 4]]))
    == "Ada and Ben eat all of the cherry cake, and then need just 1/5 more, in 2 pieces."
  expect why(shared(five_for_seven, [[0, 1, 2], [1, 3, 4], [2, 5, 6], [3, 5], [4, 6]]))
    == "Ada eats only from the cherry cake, which leaves just 2/7, in 2 pieces."
}

test "a hopeless sharing says who or what is the trouble" {
  expect why(shared(three_for_five, [[0]])) == "4 plates are still empty."
  expect why(shared(three_for_five, [[0, 1], [1, 3]])) == "There’s nothing yet for Cleo and Elsie."
  expect why(shared(three_for_five, [[0, 1, 2], [], [3, 4]]))
    == "Nobody has any of the lemon cake yet."
  expect why(shared(three_for_five, [[0], [0, 1, 2, 3], [1, 2, 3, 4]]))
    == "Ada would have to eat all of the cherry cake, and that’s too much."
  expect why(shared(three_for_five, [[0, 1, 2], [2, 3, 4], [2, 3, 4]]))
    == "Ada and Ben eat only from the cherry cake, and that’s too little."
}
