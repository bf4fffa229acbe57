import ./helpers { adjusted_score, drawn, shared, three_for_five }
import ./levels { Level }

test "in every raffle, a sharing is worth what adjusting scores" (seed: u32) {
  set_time_limit(120s)
  for level in Level.all {
    table = drawn(level.raffle(), seed)
    expect Sharing(table).worth() == adjusted_score(table)
  }
}

test "a best sharing is worth its raffle's target" {
  level = each(Level.all)
  expect Sharing(level.answer()).worth() == level.target()
}

test "a sharing that leaves out a cake or a winner, or needs a piece of nothing, is worth nothing" {
  everyone: List<Int> = [0, 1, 2, 3, 4]
  for table in [
    shared(three_for_five, []),
    shared(three_for_five, [everyone, everyone]),
    shared(three_for_five, List.filled(3, everyone[1..].list())),
    shared(Raffle { cakes: 2, winners: 4, marks: 2 }, [[0, 1], [1, 2, 3]]),
  ] {
    expect Sharing(table).worth() == Fraction(0, 1)
  }
}
