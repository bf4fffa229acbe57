import ./helpers { shared, three_for_five }

test "of all the ways for two winners to share two cakes, a change is done on just these" {
  (ada_cherry, ben_lemon) = (PieceId { cake: 0, plate: 0 }, PieceId { cake: 1, plate: 1 })
  sharers: List<List<Int>> = [[], [0], [1], [0, 1]]
  for cherry in sharers {
    for lemon in sharers {
      table = shared(three_for_five, [cherry, lemon])
      expect Change.leave(ada_cherry).is_done_on(table) == not cherry.has(0)
      expect Change.join(ada_cherry).is_done_on(table) == cherry.has(0)
      expect Change.pass(ada_cherry, 1).is_done_on(table) == (cherry == [1])
      expect Change.trade(ada_cherry, ben_lemon).is_done_on(table)
        == (cherry == [1] and lemon == [0])
    }
  }
}
