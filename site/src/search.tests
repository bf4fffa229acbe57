import ./division { Division }
import ./fraction { Fraction }
import ./helpers { adjusted_score, drawn, five_for_seven, nearly_best, shared }
import ./levels { Level }
import ./sharing { Helping }

// A slow model, from the ticket's words. It makes each change on a real table, and adjusts that.
// A Move has the pieces that go, and those that come, as (cake, plate).
data Move { change: Change, gone: List<(Int, Int)> = [], come: List<(Int, Int)> = [] }

// These are in the order of ties: by kind, then by cakes, then by winners with the giver first.
fn moves_on(table: Division) -> List<Move> {
  var found = List<((Int, Int, Int, Int, Int), Move)>()
  for cake in 0..table.raffle.cakes {
    for plate in 0..table.raffle.winners {
      piece = Helping { cake, plate }
      here = (cake, plate)
      if table.size_of(cake, plate) == 0 {
        found.push(((2, cake, 0, plate, 0), Move { change: :join(piece), come: [here] }))
        continue
      }

      found.push(((1, cake, 0, plate, 0), Move { change: :leave(piece), gone: [here] }))
      for to in 0..table.raffle.winners {
        if table.size_of(cake, to) > 0 { continue }
        pass = Move { change: :pass(piece, to), gone: [here], come: [(cake, to)] }
        found.push(((3, cake, 0, plate, to), pass))
        for later in cake + 1..table.raffle.cakes {
          if table.size_of(later, to) == 0 or table.size_of(later, plate) > 0 { continue }
          found.push(
            (
              (4, cake, later, plate, to),
              Move {
                change: :trade(piece, Helping { cake: later, plate: to }),
                gone: [here, (later, to)],
                come: [(cake, to), (later, plate)],
              },
            )
          )
        }
      }
    }
  }

  found.sorted_by(entry => entry.0).map(entry => entry.1)
}

// The table has a crumb for each piece.
fn score_after(take table: Division, moves: [Move]) -> Fraction {
  for move in moves {
    for (cake, plate) in move.gone { table.resize(cake, plate, 0) }
    for (cake, plate) in move.come { table.resize(cake, plate, 1) }
  }

  adjusted_score(table)
}

fn model_single(table: Division) -> Change? {
  var best: Change? = none, highest = adjusted_score(table)
  for move in moves_on(table) {
    score = score_after(table, [move])
    if highest.is_below(score) { (best, highest) = (move.change, score) }
  }

  best
}

test "in every raffle, the changes are those that the rules allow, in the order of ties" (
  seed: u32,
) {
  set_time_limit(120s)
  for level in Level.all {
    table = drawn(level.raffle(), seed)
    expect possible(Sharing(table)) == moves_on(table).map(move => move.change)
  }
}

test "ten of the 8/35 sharing's 140 changes help, and they tie" {
  table = shared(five_for_seven, nearly_best)
  scores = moves_on(table).map(move => score_after(table, [move]))
  expect scores.size == 140
  expect scores.filter(score => Fraction(8, 35).is_below(score)) == List.filled(10, Fraction(5, 21))
  expect best_single(Sharing(table)) == [Change.leave(Helping { cake: 0, plate: 1 })].list()
}

test "the best single change is the model's" (seed: u32) {
  set_time_limit(120s)
  for level in Level.all[..5] {
    table = drawn(level.raffle(), seed)
    expect best_single(Sharing(table)) == model_single(table).map(change => [change].list())
  }
}
