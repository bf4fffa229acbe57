import ./division { Division }
import ./fraction { Fraction }
import ./helpers {
  adjusted_score, drawn, five_for_seven, in_a_row, nearly_best, shared, shared_by_name, village_row,
}
import ./levels { Level }

// A slow model, from README.md's rules. It makes each change on a real table, and adjusts that.
// A Move has the pieces that go, and those that come, as (cake, plate).
data Move { change: Change, gone: List<(Int, Int)> = [], come: List<(Int, Int)> = [] }

// These are in the order of ties: by kind, then by cakes, then by winners with the giver first.
fn moves_on(table: Division) -> List<Move> {
  var found = List<((Int, Int, Int, Int, Int), Move)>()
  for cake in 0..table.raffle.cakes {
    for plate in 0..table.raffle.winners {
      piece = PieceId { cake, plate }
      here = (cake, plate)
      if table.size_of(cake, plate) == 0 {
        found.push(((2, cake, 0, plate, 0), Move { change: :join(piece), come: [here] }))
        continue
      }

      found.push(((1, cake, 0, plate, 0), Move { change: :leave(piece), gone: [here] }))
      for to in 0..table.raffle.winners {
        if table.size_of(cake, to) > 0 { continue }
        pass = Move { change: :pass(piece, to), gone: [here], come: [(cake, to)] }
        found.push(((3, cake, 0, plate, to), pass))
        for later in cake + 1..table.raffle.cakes {
          if table.size_of(later, to) == 0 or table.size_of(later, plate) > 0 { continue }
          found.push(
            (
              (4, cake, later, plate, to),
              Move {
                change: :trade(piece, PieceId { cake: later, plate: to }),
                gone: [here, (later, to)],
                come: [(cake, to), (later, plate)],
              },
            )
          )
        }
      }
    }
  }

  found.sorted_by(entry => entry.0).map(entry => entry.1)
}

// The table has a crumb for each piece.
fn score_after(take table: Division, moves: [Move]) -> Fraction {
  for move in moves {
    for (cake, plate) in move.gone { table.resize(cake, plate, 0) }
    for (cake, plate) in move.come { table.resize(cake, plate, 1) }
  }

  adjusted_score(table)
}

fn model_single(table: Division) -> Change? {
  var best: Change? = none, highest = adjusted_score(table)
  for move in moves_on(table) {
    score = score_after(table, [move])
    if highest.is_below(score) { (best, highest) = (move.change, score) }
  }

  best
}

test "in every raffle, the changes are those that the rules allow, in the order of ties" (
  seed: u32,
) {
  set_time_limit(120s)
  for level in Level.all {
    table = drawn(level.raffle(), seed)
    expect possible(Sharing(table)) == moves_on(table).map(move => move.change)
  }
}

test "ten of the 8/35 sharing's 140 changes help, and they tie" {
  table = shared_by_name(five_for_seven, nearly_best)
  scores = moves_on(table).map(move => score_after(table, [move]))
  expect scores.size == 140
  expect scores.filter(score => Fraction(8, 35).is_below(score)) == List.filled(10, Fraction(5, 21))
  expect best_single(Sharing(table)) == [Change.leave(PieceId { cake: 0, plate: 1 })].list()
}

test "the best single change is the model's" (seed: u32) {
  set_time_limit(120s)
  for level in Level.all[..5] {
    table = drawn(level.raffle(), seed)
    expect best_single(Sharing(table)) == model_single(table).map(change => [change].list())
  }
}

fn are_apart(one: Move, other: Move) -> Bool {
  not (one.gone + one.come).any(piece => other.gone.has(piece) or other.come.has(piece))
}

fn expect_sound_list(table: Division, list: [Change]) {
  (all, before) = (moves_on(table), adjusted_score(table))
  moves = list.map(change => all.first_where(it => it.change == change) else panic("it's allowed"))
  expect before.is_below(score_after(table, moves))
  for at, move in moves {
    expect moves[..at].all(earlier => are_apart(earlier, move))
    expect not before.is_below(score_after(table, moves[..at] + moves[at + 1..]))
  }

  if table.raffle.winners > 7 or list.size == 2 { return }
  for at, move in all {
    for earlier in all[..at] {
      expect not (are_apart(earlier, move) and before.is_below(score_after(table, [earlier, move])))
    }
  }
}

fn in_crumbs(sharing: Sharing) -> Division {
  raffle = sharing.raffle
  shared(raffle, List.filled_by(raffle.cakes, cake => {
    List.filled_by(raffle.winners, plate => plate).filter(plate => sharing.has(cake, plate))
  }))
}

// Follows suggestions up to the target, and checks each. The model is slow to try every change of a
// large raffle, so it only does that if `is_thorough`.
fn expect_sound_climb(level: Level, start: Division, is_thorough: Bool) {
  var table = in_crumbs(Sharing(start))
  while adjusted_score(table) != level.target() {
    list = improvement(Sharing(table), Sharing(level.answer()))
    if is_thorough {
      expect model_single(table) == if list.size == 1 { some(list[0]) } else { none }
    }

    if list.size > 1 { expect_sound_list(table, list) }
    next = in_crumbs(applied(Sharing(table), list))
    expect adjusted_score(table).is_below(adjusted_score(next))
    table = next
  }
}

test "from plates filled in a row, each suggestion is right, and they end at the target" {
  set_time_limit(120s)
  level = each(Level.all)
  expect_sound_climb(level, in_a_row(level), true)
}

test "from any sharing with up to seven winners, each suggestion is right" (seed: u32) {
  set_time_limit(120s)
  for level in Level.all[..3] { expect_sound_climb(level, drawn(level.raffle(), seed), true) }
}

test "from any sharing of a larger raffle, each list helps and has nothing needless" (seed: u32) {
  set_time_limit(120s)
  level = Level.all[3 + Int(seed) % 7]
  expect_sound_climb(level, drawn(level.raffle(), seed), false)
}

test "there's a way up from the most crowded table, and from the barest" {
  set_time_limit(120s)
  level = each(Level.all)
  everyone = List.filled_by(level.winners, plate => plate)
  plates = each(
    List.filled(level.cakes, everyone),
    List.filled_by(level.cakes, cake => if cake == 0 { everyone } else { [0].list() }),
  )
  expect_sound_climb(level, shared(level.raffle(), plates), false)
}

test "filled in a row, 5 for 7 needs two changes and 3 for 5 needs three" {
  for (level, size, worth) in [
    (Level.village_raffle, 2, Fraction(5, 21)),
    (Level.elevenses, 3, Fraction(1, 4)),
  ] {
    sharing = Sharing(in_a_row(level))
    list = improvement(sharing, Sharing(level.answer()))
    expect list.size == size and applied(sharing, list).worth() == worth
  }
}

test "of the pairs that help, the best is given, though Dev and Ada joining would do" {
  table = in_crumbs(Sharing(village_row))
  joins = [Change.join(PieceId { cake: 0, plate: 3 }), Change.join(PieceId { cake: 3, plate: 0 })]
  expect_sound_list(table, joins)
  expect applied(Sharing(table), joins).worth() == Fraction(3, 14)
  expect best_pair(Sharing(table)).map(it => applied(Sharing(table), it).worth()) == Fraction(5, 21)
}
