import random
import ./changes { Change, PieceId }
import ./game { Game }
import ./helpers {
  adjusted_score, drawn, five_for_seven, helped, in_a_row, nearly_best, shared, shared_by_name,
}

fn offer_for(level: Level, table: Division) -> Offer {
  :change(offer) = suggest(level, table) else panic("there's a change to make")
  offer
}

fn served_on(table: Division) -> List<(Int, Int)> {
  table.pieces.map(piece => (piece.cake, piece.plate)).sorted()
}

test "there's a suggestion just when every cake and every plate has a piece" {
  everyone: List<Int> = [0, 1, 2, 3, 4, 5, 6]
  expect can_suggest(shared(five_for_seven, [everyone, [0], [0], [0], [0]]))
  expect not can_suggest(shared(five_for_seven, [everyone, [0], [0], [0], []]))
  expect not can_suggest(shared(five_for_seven, List.filled(5, everyone[..6].list())))
  expect not can_suggest(Division(five_for_seven))
}

test "a sharing that's worth the target needs adjusting, or has won" {
  level = each(Level.all)
  answer = level.answer()
  rough = answer.recut(answer.grain, List.filled(answer.pieces.size, 1)) else panic("crumbs fit")
  expect suggest(level, answer) is :already_won and suggest(level, helped(answer)) is :already_won
  expect suggest(level, rough) is :only_adjust
}

test "changes that don't beat adjusting alone aren't offered" {
  table = shared_by_name(five_for_seven, nearly_best)
  expect Offer.tried(table, []) is none
  expect Offer.tried(table, [Change.join(PieceId { cake: 0, plate: 0 })]) is none
  expect Offer.tried(table, [Change.leave(PieceId { cake: 0, plate: 1 })]) is not none
}

test "the order and sizes of the pieces make no difference to the suggestion" (
  level: Level,
  seed: u32,
) {
  set_time_limit(120s)
  table = drawn(level.raffle(), seed)
  var rng = random.new(seed), pieces = copy table.pieces, other = Division(level.raffle())
  rng.shuffle(edit pieces)
  for piece in pieces {
    other.serve(piece.cake, piece.plate, 1 + rng.below(level.marks))
  }

  :change(offer) = suggest(level, table) else return
  expect offer_for(level, other).changes == offer.changes
  expect offer_for(level, other).score() == offer.score()
}

test "each change that's made keeps its promise in one step, and they end in first prize" (
  level: Level,
  seed: u32?,
) {
  set_time_limit(120s)
  var game = Game(seed.map(it => drawn(level.raffle(), it)) else in_a_row(level))
  while adjusted_score(game.division) != level.target() {
    before = copy game.division
    offer = offer_for(level, before)
    game.show(:change(offer))
    game.make_the_change()
    expect game.division.score() == offer.score() and adjusted_score(before).is_below(offer.score())
    expect game.division.is_helped and game.suggestion is none
    gone = offer.changes.flat_map(it => it.takes()).map(it => (it.cake, it.plate))
    come = offer.changes.flat_map(it => it.gives()).map(it => (it.cake, it.plate))
    expect (served_on(game.division) + gone).sorted() == (served_on(before) + come).sorted()
    game.undo()
    expect game.division == before
    game.redo()
  }
}

test "a suggestion stays through moves, Undo and Redo, until it's done or the table is started over" {
  var table = shared_by_name(five_for_seven, nearly_best)
  table.serve(2, 0, 10)
  var game = Game(table)
  game.cut(0, 0.5)
  game.show(suggest(:village_raffle, game.division))
  expect game.hand is :empty and not game.history.can_undo() and not game.division.is_helped
  game.cut(1, 0.99)
  game.serve(0)
  expect game.remark == :plate_too_full(0)
  game.undo()
  game.redo()
  game.pick_up(0, 1)
  asked = copy game.suggestion
  expect game.offer() is not none
  game.nudge(1)
  game.adjust_cuts()
  game.undo()
  game.redo()
  expect game.suggestion == asked and game.division.is_fair()
  adjusted = copy game.division
  game.pick_up(0, 1)
  match each(0..3) {
    0 => game.serve(2)
    1 => game.put_back()
    else => game.start_over()
  }

  expect game.suggestion is none
  game.undo()
  game.make_the_change()
  expect game.division == adjusted and game.suggestion is none
  game.show(suggest(:village_raffle, game.division))
  game.redo()
  expect game.suggestion is none
}

test "an answer with no changes goes at any change to the table" {
  var game = Game(Level.elevenses.answer())
  game.pick_up(0, 0)
  game.nudge(-1)
  if each(true, false) { game.undo() }
  game.show(suggest(:elevenses, game.division))
  game.pick_up(1, 0)
  expect game.suggestion is some(:only_adjust | :already_won)
  match each(0..3) {
    0 => game.nudge(-1)
    1 => game.put_back()
    else => if game.history.can_redo() { game.redo() } else { game.undo() }
  }

  expect game.suggestion is none
}

// From README.md's rule for when a change is done, without `gives` or `takes`.
fn model_is_done(change: Change, served: [(Int, Int)]) -> Bool {
  match change {
    :leave(it) => not served.has((it.cake, it.plate))
    :join(it) => served.has((it.cake, it.plate))
    :pass(it, to) => served.has((it.cake, to)) and not served.has((it.cake, it.plate))
    :trade(one, other) => model_is_done(:pass(one, other.plate), served)
      and model_is_done(:pass(other, one.plate), served)
  }
}

// A crumb of each piece that the table would have, once these changes were finished.
fn finished(table: Division, left: [Change]) -> Division {
  var rough = Division(table.raffle)
  for piece in table.pieces { rough.resize(piece.cake, piece.plate, 1) }
  for change in left {
    for it in change.takes() { rough.resize(it.cake, it.plate, 0) }
    for it in change.gives() { rough.resize(it.cake, it.plate, 1) }
  }

  rough
}

// Puts that piece back, or else serves it, with a crumb from another's if its cake has none left.
fn flip_by_hand(edit game: Game, piece: PieceId) {
  game.let_go()
  game.pick_up(piece.cake, piece.plate)
  if game.hand is not :empty { return game.put_back() }
  if game.division.left_of(piece.cake) == 0 {
    other = copy game.division.pieces.first_where(it => it.cake == piece.cake) else return
    game.pick_up(other.cake, other.plate)
    game.nudge(-1)
  }

  game.cut(piece.cake, 0.0)
  game.nudge(Int.min_value())
  game.serve(piece.plate)
}

test "whatever is done by hand, the ticks are true, there's no help, and no promise is broken" (
  level: Level,
  is_row: Bool,
  seed: u32,
) {
  set_time_limit(120s)
  var rng = random.new(seed)
  var game = Game(if is_row { in_a_row(level) } else { drawn(level.raffle(), seed) })
  :change(offer) = suggest(level, game.division) else return
  game.show(:change(offer))
  concerned = offer.changes.flat_map(it => it.concerns())
  for _ in 0..12 {
    match rng.below(10) {
      0..=4 => flip_by_hand(edit game, concerned[rng.below(concerned.size)])
      5 => flip_by_hand(edit game, PieceId {
        cake: rng.below(level.cakes),
        plate: rng.below(level.winners),
      })
      6 => game.adjust_cuts()
      7 | 8 => game.undo()
      else => game.redo()
    }

    left = offer.changes.filter(it => not model_is_done(it, served_on(game.division)))
    expect not game.division.is_helped and offer.left_on(game.division) == left
    expect game.suggestion == if left.is_empty() { none } else { some(Suggestion.change(offer)) }
    if left.is_empty() { return }
    goal = finished(game.division, left)
    is_matched = not adjusted_score(game.division).is_below(offer.score())
    expect offer.is_matched_by(game.division) == is_matched
    expect game.can_make_the_change() == (adjusted_score(goal) == offer.score() and not is_matched)
    var made = copy game
    made.make_the_change()
    if game.can_make_the_change() {
      expect made.division.score() == offer.score() and served_on(made.division) == served_on(goal)
      made.undo()
      expect made.division == game.division and made.suggestion is none
    } else {
      expect made == game
    }
  }
}
