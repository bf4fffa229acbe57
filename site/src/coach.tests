// These read the advice as a player would, and check each thing that it says against the table.
import random
import ./division { Piece }
import ./helpers { pick_up_any }
import ./layout { Layout }
import ./scene
import ./words

// Gives each winner a thin wedge of a few cakes, or of many.
fn drawn_game(level: Level, seed: u32) -> Game {
  var rng = random.new(seed), division = Division(level.raffle())
  (fewest, spread) = (rng.below(4), 1 + rng.below(level.cakes))
  for plate in 0..level.winners {
    for _ in 0..fewest + rng.below(spread + 1) { division.resize(rng.below(level.cakes), plate, 1) }
  }

  Game(division)
}

fn in_lowest_terms(top: Int, bottom: Int) -> Text {
  common = top.gcd(bottom)
  if common == bottom { "{top / common}" } else { "{top / common}/{bottom / common}" }
}

// The cakes and the plates that a sentence names.
data Named { cakes: List<Int>, plates: List<Int> }

fn named_in(sentence: Str) -> Named {
  Named {
    cakes: village.Icing.all.filter(icing => sentence.contains(icing.name)).map(it => Int(it)),
    plates: village.Winner.all.filter(who => sentence.contains(who.title)).map(it => Int(it)),
  }
}

// The pieces that the named winners have of other cakes.
fn Named.brought_in(self, division: Division) -> List<Piece> {
  division.pieces.filter(piece => @plates.has(piece.plate) and not @cakes.has(piece.cake))
}

// The pieces of the named cakes that other winners have.
fn Named.given_out(self, division: Division) -> List<Piece> {
  division.pieces.filter(piece => @cakes.has(piece.cake) and not @plates.has(piece.plate))
}

fn expect_true_reason(reason: Str, game: Game) {
  (division, named) = (game.division, named_in(reason))
  (brought_in, given_out) = (named.brought_in(division), named.given_out(division))
  is_about_eating = reason.contains(" eat all of ") or reason.contains(" comes in ")
  (pieces, others) = if is_about_eating { (brought_in, given_out) } else { (given_out, brought_in) }
  expect others.is_empty()

  total = in_lowest_terms(pieces.sum(piece => piece.crumbs), division.whole())
  count = pieces.size.with_noun("piece", "pieces")
  expect reason.ends_with(match (named.plates.size, named.cakes.size) {
    (1, 0) => "’s {total} comes in {count}."
    (0, 1) => " cake is cut into {count}."
    _ if is_about_eating => ", and then need just {total} more, in {count}."
    else => ", which leaves just {total}, in {count}."
  })

  score = division.score() else panic("only a fair division has a reason")
  expect in_lowest_terms(pieces.sum(piece => piece.crumbs), division.whole() * pieces.size)
    == score.text()
  expect division.pieces.filter(piece => game.is_pinched(piece.cake, piece.plate)) == pieces
}

fn expect_true_refusal(reason: Str, division: Division) {
  named = named_in(reason)
  (brought_in, given_out) = (named.brought_in(division), named.given_out(division))
  (appetite, supply) = (named.plates.size * division.share(), named.cakes.size * division.whole())
  if reason.ends_with(", and that’s too much.") {
    expect given_out.is_empty() and supply > appetite
  } else if reason.ends_with(", and that’s too little.") {
    expect brought_in.is_empty() and supply < appetite
  } else if reason.starts_with("There’s nothing yet for ") {
    expect brought_in.is_empty() and appetite > 0
  } else if reason.starts_with("Nobody has any of ") {
    expect given_out.is_empty() and supply > 0
  } else {
    served = Set.of(division.pieces.map(piece => piece.plate))
    expect reason == "{division.raffle.winners - served.size} plates are still empty."
  }
}

fn adjust_and_expect_true_advice(level: Level, edit game: Game) {
  before = game.division.score()
  game.adjust_cuts()
  said = advice(level, game).text
  score = game.division.score() else {
    reason = said.strip_prefix("No sizes can make this fair. ") else panic("{said}")
    return expect_true_refusal(reason, game.division)
  }

  if score == level.target() {
    expect said == "Nobody gets a sliver! No way of cutting these cakes can beat {score.text()}."
    return
  }

  (outcome, some(rest)) = said.cut_text(". ") else panic("{said}")
  expect outcome == match before {
    none => "Now it’s fair, with a smallest piece of {score.text()}"
    some(same) if same == score => "These cuts are already the best for this sharing"
    some(smaller) => "The smallest piece grew from {smaller.text()} to {score.text()}"
  }

  expect_true_reason(
    rest.strip_suffix(" To do better, change who shares.") else panic("{said}"),
    game,
  )
}

test "in every raffle, adjusting any sharing ends with advice that's true of the table" (
  seed: u32,
) {
  set_time_limit(120s)
  for level in Level.all {
    var game = drawn_game(level, seed)
    for _ in 0..2 { adjust_and_expect_true_advice(level, edit game) }
  }
}

test "the advice is true of a best sharing, and of one where everyone shares every cake" {
  level = each(Level.all)
  var game = Game(level.answer())
  adjust_and_expect_true_advice(level, edit game)

  var division = Division(level.raffle())
  for cake in 0..level.cakes {
    for plate in 0..level.winners { division.serve(cake, plate, 1) }
  }

  game.change_to(division)
  adjust_and_expect_true_advice(level, edit game)
}

test "with one crumb left over, the advice doesn't say that all the cake is served" {
  var division = Level.elevenses.answer()
  first = copy division.pieces[0]
  division.resize(first.cake, first.plate, first.crumbs - 1)
  expect advice(:elevenses, Game(division)).text.starts_with("Rough cuts will do.")
  division.serve(first.cake, first.plate + 1, 1)
  expect advice(:elevenses, Game(division)).text.starts_with("All the cake is served, but")
}

type Move = serve(u8, u8) | pass(u8, u8) | nudge(u8, i8) | split(u8) | put_back(u8) | undo | redo

// This works out all that the page says about the table, which panics if an amount is out of range.
fn describe(level: Level, game: Game) -> Text {
  for cake in 0..level.cakes {
    _ = words.cake_caption(game.division, cake, game.hand.cut_from(cake))
  }

  for plate in 0..level.winners { _ = words.plate_label(game.division, plate) }
  _ = scene.wedges(game.division, game.hand, Layout(level.raffle(), 5))
  advice(level, game).text
}

test "after adjusting, any moves leave a table that can be described and adjusted again" (
  level: Level,
  seed: u32,
  rounds: List<List<Move>>,
) {
  set_time_limit(120s)
  var game = drawn_game(level, seed)
  for moves in rounds {
    adjust_and_expect_true_advice(level, edit game)
    (adjusted, said) = (copy game.division, describe(level, game))
    for move in moves {
      match move {
        :serve(cake, plate) => {
          game.cut(Int(cake) % level.cakes, none)
          game.serve(Int(plate) % level.winners)
        }
        :pass(piece, plate) => {
          pick_up_any(edit game, piece)
          game.serve(Int(plate) % level.winners)
        }
        :nudge(piece, stops) => {
          pick_up_any(edit game, piece)
          game.nudge(stops)
        }
        :split(piece) => {
          pick_up_any(edit game, piece)
          game.split()
        }
        :put_back(piece) => {
          pick_up_any(edit game, piece)
          game.put_back()
        }
        :undo => game.undo()
        :redo => game.redo()
      }

      now = describe(level, game)
      if game.division != adjusted and said.contains("To do better") { expect now != said }
    }
  }
}
