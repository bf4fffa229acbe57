// What the page tells the player about where they are, and what to do next.
import ./adjust { sets_the_score }
import ./division { Division, has_few_pieces }
import ./fraction { Fraction }
import ./game { Game }
import ./levels { Level }
import ./reasons { why_hopeless, why_no_larger }
import ./squeeze { Squeeze }
import ./village
import ./words { amount }

pub type Tone = plain | good | bad

pub data Advice { text: Text, tone: Tone = :plain }

pub fn advice(level: Level, game: Game) -> Advice {
  require game.division.raffle == level.raffle()
  claim never panics

  match game.remark {
    :cut_first => plain("That plate is empty. Cut a wedge from a cake first.")
    :cake_gone(cake) => bad(
      "The {village.icing(cake).name} cake has all been served. Pick up a piece of it to split it or put it back."
    )
    :plate_too_full(plate) =>
      bad("That won’t fit. {village.winner(plate).title}’s plate holds one whole cake at most.")
    :hopeless(squeeze) => bad("No sizes can make this fair. {why_hopeless(game.division, squeeze)}")
    :adjusted(squeeze, before) => after_adjusting(level, game.division, squeeze, before)
    :nothing => next_step(level, game)
  }
}

fn after_adjusting(
  level: Level,
  division: Division,
  squeeze: Squeeze,
  before: Fraction?,
) -> Advice {
  proved require village.has_names_for(division.raffle) and sets_the_score(squeeze, division)

  score = division.score() else panic("an adjusted division is fair")
  if level.prize_for(score) is :first { return verdict(level, score) }
  outcome = match before {
    none => "Now it’s fair, with a smallest piece of {score.text()}."
    some(same) if same == score => "These cuts are already the best for this sharing."
    some(smaller) => "The smallest piece grew from {smaller.text()} to {score.text()}."
  }

  plain("{outcome} {why_no_larger(division, squeeze)} To do better, change who shares.")
}

fn next_step(level: Level, game: Game) -> Advice {
  match game.hand {
    :wedge(cake, crumbs) => plain(
      "Now choose a plate for {amount(game.division, crumbs)} of the {village.icing(cake).name} cake."
    )
    :piece(_, _) => plain("Choose another plate for this piece, or change it here.")
    :empty => progress(level, game.division)
  }
}

fn progress(level: Level, division: Division) -> Advice {
  if division.score() is some(score) { return verdict(level, score) }
  proof has_few_pieces(division)
  if division.pieces.sum(piece => piece.crumbs) == division.whole() * level.cakes {
    return bad("All the cake is served, but the plates aren’t equal. Try adjusting the cuts.")
  }

  if not division.pieces.is_empty() {
    return plain("Rough cuts will do. Once you’ve chosen who shares each cake, adjust the cuts.")
  }

  plain("Choose a spot on a cake to cut a wedge, and then choose a plate to put it on.")
}

fn verdict(level: Level, score: Fraction) -> Advice {
  good(match level.prize_for(score) {
    :first => "Nobody gets a sliver! No way of cutting these cakes can beat {score.text()}."
    :second => "That’s fair, and every piece is at least {score.text()}. There’s a better way yet."
    :third => "That’s fair, but someone has a sliver of {score.text()}. Can you spare them?"
  })
}

fn plain(take text: Text) -> Advice { Advice { text } }

fn good(take text: Text) -> Advice { Advice { text, tone: :good } }

fn bad(take text: Text) -> Advice { Advice { text, tone: :bad } }
