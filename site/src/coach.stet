// What the page tells the player about where they are, and what to do next.
import ./game { Game }
import ./village
import ./words { amount }

pub type Tone = plain | good | bad

pub data Advice { text: Text, tone: Tone = :plain }

pub fn advice(game: Game) -> Advice {
  match game.remark {
    :cut_first => plain("That plate is empty. Cut a wedge from a cake first.")
    :cake_gone(cake) => bad(
      "The {village.icing(cake).name} cake has all been served. Pick up a piece of it to trim it or put it back."
    )
    :plate_too_full(plate) =>
      bad("That won’t fit. {village.winner(plate).title}’s plate holds one whole cake at most.")
    else => next_step(game)
  }
}

fn next_step(game: Game) -> Advice {
  match game.hand {
    :wedge(cake, crumbs) => plain(
      "Now choose a plate for {amount(game.division, crumbs)} of the {village.icing(cake).name} cake."
    )
    :piece(_, _) => plain("Trim this piece, move it to another plate, or put it back on its cake.")
    :empty => plain("Choose a spot on a cake to cut a wedge, and then choose a plate to put it on.")
  }
}

fn plain(take text: Text) -> Advice { Advice { text } }

fn bad(take text: Text) -> Advice { Advice { text, tone: :bad } }
