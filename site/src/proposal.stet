// Puts a suggestion into words.
import ./changes { Change }
import ./division { Division }
import ./levels { Level }
import ./offer { Offer, Suggestion }
import ./village { icing, winner }

// The steps are empty unless it takes several changes.
pub data Proposal { text: Text, steps: List<Step> = [] }
pub data Step { key text: Text, is_done: Bool }

pub fn Proposal.new(level: Level, suggestion: Suggestion, table: Division) -> Proposal {
  target = level.target().text()
  match suggestion {
    :already_won => Proposal { text: "First prize is won. No change can beat {target}." }
    :only_adjust => Proposal { text: "No change is needed. Adjust the cuts to reach {target}." }
    :change(offer) => of_offer(offer, table)
  }
}

fn of_offer(offer: Offer, table: Division) -> Proposal {
  score = offer.score().text()
  if offer.changes is [change] {
    return Proposal { text: "{in_words(change)}, for a score of {score}." }
  }

  Proposal {
    text: "No single change helps. Together, these {offer.changes.size} give a score of {score}:",
    steps: offer.changes.map(change => Step {
      text: "{in_words(change)}.",
      is_done: change.is_done_on(table),
    }),
  }
}

// Says why an offer can't be made on this table. A phone has room for three short lines.
pub fn why_withheld(offer: Offer, table: Division) -> Text {
  if offer.is_matched_by(table) { return "Adjusting alone now does at least as well." }
  "After your other moves, this won’t give {offer.score().text()}."
}

fn in_words(change: Change) -> Text {
  match change {
    :leave(piece) => "{winner(piece.plate).title} leaves the {icing(piece.cake).name} cake"
    :join(piece) => "{winner(piece.plate).title} joins the {icing(piece.cake).name} cake"
    :pass(piece, to) => {
      giver = winner(piece.plate)
      "{giver.title} passes {giver.their} {icing(piece.cake).name} to {winner(to).title}"
    }
    :trade(piece, other) => {
      giver = winner(piece.plate)
      wanted = "{winner(other.plate).title}’s {icing(other.cake).name}"
      "{giver.title} trades {giver.their} {icing(piece.cake).name} for {wanted}"
    }
  }
}
