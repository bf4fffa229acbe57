// What the page suggests for a table.
import ./division { Division }
import ./levels { Level }
import ./offer { Offer, Suggestion }
import ./search { improvement }
import ./sharing { Sharing }

// Whether every cake and every plate has a piece served.
pub fn can_suggest(table: Division) -> Bool {
  claim result
    == ((every cake in 0..table.raffle.cakes {
      any piece in table.pieces { piece.cake == cake }
    })
      and every plate in 0..table.raffle.winners {
        any piece in table.pieces { piece.plate == plate }
      })

  for cake in 0..table.raffle.cakes {
    if not table.pieces.any(piece => piece.cake == cake) { return false }
  }

  for plate in 0..table.raffle.winners {
    if not table.pieces.any(piece => piece.plate == plate) { return false }
  }

  true
}

pub fn suggest(level: Level, table: Division) -> Suggestion {
  require table.raffle == level.raffle()
  claim if result is :change(offer) { offer.before == table }
  claim (result is :already_won)
    == (table.score() is some(score) and level.prize_for(score) is :first)

  if table.score() is some(score) and level.prize_for(score) is :first { return :already_won }
  sharing = Sharing(table)
  if not sharing.worth().is_below(level.target()) { return :only_adjust }
  changes = improvement(sharing, Sharing(level.answer()))
  :change(Offer.tried(table, changes) else panic("the search only gives changes that help"))
}
