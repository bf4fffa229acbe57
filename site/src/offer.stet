// Changes that are ready to be made. Whatever proposed them, they've been tried by adjusting.
import ./adjust { Adjusted, adjust, sets_the_score }
import ./changes { Change, PieceId }
import ./division { Division, Piece, is_shared_alike }
import ./fraction { Fraction }

pub type Suggestion = already_won | only_adjust | change(Offer)

pub type Offer {
  pub readonly before: Division,
  pub readonly changes: List<Change>,
  pub readonly after: Adjusted,
}
  claim @after.division.raffle == @before.raffle and @after.division.is_helped
  claim sets_the_score(@after.squeeze, @after.division)
  claim differs_by(@after.division, @before, @changes)
  claim beats_any_sizes(@after.division, @before)
  claim not are_done(@changes, @before)

// The winners have the pieces that the changes give, and those that they had unless they're taken.
pub spec fn differs_by(after: Division, before: Division, changes: [Change]) -> Bool {
  every cake in 0..before.raffle.cakes {
    every plate in 0..before.raffle.winners {
      has_piece(after.pieces, cake, plate)
        == (gives(changes, cake, plate)
          or (has_piece(before.pieces, cake, plate) and not takes(changes, cake, plate)))
    }
  }
}

spec fn has_piece(pieces: [Piece], cake: Int, plate: Int) -> Bool {
  any piece in pieces { piece.is_of(cake, plate) }
}

// However the earlier sharing is fairly cut, one of its pieces is smaller than all of the new ones.
pub spec fn beats_any_sizes(after: Division, before: Division) -> Bool {
  every rival: Division {
    if rival.is_fair() and is_shared_alike(rival, before) {
      any theirs in rival.pieces {
        every ours in after.pieces { theirs.crumbs * after.grain < ours.crumbs * rival.grain }
      }
    }
  }
}

// Gives none unless the changes beat adjusting alone.
pub fn Offer.tried(before: Division, changes: [Change]) -> Offer? {
  claim if result is some(offer) { offer.before == before and offer.changes == changes }

  if are_done(changes, before) { return none }
  var rough = reshared(before, changes) catch _ { return none }
  if rough.pieces.is_empty() { return none }
  rough.mark_as_helped()
  after = adjust(rough) catch _ { return none }
  if not beats_adjusting(after.division, before) { return none }
  Offer { before, changes, after }
}

pub fn Offer.score(self) -> Fraction {
  claim @after.division.score() == result

  @after.division.score() else panic("an adjusted division is fair")
}

pub fn are_done(changes: [Change], table: Division) -> Bool {
  claim result == every change in changes { change.is_done_on(table) }

  changes.all(change => change.is_done_on(table))
}

// The changes that aren't done on this table.
pub fn Offer.left_on(self, table: Division) -> List<Change> {
  @changes.filter(change => not change.is_done_on(table))
}

// The same changes, tried on the table as it now is. Those that are done make no difference. Other
// moves may have, so this gives none unless the changes still keep their promise.
pub fn Offer.renewed_for(self, table: Division) -> Offer? {
  if table == @before { return self }
  renewed = try Offer.tried(table, @changes)
  if renewed.score() == @score() { renewed } else { none }
}

// Whether adjusting this table as it is would score at least as much as the changes promise.
pub fn Offer.is_matched_by(self, table: Division) -> Bool {
  not beats_adjusting(@after.division, table)
}

fn gives(changes: [Change], cake: Int, plate: Int) -> Bool {
  changes.any(change => change.gives().has(PieceId { cake, plate }))
}

fn takes(changes: [Change], cake: Int, plate: Int) -> Bool {
  changes.any(change => change.takes().has(PieceId { cake, plate }))
}

// Every piece is a single crumb, so no plate can overflow. Those that stay keep their order.
fn reshared(before: Division, changes: [Change]) -> Division {
  claim if succeeds {
    result.raffle == before.raffle and differs_by(result, before, changes)
  }

  var rough = Division(before.raffle)
  for at, piece in before.pieces {
    invariant every cake in 0..before.raffle.cakes {
      every plate in 0..before.raffle.winners {
        has_piece(rough.pieces, cake, plate)
          == (has_piece(before.pieces[..at], cake, plate) and not takes(changes, cake, plate))
      }
    }

    if not takes(changes, piece.cake, piece.plate) {
      add_crumb(edit rough, piece.cake, piece.plate)
    }
  }

  for cake in 0..before.raffle.cakes {
    for plate in 0..before.raffle.winners {
      invariant is_given_up_to(rough, before, changes, cake, plate)

      if gives(changes, cake, plate) { add_crumb(edit rough, cake, plate) }
    }
  }

  rough
}

spec fn is_given_up_to(
  rough: Division,
  before: Division,
  changes: [Change],
  next_cake: Int,
  next_plate: Int,
) -> Bool {
  rough.raffle == before.raffle and every cake in 0..before.raffle.cakes {
    every plate in 0..before.raffle.winners {
      is_done = cake < next_cake or (cake == next_cake and plate < next_plate)
      has_piece(rough.pieces, cake, plate)
        == ((is_done and gives(changes, cake, plate))
          or (has_piece(before.pieces, cake, plate) and not takes(changes, cake, plate)))
    }
  }
}

fn add_crumb(edit rough: Division, cake: Int, plate: Int) {
  require 0 <= cake < rough.raffle.cakes, 0 <= plate < rough.raffle.winners
  claim rough.raffle == old rough.raffle
  claim fails or every other_cake in 0..rough.raffle.cakes {
    every other_plate in 0..rough.raffle.winners {
      has_piece(rough.pieces, other_cake, other_plate)
        == ((other_cake == cake and other_plate == plate)
          or has_piece(old rough.pieces, other_cake, other_plate))
    }
  }

  rough.resize(cake, plate, 1)
}

fn beats_adjusting(division: Division, before: Division) -> Bool {
  claim if result { beats_any_sizes(division, before) }

  alone = (adjust(before) catch _ { return true }).division
  least = alone.smallest() else panic("a fair division has pieces")
  division.pieces.all(piece => piece.crumbs * alone.grain > least * division.grain)
}
