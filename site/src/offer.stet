// Changes that are ready to be made. Whatever proposed them, they've been tried by adjusting.
import ./adjust { Adjusted, adjust, sets_the_score }
import ./changes { Change }
import ./division { Division, is_shared_alike }
import ./fraction { Fraction }
import ./sharing { Helping }

pub type Offer {
  pub readonly before: Division,
  pub readonly changes: List<Change>,
  pub readonly after: Adjusted,
}
  claim @after.division.raffle == @before.raffle and @after.division.is_helped
  claim sets_the_score(@after.squeeze, @after.division)

// Gives none unless the changes beat adjusting alone.
pub fn Offer.tried(before: Division, changes: [Change]) -> Offer? {
  var rough = reshared(before, changes)
  if rough.pieces.is_empty() { return none }
  rough.mark_as_helped()
  after = adjust(rough) catch _ { return none }
  if not beats_adjusting(after.division, before) { return none }
  Offer { before, changes, after }
}

pub fn Offer.score(self) -> Fraction {
  @after.division.score() else panic("an adjusted division is fair")
}

fn gives(changes: [Change], cake: Int, plate: Int) -> Bool {
  changes.any(change => change.gives().has(Helping { cake, plate }))
}

fn takes(changes: [Change], cake: Int, plate: Int) -> Bool {
  changes.any(change => change.takes().has(Helping { cake, plate }))
}

// Every piece is a single crumb, so no plate can overflow. Those that stay keep their order.
fn reshared(before: Division, changes: [Change]) -> Division {
  var rough = Division(before.raffle)
  for piece in before.pieces {
    if not takes(changes, piece.cake, piece.plate) {
      add_crumb(edit rough, piece.cake, piece.plate)
    }
  }

  for cake in 0..before.raffle.cakes {
    for plate in 0..before.raffle.winners {
      if gives(changes, cake, plate) { add_crumb(edit rough, cake, plate) }
    }
  }

  rough
}

fn add_crumb(edit rough: Division, cake: Int, plate: Int) {
  rough.resize(cake, plate, 1) catch _ { panic("there's always room for a crumb") }
}

fn beats_adjusting(division: Division, before: Division) -> Bool {
  alone = (adjust(before) catch _ { return true }).division
  least = alone.smallest() else panic("a fair division has pieces")
  division.pieces.all(piece => piece.crumbs * alone.grain > least * division.grain)
}
