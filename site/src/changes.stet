// The ways to change who shares which cake.
import ./sharing { Helping, Sharing }

pub type Change =
  | leave(Helping)
  | join(Helping)
  | pass(Helping, to: Int)
  // The first is of the earlier cake.
  | trade(Helping, Helping)

// The pieces that their winners give up.
pub fn Change.takes(self) -> List<Helping> {
  match self {
    :leave(piece) | :pass(piece, _) => [piece]
    :join(_) => []
    :trade(first, second) => [first, second]
  }
}

// The pieces that winners get.
pub fn Change.gives(self) -> List<Helping> {
  match self {
    :leave(_) => []
    :join(piece) => [piece]
    :pass(piece, to) => [Helping { ..piece, plate: to }]
    :trade(first, second) => [
      Helping { ..first, plate: second.plate },
      Helping { ..second, plate: first.plate },
    ]
  }
}

pub fn Change.concerns(self) -> List<Helping> { @takes() + @gives() }

pub fn Change.clashes_with(self, other: Change) -> Bool {
  theirs = other.concerns()
  @concerns().any(helping => theirs.has(helping))
}

// Every change that can be made, in the order that settles ties.
pub fn possible(sharing: Sharing) -> List<Change> {
  var served = List<Helping>(), unserved = List<Helping>()
  for cake in 0..sharing.raffle.cakes {
    for plate in 0..sharing.raffle.winners {
      helping = Helping { cake, plate }
      if sharing.has(cake, plate) { served.push(helping) } else { unserved.push(helping) }
    }
  }

  var passes = List<Change>(), trades = List<(Helping, Helping)>()
  for piece in served {
    for wanted in unserved {
      if wanted.cake == piece.cake { passes.push(:pass(piece, wanted.plate)) }
    }

    for other in served {
      if piece.cake < other.cake
          and not sharing.has(piece.cake, other.plate)
          and not sharing.has(other.cake, piece.plate) {
        trades.push((piece, other))
      }
    }
  }

  trades.sort_by(((first, second)) => (first.cake, second.cake, first.plate, second.plate))
  served.map(piece => Change.leave(piece))
    + unserved.map(piece => Change.join(piece))
    + passes
    + trades.map(((first, second)) => Change.trade(first, second))
}

// The changes have to be possible, and no two may concern the same piece.
pub fn applied(before: Sharing, changes: [Change]) -> Sharing {
  var sharing = before
  for change in changes {
    for helping in change.concerns() { sharing.flip(helping) }
  }

  sharing
}
