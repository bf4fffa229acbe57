// The ways to change who shares which cake.
import ./division { Division }

// Names one winner's piece of one cake, whether or not they have it now.
pub data PieceId { cake: Int, plate: Int }

pub type Change =
  | leave(PieceId)
  | join(PieceId)
  | pass(PieceId, to: Int)
  // The first is of the earlier cake.
  | trade(PieceId, PieceId)

// The pieces that their winners give up.
pub fn Change.takes(self) -> List<PieceId> {
  match self {
    :leave(piece) | :pass(piece, _) => [piece]
    :join(_) => []
    :trade(first, second) => [first, second]
  }
}

// The pieces that winners get.
pub fn Change.gives(self) -> List<PieceId> {
  match self {
    :leave(_) => []
    :join(piece) => [piece]
    :pass(piece, to) => [PieceId { ..piece, plate: to }]
    :trade(first, second) => [
      PieceId { ..first, plate: second.plate },
      PieceId { ..second, plate: first.plate },
    ]
  }
}

// Whether its winners have every piece that it gives and none that it takes, whatever the sizes.
pub fn Change.is_done_on(self, table: Division) -> Bool {
  claim result == match self {
    :leave(piece) => not is_served(table, piece.cake, piece.plate)
    :join(piece) => is_served(table, piece.cake, piece.plate)
    :pass(piece, to) => is_passed(table, piece, to)
    :trade(first, second) =>
      is_passed(table, first, second.plate) and is_passed(table, second, first.plate)
  }

  @gives().all(it => table.size_of(it.cake, it.plate) > 0)
    and @takes().all(it => table.size_of(it.cake, it.plate) == 0)
}

spec fn is_served(table: Division, cake: Int, plate: Int) -> Bool {
  any piece in table.pieces { piece.is_of(cake, plate) }
}

spec fn is_passed(table: Division, piece: PieceId, to: Int) -> Bool {
  is_served(table, piece.cake, to) and not is_served(table, piece.cake, piece.plate)
}

pub fn Change.concerns(self) -> List<PieceId> { @takes() + @gives() }

pub fn Change.clashes_with(self, other: Change) -> Bool {
  theirs = other.concerns()
  @concerns().any(piece => theirs.has(piece))
}
