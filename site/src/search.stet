// Finds changes that raise a sharing's worth.
import ./changes { Change, PieceId }
import ./sharing { Sharing }

// With more winners than this, there are too many pairs of changes to try.
const most_winners_for_pairs = 7

// Gives the best single change, or else a list from which none can be left out. `better` is any
// sharing that's worth more.
pub fn improvement(sharing: Sharing, better: Sharing) -> List<Change> {
  if best_single(sharing) is some(single) { return single }
  if sharing.raffle.winners <= most_winners_for_pairs and best_pair(sharing) is some(pair) {
    return pair
  }

  without_needless(sharing, leading_to(sharing, better.lined_up_with(sharing)))
}

fn best_single(sharing: Sharing) -> List<Change>? {
  best_of(sharing, possible(sharing).map(change => [change].list()))
}

fn best_pair(sharing: Sharing) -> List<Change>? {
  all = possible(sharing)
  var pairs = List<List<Change>>()
  for at, first in all {
    for second in all[at + 1..] {
      if not first.clashes_with(second) { pairs.push([first, second]) }
    }
  }

  best_of(sharing, pairs)
}

// Of the lists that raise the worth most, this gives the first.
fn best_of(sharing: Sharing, lists: [List<Change>]) -> List<Change>? {
  var best: List<Change>? = none, highest = sharing.worth()
  for list in lists {
    worth = applied(sharing, list).worth()
    if highest.is_below(worth) { (best, highest) = (list, worth) }
  }

  best
}

// Turns one sharing into the other. Trades and passes are picked first, since they do the most.
fn leading_to(sharing: Sharing, goal: Sharing) -> List<Change> {
  var reached = sharing, list = List<Change>()
  for change in reverse possible(sharing) {
    if change.concerns().all(it => reached.has(it.cake, it.plate) != goal.has(it.cake, it.plate)) {
      reached = applied(reached, [change])
      list.push(change)
    }
  }

  list.reversed()
}

// Leaving one change out can make another needless, so this goes round until none is.
fn without_needless(sharing: Sharing, take list: List<Change>) -> List<Change> {
  worth = sharing.worth()
  loop {
    size = list.size
    for at in reverse 0..size {
      rest = list[..at] + list[at + 1..]
      if worth.is_below(applied(sharing, rest).worth()) { list = rest }
    }

    if list.size == size { return list }
  }
}

// Every change that can be made, in the order that settles ties.
fn possible(sharing: Sharing) -> List<Change> {
  var served = List<PieceId>(), unserved = List<PieceId>()
  for cake in 0..sharing.raffle.cakes {
    for plate in 0..sharing.raffle.winners {
      piece = PieceId { cake, plate }
      if sharing.has(cake, plate) { served.push(piece) } else { unserved.push(piece) }
    }
  }

  var passes = List<Change>(), trades = List<(PieceId, PieceId)>()
  for piece in served {
    for wanted in unserved {
      if wanted.cake == piece.cake { passes.push(:pass(piece, wanted.plate)) }
    }

    for other in served {
      if piece.cake < other.cake
          and not sharing.has(piece.cake, other.plate)
          and not sharing.has(other.cake, piece.plate) {
        trades.push((piece, other))
      }
    }
  }

  trades.sort_by(((first, second)) => (first.cake, second.cake, first.plate, second.plate))
  served.map(piece => Change.leave(piece))
    + unserved.map(piece => Change.join(piece))
    + passes
    + trades.map(((first, second)) => Change.trade(first, second))
}

// The changes have to be possible, and no two may concern the same piece.
fn applied(before: Sharing, changes: [Change]) -> Sharing {
  var sharing = before
  for change in changes {
    for piece in change.concerns() { sharing.flip(piece) }
  }

  sharing
}
