// Finds changes that raise a sharing's worth.
import ./changes { Change, applied, possible }
import ./sharing { Sharing }

// The change that raises the worth most, if any does.
pub fn best_single(sharing: Sharing) -> List<Change>? {
  best_of(sharing, possible(sharing).map(change => [change].list()))
}

// Of the lists that raise the worth most, this gives the first.
fn best_of(sharing: Sharing, lists: [List<Change>]) -> List<Change>? {
  var best: List<Change>? = none, highest = sharing.worth()
  for list in lists {
    worth = applied(sharing, list).worth()
    if highest.is_below(worth) { (best, highest) = (list, worth) }
  }

  best
}
