import ./division { Crumbs }
import ./helpers { helped, in_a_row }
import ./levels { Level }

test "a higher score replaces the best, and an equal one only if it alone had no help" {
  (low, high) = (in_a_row(:elevenses), Level.elevenses.answer())
  finer =
    high.recut(high.grain * 2, high.pieces.map(it => Crumbs(it.crumbs * 2))) else panic("it fits")
  for (best, played, replaces) in [
    (low, helped(high), true), (helped(low), helped(high), true), (helped(low), high, true),
    (helped(high), low, false), (high, helped(low), false),
    (helped(high), finer, true), (high, helped(finer), false),
    (high, finer, false), (helped(high), helped(finer), false),
  ] {
    expect better_of(best, played) == if replaces { played } else { best }
  }
}
