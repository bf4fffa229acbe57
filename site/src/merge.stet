// Puts what this tab has played together with a save that another tab has written.
//
// `known` is the save as this tab last saw it, and `own` is that save with this tab's play in it.
// So where those two differ, the save has missed something.
import ./fraction { is_at_least, is_in_order }
import ./levels { Level }
import ./progress { Progress }
import ./salvage { Salvaged }

// The newer save, with what it has missed. The raffles that this tab has `shown` also keep their
// tables if the newer save has lost them.
pub fn merged(newer: Salvaged, known: Progress, own: Progress, shown: [Level]) -> Progress {
  claim keeps_every_best(result, newer.progress)
  claim every level: Level { keeps_missed_best(result, level, known, own) }

  var save = newer.progress
  if save.level == known.level { save.open(own.level) }
  for at, level in Level.all {
    invariant every done in Level.all[..at] { keeps_missed_best(save, done, known, own) }
    invariant keeps_every_best(save, newer.progress)

    if shown.has(level) or own.best(level) != known.best(level) {
      merge_raffle(edit save, level, newer.has_table(level), known, own)
    }
  }

  save
}

// A table that's damaged, or has been erased with the site's data, is no move of another tab's.
fn merge_raffle(
  edit save: Progress,
  level: Level,
  has_table: Bool,
  known: Progress,
  own: Progress,
) {
  spec theirs = old save.table(level)

  // A table that another tab has changed stays as that tab left it, and otherwise it's this tab's.
  claim save.table(level)
    == if has_table and theirs != known.table(level) { theirs } else { own.table(level) }

  // Whichever table stays, neither tab's best is lost.
  claim keeps_every_best(save, old save) and keeps_missed_best(save, level, known, own)

  claim every other: Level {
    other == level
      or (save.table(other) == old save.table(other) and save.best(other) == old save.best(other))
  }

  is_changed = has_table and save.table(level) != known.table(level)
  table = if is_changed { save.table(level) } else { own.table(level) }
  if own.best(level) is some(best) and known.best(level) != best { save.record(level, best) }
  spec kept = save.best_score(level)
  if table != save.table(level) { save.record(level, table) }
  proof is_in_order(save.best_score(level), kept, own.best_score(level))
}

spec fn keeps_every_best(after: Progress, before: Progress) -> Bool {
  every level: Level {
    is_at_least(after.best_score(level), before.best_score(level))
  }
}

spec fn keeps_missed_best(save: Progress, level: Level, known: Progress, own: Progress) -> Bool {
  own.best(level) == known.best(level) or is_at_least(save.best_score(level), own.best_score(level))
}
