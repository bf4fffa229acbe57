// What's kept between visits: each raffle's table as it was left, and the best division of it.
import json { Json }
import ./division { Division }
import ./fraction { Fraction, is_exactly }
import ./levels { Level, Prize }

// The best is kept as a division and not as a number, so every score that's shown is worked out by
// the rules, even after a reload.
pub data Attempt { latest: Division, best: Division? = none }
pub Attempt is Json

pub fn Attempt.best_score(self) -> Fraction? {
  // The claims below all go by this, so it has to be the smallest piece that was really served.
  claim if @best is some(best) and best.is_fair() {
    result is some(size) and is_exactly(size, best.smallest() else 0, best.whole())
  } else {
    result is none
  }

  (try @best).score()
}

pub fn Attempt.has_helped_best(self) -> Bool { @best is some(best) and best.is_helped }

pub fn Attempt.record(edit self, division: Division) {
  claim @latest == division

  // The best is only ever a division that was played.
  claim @best == old @best or @best == division

  // A best score is never lost or lowered, and a new score never goes unnoticed.
  claim if old @best_score() is some(before) {
    @best_score() is some(after) and not after.is_below(before)
  }

  claim if division.score() is some(score) {
    @best_score() is some(after) and not after.is_below(score)
  }

  // A higher score replaces the best, and an equal one does only to take away its mark of help.
  claim if old @best_score() is some(before) and division.score() is some(score) {
    is_equal = score.top * before.bottom == before.top * score.bottom
    replaces =
      before.is_below(score) or (is_equal and old @has_helped_best() and not division.is_helped)
    @best == if replaces { some(division) } else { old @best }
  }

  @latest = division
  score = division.score() else return
  if @best_score() is some(best) and not best.is_below(score) {
    if score.is_below(best) or division.is_helped or not @has_helped_best() { return }
  }

  @best = division
}

// A part of a save that couldn't be read, and was left out.
pub type Loss = table(Level) | best(Level) | open_raffle | unknown_raffle | every_raffle

// The attempts are keyed by their levels' names.
pub type Progress {
  pub readonly level: Level = :village_raffle,
  attempts: Map<Text, Attempt> = Map(),
  // These are about the text that this was read from, and aren't saved.
  pub readonly losses: List<Loss> = [],
}
  // Only this module can change the attempts, and none of its methods lowers any raffle's best.
  claim every method {
    every raffle: Level {
      is_at_least(@attempt(raffle).best_score(), old @attempt(raffle).best_score())
    }
  }

pub Progress is Json { skip losses }

pub fn Progress.new() -> Progress { Progress {} }

pub fn Progress.from_parts(
  level: Level,
  take attempts: Map<Text, Attempt>,
  take losses: List<Loss>,
) -> Progress {
  Progress { level, attempts, losses }
}

// An attempt that was saved with other numbers, as by another version of the page, is ignored.
pub fn Progress.attempt(self, level: Level) -> Attempt {
  claim result.latest.raffle == level.raffle()
  claim if result.best is some(best) { best.raffle == level.raffle() }

  // Whatever was saved, the best is never below the score of the table.
  claim is_at_least(result.best_score(), result.latest.score())

  raffle = level.raffle()
  if @attempts.get(level.name) is some(saved)
      and saved.latest.raffle == raffle
      and (saved.best?.raffle else raffle) == raffle {
    // The saved best may have been left out, and then a fair table takes its place.
    var attempt = saved
    attempt.record(saved.latest)
    return attempt
  }

  Attempt { latest: Division(raffle) }
}

pub fn Progress.prize(self, level: Level) -> Prize? {
  // No prize is shown that the raffle's best division didn't win, and none that it won is left out.
  claim match @attempt(level).best_score() {
    some(score) => result == level.prize_for(score)
    none => result is none
  }

  level.prize_for(try @attempt(level).best_score())
}

pub fn Progress.forget_losses(edit self) { @losses.clear() }

// The next visit begins with this raffle.
pub fn Progress.open(edit self, level: Level) {
  claim identical(self, Progress { ..old self, level })

  @level = level
}

pub fn Progress.record(edit self, level: Level, division: Division) {
  // A division of other numbers would have the raffle's whole attempt ignored, and its best lost.
  require division.raffle == level.raffle()
  claim @attempt(level).latest == division and @level == old @level

  // The raffle's best is never lost or lowered, and a new score never goes unnoticed.
  claim is_at_least(@attempt(level).best_score(), old @attempt(level).best_score())
  claim is_at_least(@attempt(level).best_score(), division.score())

  // The best is only ever a division that was played.
  claim @attempt(level).best == old @attempt(level).best or @attempt(level).best == division

  // A best that's shown as won without help was so before, or is this table, which had none.
  claim if @attempt(level).best is some(best) and not @attempt(level).has_helped_best() {
    not best.is_helped and (best == division or best == old @attempt(level).best)
  }

  // The other raffles keep their tables and their bests.
  claim every other: Level { other == level or @attempt(other) == old @attempt(other) }

  // Nobody ever loses a prize.
  claim if old @prize(level) is some(before) {
    @prize(level) is some(after) and Int(after) >= Int(before)
  }

  claim never panics

  var attempt = @attempt(level)
  attempt.record(division)
  proof keeps_the_prize(level, @attempt(level).best_score(), attempt.best_score())
  @attempts[level.name] = attempt
}

// Adds what a tab has played, and hasn't saved, to a save that's newer than the one that it knew.
// `own` is the `known` save with that play in it. The raffles that it has `shown` also keep their
// tables if the newer save has lost them.
pub fn Progress.keep_missed(edit self, known: Progress, own: Progress, shown: [Level]) {
  claim every level: Level { keeps_missed_best(self, level, known, own) }

  if @level == known.level { @open(own.level) }
  for at, level in Level.all {
    invariant every done in Level.all[..at] { keeps_missed_best(self, done, known, own) }
    invariant every raffle: Level {
      is_at_least(@attempt(raffle).best_score(), old @attempt(raffle).best_score())
    }

    if shown.has(level) or own.attempt(level).best != known.attempt(level).best {
      @keep_missed_in(level, known, own)
    }
  }
}

spec fn keeps_missed_best(save: Progress, level: Level, known: Progress, own: Progress) -> Bool {
  own.attempt(level).best == known.attempt(level).best
    or is_at_least(save.attempt(level).best_score(), own.attempt(level).best_score())
}

fn Progress.keep_missed_in(edit self, level: Level, known: Progress, own: Progress) {
  spec theirs = old @attempt(level).latest

  // A table that another tab has changed stays as that tab left it, and otherwise it's this tab's.
  claim @attempt(level).latest
    == if old @has_table(level) and theirs != known.attempt(level).latest {
      theirs
    } else {
      own.attempt(level).latest
    }

  // Whichever table stays, a best that the save has missed isn't lost.
  claim keeps_missed_best(self, level, known, own)

  claim every other: Level { other == level or @attempt(other) == old @attempt(other) }

  (saved, before, played) = (@attempt(level), known.attempt(level), own.attempt(level))
  table = if @has_table(level) and saved.latest != before.latest {
    saved.latest
  } else {
    played.latest
  }

  if played.best is some(best) and played.best != before.best { @record(level, best) }
  spec kept = @attempt(level).best_score()
  if table != @attempt(level).latest { @record(level, table) }
  proof is_at_least_chains(@attempt(level).best_score(), kept, played.best_score())
}

// A table that's damaged, or has been erased with the site's data, is no move of another tab's.
fn Progress.has_table(self, level: Level) -> Bool {
  @attempts.has(level.name) and not @losses.has(:table(level))
}

// Any score is better than none.
spec fn is_at_least(score: Fraction?, floor: Fraction?) -> Bool {
  if floor is some(low) {
    score is some(high) and high.top * low.bottom >= low.top * high.bottom
  }
}

proof fn is_at_least_chains(high: Fraction?, middle: Fraction?, low: Fraction?) {
  claim if is_at_least(high, middle) and is_at_least(middle, low) { is_at_least(high, low) }
}

proof fn keeps_the_prize(level: Level, before: Fraction?, after: Fraction?) {
  require is_at_least(after, before)
  claim if before is some(low) and after is some(high) {
    Int(level.prize_for(high)) >= Int(level.prize_for(low))
  }
}
