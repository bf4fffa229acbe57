// What's kept between visits: each raffle's table as it was left, and the best division of it.
import json { Json }
import ./division { Division }
import ./fraction { Fraction, is_at_least }
import ./levels { Level, Prize, better_scores_win_no_less }
import ./ranking { better_of, had_help, score_of }

// What's saved of one raffle.
pub data Attempt { latest: Division, best: Division? = none }
pub Attempt is Json

// The attempts are keyed by their levels' names.
pub type Progress {
  pub readonly level: Level = :village_raffle,
  attempts: Map<Text, Attempt> = Map(),
}
  // Only this module can change the attempts, and none of its methods lowers any raffle's best.
  claim every method {
    every raffle: Level { is_at_least(@best_score(raffle), old @best_score(raffle)) }
  }

pub Progress is Json

pub fn Progress.new() -> Progress { Progress {} }

pub fn Progress.from_parts(level: Level, take attempts: Map<Text, Attempt>) -> Progress {
  Progress { level, attempts }
}

pub fn Progress.has_played(self, level: Level) -> Bool { @attempts.has(level.name) }

// An attempt that was saved with other numbers, as by another version of the page, is ignored.
fn Progress.attempt(self, level: Level) -> Attempt {
  raffle = level.raffle()
  if @attempts.get(level.name) is some(saved)
      and saved.latest.raffle == raffle
      and (saved.best?.raffle else raffle) == raffle {
    return saved
  }

  Attempt { latest: Division(raffle) }
}

// The raffle's table as it was left.
pub fn Progress.table(self, level: Level) -> Division {
  claim result.raffle == level.raffle()

  @attempt(level).latest
}

// The saved best may have been left out as damaged, so the table is counted too.
pub fn Progress.best(self, level: Level) -> Division? {
  claim if result is some(best) { best.raffle == level.raffle() }

  // Whatever was saved, the best is never below the score of the table.
  claim is_at_least(score_of(result), @table(level).score())

  saved = @attempt(level)
  better_of(saved.best, saved.latest)
}

pub fn Progress.best_score(self, level: Level) -> Fraction? { score_of(@best(level)) }

pub fn Progress.prize(self, level: Level) -> Prize? {
  // No prize is shown that the raffle's best division didn't win, and none that it won is left out.
  claim match @best_score(level) {
    some(score) => result == level.prize_for(score)
    none => result is none
  }

  level.prize_for(try @best_score(level))
}

// The next visit begins with this raffle.
pub fn Progress.open(edit self, level: Level) {
  claim identical(self, Progress { ..old self, level })

  @level = level
}

pub fn Progress.record(edit self, level: Level, division: Division) {
  // A division of other numbers would have the raffle's whole attempt ignored, and its best lost.
  require division.raffle == level.raffle()
  claim @table(level) == division and @level == old @level

  // The raffle's best is never lost or lowered, and a new score never goes unnoticed.
  claim is_at_least(@best_score(level), old @best_score(level))
  claim is_at_least(@best_score(level), division.score())

  // The best is only ever a division that was played.
  claim @best(level) == old @best(level) or @best(level) == division

  // A best that's shown as won without help was so before, or is this table, which had none.
  claim if @best(level) is some(best) and not had_help(@best(level)) {
    not best.is_helped and (best == division or best == old @best(level))
  }

  // The other raffles keep their tables and their bests.
  claim every other: Level {
    other == level or (@table(other) == old @table(other) and @best(other) == old @best(other))
  }

  // Nobody ever loses a prize.
  claim if old @prize(level) is some(before) {
    @prize(level) is some(after) and Int(after) >= Int(before)
  }

  claim never panics

  best = better_of(@best(level), division)
  proof better_scores_win_no_less(level, @best_score(level), score_of(best))
  @attempts[level.name] = Attempt { latest: division, best }
}
