// What's kept between visits: each raffle's table as it was left, and the best division of it.
import json { Json }
import ./division { Division }
import ./fraction { Fraction }
import ./levels { Level, Prize }

// The best is kept as a division and not as a number, so every score that's shown is worked out by
// the rules, even after a reload.
pub data Attempt { latest: Division, best: Division? = none }

pub fn Attempt.best_score(self) -> Fraction? { (try @best).score() }

pub fn Attempt.record(edit self, division: Division) {
  claim @latest == division

  // A best score is never lost or lowered, and a new score never goes unnoticed.
  claim if old @best_score() is some(before) {
    @best_score() is some(after) and not after.is_below(before)
  }

  claim if division.score() is some(score) {
    @best_score() is some(after) and not after.is_below(score)
  }

  @latest = division
  score = division.score() else return
  if @best_score() is not some(best) or best.is_below(score) { @best = division }
}

// The attempts are keyed by their levels' names.
pub data Progress { level: Level = :village_raffle, attempts: Map<Text, Attempt> = Map() }
pub Progress is Json

// An attempt that was saved with other numbers, as by another version of the page, is ignored.
pub fn Progress.attempt(self, level: Level) -> Attempt {
  raffle = level.raffle()
  if @attempts.get(level.name) is some(saved)
      and saved.latest.raffle == raffle
      and (saved.best?.raffle else raffle) == raffle {
    return saved
  }

  Attempt { latest: Division(raffle) }
}

pub fn Progress.prize(self, level: Level) -> Prize? {
  level.prize_for(try @attempt(level).best_score())
}

pub fn Progress.record(edit self, level: Level, division: Division) {
  var attempt = @attempt(level)
  attempt.record(division)
  @attempts[level.name] = attempt
}
