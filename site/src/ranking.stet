// Which of a player's divisions is their best.
//
// A best is kept as a division and not as a number, so every score that's shown is worked out by
// the rules, even after a reload.
import ./division { Division }
import ./fraction { Fraction, is_at_least, is_exactly }

pub fn score_of(best: Division?) -> Fraction? {
  // The claims about bests all go by this, so it has to be the smallest piece that was served.
  claim if best is some(division) and division.is_fair() {
    result is some(size) and is_exactly(size, division.smallest() else 0, division.whole())
  } else {
    result is none
  }

  (try best).score()
}

pub fn had_help(best: Division?) -> Bool { best is some(division) and division.is_helped }

// The best, once this division has been played too.
pub fn better_of(best: Division?, played: Division) -> Division? {
  // The best is only ever a division that was played.
  claim result == best or result == played

  // A best score is never lost or lowered, and a new score never goes unnoticed.
  claim is_at_least(score_of(result), score_of(best))
  claim is_at_least(score_of(result), played.score())

  // A higher score replaces the best, and an equal one does only to take away its mark of help.
  claim if score_of(best) is some(before) and played.score() is some(score) {
    is_equal = score.top * before.bottom == before.top * score.bottom
    replaces = before.is_below(score) or (is_equal and had_help(best) and not played.is_helped)
    result == if replaces { some(played) } else { best }
  }

  score = played.score() else return best
  before = score_of(best) else return played
  if before.is_below(score) { return played }
  if score.is_below(before) { return best }
  if had_help(best) and not played.is_helped { played } else { best }
}
