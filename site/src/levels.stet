// The raffles on offer, from the easiest to the hardest, and the prizes that a score wins in them.
import json { Json }
import ./adjust { adjust }
import ./division { Count, Division, Raffle }
import ./fraction { Bottom, Fraction, Top, fewer_crumbs_are_below, is_at_least, is_exactly }

// The target, top/bottom, is the highest score possible. The marks are chosen so that the knife can
// cut it.
pub table Level | title: Str | cakes: Count | winners: Count | marks: Count | top: Top
    | bottom: Bottom {
  elevenses      | "Elevenses"             | 3 | 5  | 8 | 1  | 4
  whist_drive    | "The whist drive"       | 4 | 5  | 8 | 3  | 10
  village_raffle | "The village raffle"    | 5 | 7  | 6 | 5  | 21
  bell_ringers   | "The bell ringers’ tea" | 5 | 8  | 6 | 1  | 4
  choir_picnic   | "The choir picnic"      | 5 | 9  | 4 | 2  | 9
  flower_show    | "The flower show"       | 7 | 9  | 4 | 5  | 18
  barn_dance     | "The barn dance"        | 7 | 10 | 6 | 7  | 30
  cricket_tea    | "The cricket tea"       | 5 | 11 | 6 | 13 | 66
  harvest_supper | "The harvest supper"    | 9 | 11 | 4 | 13 | 44
  bakers_dozen   | "The baker’s dozen"     | 8 | 13 | 4 | 1  | 4
}

pub Level is Json

// Each word is a winner, and its digits are the cakes that they share in the answer.
table answer_sharing(level: Level) -> Str {
  :elevenses      => "01 02 02 12 12"
  :whist_drive    => "01 03 12 13 23"
  :village_raffle => "0 04 1 12 23 234 34"
  :bell_ringers   => "01 02 03 04 1 2 3 4"
  :choir_picnic   => "0 03 04 1 13 14 2 23 24"
  :flower_show    => "01 05 06 13 14 23 25 34 56"
  :barn_dance     => "0 06 1 15 2 23 34 356 45 46"
  :cricket_tea    => "02 03 04 04 13 13 14 14 23 23 24"
  :harvest_supper => "04 06 07 13 15 16 23 28 34 58 78"
  :bakers_dozen   => "06 06 07 13 15 16 25 26 27 34 35 45 47"
}

pub fn Level.raffle(self) -> Raffle { Raffle { cakes: @cakes, winners: @winners, marks: @marks } }

pub fn Level.next(self) -> Level? { Level.all.get(Int(self) + 1) }

pub fn Level.target(self) -> Fraction {
  claim is_exactly(result, @top, @bottom)

  Fraction(@top, @bottom)
}

// Filling one plate after another always leaves a piece this small.
pub fn Level.sliver(self) -> Fraction {
  claim is_exactly(result, 1, @winners)

  Fraction(1, @winners)
}

// A division that reaches the target, which the hints show.
pub fn Level.answer(self) -> Division {
  var rough = Division(@raffle())
  for plate, cakes in answer_sharing(self).words().list() {
    for digit in cakes.bytes {
      rough.resize(Int(digit - '0'), plate, 1) catch _ { panic("there's always room for a crumb") }
    }
  }

  (adjust(rough) catch _ { panic("each answer's sharing can be made fair") }).division
}

pub table Prize | title: Str     | place: Str {
  third         | "Third prize"  | "3rd"
  second        | "Second prize" | "2nd"
  first         | "First prize"  | "1st"
}

pub fn Level.prize_for(self, score: Fraction) -> Prize {
  claim (result is :first) == (score.top * @bottom >= @top * score.bottom)
  claim (result is :third) == (score.top * @winners <= score.bottom)
  claim never panics

  if not score.is_below(@target()) { return :first }
  if @sliver().is_below(score) { :second } else { :third }
}

// Doing better never costs a prize.
pub proof fn better_scores_win_no_less(level: Level, worse: Fraction?, better: Fraction?) {
  require is_at_least(better, worse)
  claim if worse is some(low) and better is some(high) {
    Int(level.prize_for(high)) >= Int(level.prize_for(low))
  }
}

// What a prize says about the pieces on the plates. A sliver is one grain.
pub proof fn prizes_go_by_the_pieces(level: Level, division: Division, score: Fraction) {
  require division.raffle == level.raffle() and division.score() == score
  claim (level.prize_for(score) is :third)
    == any piece in division.pieces { piece.crumbs <= division.grain }
  claim (level.prize_for(score) is :first) == every piece in division.pieces {
    piece.crumbs * level.bottom >= level.top * division.whole()
  }

  least = division.smallest() else 0
  fewer_crumbs_are_below(level.sliver(), score, division.grain, least, division.whole())
}
