// Keeps the choice of who shares which cake, and moves the cuts to their best sizes.
import ./division { Crumbs, Division, Grain, is_shared_alike }
import ./fraction { fewer_crumbs_are_below, is_exactly }
import ./spread { spread }
import ./squeeze {
  Squeeze, has_room, is_small, is_squeeze_of, limits_every_fair_division, tightest,
}

// No sizes can make this sharing fair, and the squeeze shows why.
pub data Hopeless { squeeze: Squeeze }

// The squeeze shows why the smallest piece can't be larger.
pub data Adjusted { division: Division, squeeze: Squeeze }

pub fn adjust(rough: Division) -> Adjusted fails Hopeless {
  claim if succeeds {
    result.division.is_fair() and is_shared_alike(result.division, rough)
  }

  claim if succeeds { result.division.is_helped == rough.is_helped }

  // The reason that it gives is true of the new sizes.
  claim if succeeds { sets_the_score(result.squeeze, result.division) }

  // The smallest piece of a fair division never shrinks.
  claim if rough.is_fair() { succeeds and is_no_better(rough, result.division) }

  // It refuses only if no sizes are fair, and otherwise no fair sizes beat the ones that it gives.
  claim every rival: Division {
    if rival.is_fair() and is_shared_alike(rival, rough) {
      succeeds and is_no_better(rival, result.division)
    }
  }

  claim never panics
  claim terminates

  squeeze = tightest(rough)
  prove every rival: Division {
    if rival.is_fair() and is_shared_alike(rival, rough) { is_held_by(rival, squeeze) }
  } by {
    holds_any_rival(squeeze, rough, rival)
  }

  if squeeze.is_hopeless() { fail Hopeless { squeeze } }
  division = if is_already_best(rough, squeeze) { rough } else { stretch(rough, squeeze) }
  Adjusted { division, squeeze }
}

fn is_already_best(division: Division, squeeze: Squeeze) -> Bool {
  claim if result { division.is_fair() and reaches(division, squeeze) }

  squeeze.pinched > 0
    and division.is_fair()
    and division.pieces.all(
      piece => piece.crumbs * squeeze.pinched >= squeeze.owed * division.grain
    )
}

// Starts every piece at the size that the squeeze allows, and adds the rest of each cake to them.
fn stretch(rough: Division, squeeze: Squeeze) -> Division {
  proved require is_small(squeeze) and squeeze.owed > 0 and squeeze.pinched > 0
  proved require has_room(rough.raffle, rough.pieces, squeeze.owed, squeeze.pinched)
  claim result.is_fair() and is_shared_alike(result, rough) and reaches(result, squeeze)
  claim result.is_helped == rough.is_helped

  // With this grain, the pinched pieces' average is a whole number of crumbs.
  grain = Grain(rough.raffle.marks * squeeze.pinched)
  least = Crumbs(rough.raffle.marks * squeeze.owed)
  spread(rough, grain, least)
}

// The squeeze is true of a fair division, and its pinched pieces' average is the smallest piece.
pub spec fn sets_the_score(squeeze: Squeeze, division: Division) -> Bool {
  division.is_fair()
    and is_squeeze_of(squeeze, division.raffle, division.pieces)
    and reaches(division, squeeze)
    and is_held_by(division, squeeze)
}

// The rival has a piece that's no larger than any of the division's.
pub spec fn is_no_better(rival: Division, division: Division) -> Bool {
  any theirs in rival.pieces {
    every ours in division.pieces { theirs.crumbs * division.grain <= ours.crumbs * rival.grain }
  }
}

// No piece is below the pinched pieces' average.
spec fn reaches(division: Division, squeeze: Squeeze) -> Bool {
  squeeze.pinched > 0 and every piece in division.pieces {
    piece.crumbs * squeeze.pinched >= squeeze.owed * division.grain
  }
}

// Some piece is at or below the pinched pieces' average.
spec fn is_held_by(division: Division, squeeze: Squeeze) -> Bool {
  any piece in division.pieces {
    piece.crumbs * squeeze.pinched <= squeeze.owed * division.grain
  }
}

proof fn holds_any_rival(squeeze: Squeeze, rough: Division, rival: Division) {
  require is_squeeze_of(squeeze, rough.raffle, rough.pieces)
  require rival.is_fair() and is_shared_alike(rival, rough)
  claim is_held_by(rival, squeeze)

  limits_every_fair_division(squeeze, rival, rival.smallest() else 0)
}

pub proof fn no_better_scores_no_more(rival: Division, division: Division) {
  require rival.raffle == division.raffle and division.is_fair()
  claim if rival.score() is some(theirs) and is_no_better(rival, division) {
    division.score() is some(ours) and not ours.is_below(theirs)
  }

  if rival.score() is some(theirs)
      and division.score() is some(ours)
      and is_no_better(rival, division) {
    (their_least, our_least) = (rival.smallest() else 0, division.smallest() else 0)
    prove their_least * division.grain <= our_least * rival.grain
    fewer_crumbs_are_below(
      ours,
      theirs,
      our_least * rival.grain,
      their_least * division.grain,
      rival.whole() * division.grain,
    )
  }
}
