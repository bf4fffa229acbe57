// Why a choice of who shares which cake can't do better.
//
// Take some cakes, and a group of plates that gets all of their pieces. Once those cakes are eaten,
// the group is still owed a certain amount, which has to come in its pieces of other cakes. Those
// pieces are *pinched*: the smallest can be no larger than their average. The tightest such squeeze
// sets the best size of the smallest piece, by the max-flow min-cut theorem.
import ./division { Division, Piece, Raffle, cut_from, has_few_pieces, put_on }
import ./tightness {
  candidates_are_enough, holds_cakes, holds_plate, is_as_tight, picked, piece_count, sharers,
}

pub data Squeeze {
  // These say whether each cake and each plate is in the group.
  cakes: List<Bool>,
  plates: List<Bool>,
  // The group is still owed owed/winners of a cake.
  owed: Int,
  // This is how many pieces that has to come in.
  pinched: Int,
}

pub fn Squeeze.pinches(self, cake: Int, plate: Int) -> Bool {
  require 0 <= cake < @cakes.size, 0 <= plate < @plates.size

  @plates[plate] and not @cakes[cake]
}

// The group has more cake than it can eat, or leaves nothing for a piece that it was promised.
pub fn Squeeze.is_hopeless(self) -> Bool { @owed < 0 or (@owed == 0 and @pinched > 0) }

pub spec fn is_squeeze_of(squeeze: Squeeze, raffle: Raffle, pieces: [Piece]) -> Bool {
  is_group(squeeze.cakes, squeeze.plates, raffle, pieces)
    and squeeze.owed == owed_to(squeeze.cakes, squeeze.plates, raffle)
    and squeeze.pinched == pinched_by(squeeze.cakes, squeeze.plates, pieces)
}

// The plates get all the pieces of the cakes.
pub spec fn is_group(cakes: [Bool], plates: [Bool], raffle: Raffle, pieces: [Piece]) -> Bool {
  cakes.size == raffle.cakes and plates.size == raffle.winners and every piece in pieces {
    if is_in(cakes, piece.cake) { is_in(plates, piece.plate) }
  }
}

pub spec fn owed_to(cakes: [Bool], plates: [Bool], raffle: Raffle) -> Int {
  members(plates) * raffle.cakes - members(cakes) * raffle.winners
}

pub spec fn pinched_by(cakes: [Bool], plates: [Bool], pieces: [Piece]) -> Int {
  pieces.count(piece => is_in(plates, piece.plate) and not is_in(cakes, piece.cake))
}

// No group stands in the way of giving every piece `least` crumbs, at this grain.
pub spec fn has_room(raffle: Raffle, pieces: [Piece], least: Int, grain: Int) -> Bool {
  every cakes: List<Bool> {
    every plates: List<Bool> {
      if is_group(cakes, plates, raffle, pieces) {
        least * pinched_by(cakes, plates, pieces) <= owed_to(cakes, plates, raffle) * grain
      }
    }
  }
}

pub spec fn is_in(group: [Bool], number: Int) -> Bool { 0 <= number < group.size and group[number] }

pub spec fn members(group: [Bool]) -> Int { group.count(is_member => is_member) }

// Finds a hopeless squeeze if there is one, and otherwise the one whose pieces are smallest.
pub fn tightest(division: Division) -> Squeeze {
  claim is_squeeze_of(result, division.raffle, division.pieces) and is_small(result)
  claim result.is_hopeless()
    or (result.pinched > 0
      and has_room(division.raffle, division.pieces, result.owed, result.pinched))
  claim never panics

  proof has_few_pieces(division)
  var best = of_plate(division, 0)
  for plate in 1..division.raffle.winners {
    invariant is_squeeze_of(best, division.raffle, division.pieces)
    invariant every earlier in 0..plate { holds_plate(best, division, earlier) }

    best = tighter(best, of_plate(division, plate))
  }

  // Each bit of `choice` picks a cake. The hardest raffle has only a few hundred choices.
  for choice in 1..(1 << division.raffle.cakes) {
    invariant is_squeeze_of(best, division.raffle, division.pieces)
    invariant every plate in 0..division.raffle.winners { holds_plate(best, division, plate) }
    invariant every earlier in 1..choice {
      holds_cakes(best, division, picked(earlier, division.raffle.cakes))
    }

    cakes = List.filled_by(division.raffle.cakes, cake => (choice >> cake) & 1 == 1)
    prove cakes == picked(choice, division.raffle.cakes)
    best = tighter(best, of_cakes(division, cakes))
  }

  proof candidates_are_enough(best, division)
  best
}

fn of_plate(division: Division, plate: Int) -> Squeeze {
  proved require 0 <= plate < division.raffle.winners
  claim is_squeeze_of(result, division.raffle, division.pieces)
  claim result.owed == division.raffle.cakes
    and result.pinched == piece_count(division.pieces, plate)

  cakes = List.filled(division.raffle.cakes, false)
  measure(division, cakes, List.filled_by(division.raffle.winners, other => other == plate))
}

fn of_cakes(division: Division, cakes: [Bool]) -> Squeeze {
  proved require cakes.size == division.raffle.cakes
  claim is_squeeze_of(result, division.raffle, division.pieces)
  claim result.cakes == cakes and result.plates == sharers(cakes, division.raffle, division.pieces)

  plates = List.filled_by(division.raffle.winners, plate => {
    division.pieces.any(piece => piece.plate == plate and cakes[piece.cake])
  })

  measure(division, cakes, plates)
}

fn measure(division: Division, cakes: [Bool], plates: [Bool]) -> Squeeze {
  raffle = division.raffle
  needed = plates.count(is_member => is_member) * raffle.cakes
  eaten = cakes.count(is_member => is_member) * raffle.winners
  pinched = division.pieces.count(piece => plates[piece.plate] and not cakes[piece.cake])
  Squeeze { cakes, plates, owed: needed - eaten, pinched }
}

// Of two that are equally tight, this picks the one that's quicker to explain.
fn tighter(take first: Squeeze, take second: Squeeze) -> Squeeze {
  proved require is_small(first) and is_small(second)
  claim identical(result, first) or identical(result, second)
  claim every owed: Int {
    every pinched: Int {
      if pinched >= 0
          and (is_as_tight(first, owed, pinched) or is_as_tight(second, owed, pinched)) {
        is_as_tight(result, owed, pinched)
      }
    }
  }

  if is_tighter(second, first) { return second }
  if is_tighter(first, second) { return first }
  if second.names_to_mention() < first.names_to_mention() { second } else { first }
}

fn is_tighter(this: Squeeze, other: Squeeze) -> Bool {
  if this.is_hopeless() or other.is_hopeless() { return not other.is_hopeless() }
  if this.pinched == 0 or other.pinched == 0 { return this.pinched > 0 }
  this.owed * other.pinched < other.owed * this.pinched
}

// A squeeze can be told of the group, or of all the cakes and plates outside it.
pub fn Squeeze.names_inside(self) -> Int { (@cakes + @plates).count(is_member => is_member) }

pub fn Squeeze.names_outside(self) -> Int { @cakes.size + @plates.size - @names_inside() }

fn Squeeze.names_to_mention(self) -> Int { min(@names_inside(), @names_outside()) }

// In any fair division, the pinched pieces add up to what the group is owed. So no size that all
// the pieces reach can be above their average.
pub proof fn limits_every_fair_division(squeeze: Squeeze, fair: Division, least: Int) {
  require is_squeeze_of(squeeze, fair.raffle, fair.pieces)
  require every cake in 0..fair.raffle.cakes {
    cut_from(fair.pieces, cake) == fair.raffle.winners * fair.grain
  }

  require every plate in 0..fair.raffle.winners {
    put_on(fair.pieces, plate) == fair.raffle.cakes * fair.grain
  }

  require every piece in fair.pieces { least <= piece.crumbs }
  claim least * squeeze.pinched <= squeeze.owed * fair.grain

  cakes_add_up(fair.pieces, squeeze.cakes, fair.raffle.winners * fair.grain)
  plates_add_up(fair.pieces, squeeze.plates, fair.raffle.cakes * fair.grain)
  pinched_make_up_the_rest(fair.pieces, squeeze.cakes, squeeze.plates, least)
}

pub spec fn cut_from_group(pieces: [Piece], cakes: [Bool]) -> Int {
  pieces.sum(piece => if is_in(cakes, piece.cake) { piece.crumbs } else { 0 })
}

pub spec fn put_on_group(pieces: [Piece], plates: [Bool]) -> Int {
  pieces.sum(piece => if is_in(plates, piece.plate) { piece.crumbs } else { 0 })
}

proof fn cakes_add_up(pieces: [Piece], cakes: [Bool], whole: Int) {
  require every cake in 0..cakes.size { cut_from(pieces, cake) == whole }
  claim cut_from_group(pieces, cakes) == members(cakes) * whole

  if cakes.size > 0 {
    last = cakes.size - 1
    cakes_add_up(pieces, cakes[..last], whole)
  }
}

proof fn plates_add_up(pieces: [Piece], plates: [Bool], share: Int) {
  require every plate in 0..plates.size { put_on(pieces, plate) == share }
  claim put_on_group(pieces, plates) == members(plates) * share

  if plates.size > 0 {
    last = plates.size - 1
    plates_add_up(pieces, plates[..last], share)
  }
}

proof fn pinched_make_up_the_rest(pieces: [Piece], cakes: [Bool], plates: [Bool], least: Int) {
  require every piece in pieces {
    least <= piece.crumbs and if is_in(cakes, piece.cake) { is_in(plates, piece.plate) }
  }

  claim least * pieces.count(piece => is_in(plates, piece.plate) and not is_in(cakes, piece.cake))
    <= put_on_group(pieces, plates) - cut_from_group(pieces, cakes)

  if pieces.size > 0 {
    pinched_make_up_the_rest(pieces[..pieces.size - 1], cakes, plates, least)
  }
}

// Nothing that's worked out from such a squeeze can overflow.
pub spec fn is_small(squeeze: Squeeze) -> Bool {
  -256 <= squeeze.owed <= 256
    and 0 <= squeeze.pinched <= 256
    and squeeze.cakes.size <= 16
    and squeeze.plates.size <= 16
}
