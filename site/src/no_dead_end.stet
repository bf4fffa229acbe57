// Proves that if no group stands in the way, spreading can start, and can't stop until the shares
// are equal. This is the max-flow min-cut theorem, for cakes. None of it is built.
import ./division { Division, Piece, Raffle, cut_from, put_on }
import ./spread { is_within_bounds }
import ./squeeze {
  cut_from_group, has_room, is_group, is_in, members, owed_to, pinched_by, put_on_group,
}
import ./tightness { sharers }

// The plate is full, and has nothing to give back of any cake that hasn't been reached.
pub spec fn is_dead_end(division: Division, plate: Int, is_reached: [Bool], least: Int) -> Bool {
  put_on(division.pieces, plate) >= division.share() and every piece in division.pieces {
    if piece.plate == plate { piece.crumbs <= least or is_in(is_reached, piece.cake) }
  }
}

spec fn are_alike(pieces: [Piece], others: [Piece]) -> Bool {
  pieces.size == others.size and every at in 0..pieces.size {
    pieces[at].cake == others[at].cake and pieces[at].plate == others[at].plate
  }
}

pub proof fn alike_has_room(rough: Division, pieces: [Piece], least: Int, grain: Int) {
  require has_room(rough.raffle, rough.pieces, least, grain) and are_alike(pieces, rough.pieces)
  claim has_room(rough.raffle, pieces, least, grain)

  prove every cakes: List<Bool> {
    every plates: List<Bool> {
      is_group(cakes, plates, rough.raffle, pieces)
          == is_group(cakes, plates, rough.raffle, rough.pieces)
        and pinched_by(cakes, plates, pieces) == pinched_by(cakes, plates, rough.pieces)
    }
  }
}

// Pieces of the least size overdraw no cake, and overfill no plate.
pub proof fn fits_at_first(rough: Division, pieces: [Piece], least: Int, grain: Int) {
  require has_room(rough.raffle, rough.pieces, least, grain) and are_alike(pieces, rough.pieces)
  require every piece in pieces { piece.crumbs == least }
  claim every cake in 0..rough.raffle.cakes {
    cut_from(pieces, cake) <= rough.raffle.winners * grain
  }

  claim every plate in 0..rough.raffle.winners {
    put_on(pieces, plate) <= rough.raffle.cakes * grain
  }

  raffle = rough.raffle
  alike_has_room(rough, pieces, least, grain)
  prove every cake in 0..raffle.cakes { cut_from(pieces, cake) <= raffle.winners * grain } by {
    cake_fits(raffle, pieces, least, grain, cake)
  }

  prove every plate in 0..raffle.winners { put_on(pieces, plate) <= raffle.cakes * grain } by {
    plate_fits(raffle, pieces, least, grain, plate)
  }
}

// One cake's pieces are pinched by the group of all the other cakes and every plate.
proof fn cake_fits(raffle: Raffle, pieces: [Piece], least: Int, grain: Int, cake: Int) {
  require has_room(raffle, pieces, least, grain) and 0 <= cake < raffle.cakes
  require every piece in pieces {
    piece.crumbs == least and 0 <= piece.cake < raffle.cakes and 0 <= piece.plate < raffle.winners
  }

  claim cut_from(pieces, cake) <= raffle.winners * grain

  cakes = List.filled(raffle.cakes, true).with_item_at(cake, false)
  plates = List.filled(raffle.winners, true)
  prove is_group(cakes, plates, raffle, pieces)
  prove owed_to(cakes, plates, raffle) == raffle.winners
  prove pinched_by(cakes, plates, pieces) == pieces.count(piece => piece.cake == cake)
  prove cut_from(pieces, cake) == least * pieces.count(piece => piece.cake == cake)
}

// One plate's pieces are pinched by the group of that plate alone.
proof fn plate_fits(raffle: Raffle, pieces: [Piece], least: Int, grain: Int, plate: Int) {
  require has_room(raffle, pieces, least, grain) and 0 <= plate < raffle.winners
  require every piece in pieces { piece.crumbs == least }
  claim put_on(pieces, plate) <= raffle.cakes * grain

  cakes = List.filled(raffle.cakes, false)
  plates = List.filled(raffle.winners, false).with_item_at(plate, true)
  prove is_group(cakes, plates, raffle, pieces)
  prove owed_to(cakes, plates, raffle) == raffle.cakes
  prove pinched_by(cakes, plates, pieces) == pieces.count(piece => piece.plate == plate)
}

// If any cake were left, the cakes that were reached and their sharers would stand in the way.
pub proof fn only_ends_when_fair(division: Division, is_reached: [Bool], least: Int) {
  require has_room(division.raffle, division.pieces, least, division.grain)
  require is_within_bounds(division, least) and is_reached.size == division.raffle.cakes
  require every cake in 0..division.raffle.cakes {
    is_reached[cake] or cut_from(division.pieces, cake) == division.whole()
  }

  require every piece in division.pieces {
    if is_reached[piece.cake] { is_dead_end(division, piece.plate, is_reached, least) }
  }

  claim every cake in 0..division.raffle.cakes {
    cut_from(division.pieces, cake) == division.whole()
  }

  claim every plate in 0..division.raffle.winners {
    put_on(division.pieces, plate) == division.share()
  }

  (raffle, pieces) = (division.raffle, division.pieces)
  plates = sharers(is_reached, raffle, pieces)
  prove is_group(is_reached, plates, raffle, pieces)
  prove every plate in 0..raffle.winners {
    if plates[plate] { is_dead_end(division, plate, is_reached, least) }
  }

  prove least * pinched_by(is_reached, plates, pieces)
    <= owed_to(is_reached, plates, raffle) * division.grain
  pinched_are_the_rest(pieces, is_reached, plates, least)
  plates_fill_up(pieces, plates, division.share())

  // The sharers are all full, which takes every crumb of the cakes that were reached.
  prove cut_from_group(pieces, is_reached) >= members(is_reached) * division.whole()
  cakes_run_out(pieces, is_reached, division.whole())
  all_served_is_fair(division)
}

// Once all the cake is served, no plate can be short unless another has too much.
proof fn all_served_is_fair(division: Division) {
  require every cake in 0..division.raffle.cakes {
    cut_from(division.pieces, cake) == division.whole()
  }

  require every plate in 0..division.raffle.winners {
    put_on(division.pieces, plate) <= division.share()
  }

  claim every plate in 0..division.raffle.winners {
    put_on(division.pieces, plate) == division.share()
  }

  cakes = List.filled(division.raffle.cakes, true)
  plates = List.filled(division.raffle.winners, true)
  cakes_run_out(division.pieces, cakes, division.whole())
  plates_fill_up(division.pieces, plates, division.share())
  prove cut_from_group(division.pieces, cakes) == put_on_group(division.pieces, plates)
}

proof fn pinched_are_the_rest(pieces: [Piece], cakes: [Bool], plates: [Bool], least: Int) {
  require every piece in pieces {
    if is_in(cakes, piece.cake) {
      is_in(plates, piece.plate)
    } else {
      not is_in(plates, piece.plate) or piece.crumbs == least
    }
  }

  claim least * pinched_by(cakes, plates, pieces)
    == put_on_group(pieces, plates) - cut_from_group(pieces, cakes)

  if pieces.size > 0 {
    pinched_are_the_rest(pieces[..pieces.size - 1], cakes, plates, least)
  }
}

proof fn cakes_run_out(pieces: [Piece], cakes: [Bool], whole: Int) {
  require every cake in 0..cakes.size { cut_from(pieces, cake) <= whole }
  claim cut_from_group(pieces, cakes) <= members(cakes) * whole
  claim (cut_from_group(pieces, cakes) == members(cakes) * whole) == every cake in 0..cakes.size {
    if cakes[cake] { cut_from(pieces, cake) == whole }
  }

  if cakes.size > 0 {
    last = cakes.size - 1
    cakes_run_out(pieces, cakes[..last], whole)
    prove cut_from_group(pieces, cakes)
      == cut_from_group(pieces, cakes[..last])
        + (if cakes[last] { cut_from(pieces, last) } else { 0 })
  }
}

proof fn plates_fill_up(pieces: [Piece], plates: [Bool], share: Int) {
  require every plate in 0..plates.size { put_on(pieces, plate) <= share }
  claim put_on_group(pieces, plates) <= members(plates) * share
  claim (put_on_group(pieces, plates) == members(plates) * share) == every plate in 0..plates.size {
    if plates[plate] { put_on(pieces, plate) == share }
  }

  if plates.size > 0 {
    last = plates.size - 1
    plates_fill_up(pieces, plates[..last], share)
    prove put_on_group(pieces, plates)
      == put_on_group(pieces, plates[..last])
        + (if plates[last] { put_on(pieces, last) } else { 0 })
  }
}
