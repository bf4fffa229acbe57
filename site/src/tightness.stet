// Proves that the few groups which `tightest` tries stand for all of them. None of this is built.
import ./division { Division, Piece, Raffle }
import ./squeeze { Squeeze, has_room, is_group, is_in, is_squeeze_of, members, owed_to, pinched_by }

// The squeeze is at least as tight as one that's owed this much, in this many pieces.
pub spec fn is_as_tight(squeeze: Squeeze, owed: Int, pinched: Int) -> Bool {
  squeeze.is_hopeless()
    or (owed >= 0
      and (pinched == 0
        or (squeeze.pinched > 0 and squeeze.owed * pinched <= owed * squeeze.pinched)))
}

pub spec fn piece_count(pieces: [Piece], plate: Int) -> Int {
  pieces.count(piece => piece.plate == plate)
}

// The squeeze is at least as tight as that of this plate alone.
pub spec fn holds_plate(squeeze: Squeeze, division: Division, plate: Int) -> Bool {
  is_as_tight(squeeze, division.raffle.cakes, piece_count(division.pieces, plate))
}

// The plates that have a piece of any of these cakes.
pub spec fn sharers(cakes: [Bool], raffle: Raffle, pieces: [Piece]) -> [Bool] {
  range_list(0, raffle.winners)
    .map(plate => pieces.any(piece => piece.plate == plate and is_in(cakes, piece.cake)))
}

// The squeeze is at least as tight as that of these cakes and their sharers.
pub spec fn holds_cakes(squeeze: Squeeze, division: Division, cakes: [Bool]) -> Bool {
  plates = sharers(cakes, division.raffle, division.pieces)
  is_as_tight(
    squeeze,
    owed_to(cakes, plates, division.raffle),
    pinched_by(cakes, plates, division.pieces),
  )
}

pub spec fn picked(choice: Int, count: Int) -> [Bool] {
  range_list(0, count).map(cake => (choice >> cake) & 1 == 1)
}

pub proof fn candidates_are_enough(best: Squeeze, division: Division) {
  require is_squeeze_of(best, division.raffle, division.pieces)
  require every plate in 0..division.raffle.winners { holds_plate(best, division, plate) }
  require every choice in 1..(1 << division.raffle.cakes) {
    holds_cakes(best, division, picked(choice, division.raffle.cakes))
  }

  claim best.is_hopeless()
    or (best.pinched > 0 and has_room(division.raffle, division.pieces, best.owed, best.pinched))

  if best.is_hopeless() { return }

  // The first cake has a piece, or it would be hopeless, and that piece is pinched on its plate.
  first = picked(1, division.raffle.cakes)
  prove first[0]
  prove members(first) > 0
  prove if division.pieces.is_empty() {
    members(sharers(first, division.raffle, division.pieces)) == 0
  }

  prove holds_plate(best, division, division.pieces[0].plate)
  prove best.pinched > 0

  prove every cakes: List<Bool> {
    every plates: List<Bool> {
      if is_group(cakes, plates, division.raffle, division.pieces) {
        best.owed * pinched_by(cakes, plates, division.pieces)
          <= owed_to(cakes, plates, division.raffle) * best.pinched
      }
    }
  } by {
    holds_any_group(best, division, cakes, plates)
  }
}

// A group is the sharers of its cakes, and some other plates that could each be a group alone.
proof fn holds_any_group(best: Squeeze, division: Division, cakes: [Bool], plates: [Bool]) {
  require not best.is_hopeless() and best.pinched > 0
  require every plate in 0..division.raffle.winners { holds_plate(best, division, plate) }
  require every choice in 1..(1 << division.raffle.cakes) {
    holds_cakes(best, division, picked(choice, division.raffle.cakes))
  }

  require is_group(cakes, plates, division.raffle, division.pieces)
  claim best.owed * pinched_by(cakes, plates, division.pieces)
    <= owed_to(cakes, plates, division.raffle) * best.pinched

  (raffle, pieces) = (division.raffle, division.pieces)
  core = sharers(cakes, raffle, pieces)
  others = range_list(0, raffle.winners).map(plate => plates[plate] and not core[plate])
  can_be_picked(cakes)
  prove if choice_of(cakes) == 0 {
    members(cakes) == 0 and members(core) == 0 and pinched_by(cakes, core, pieces) == 0
  }

  prove if choice_of(cakes) > 0 { holds_cakes(best, division, cakes) }
  prove best.owed * pinched_by(cakes, core, pieces) <= owed_to(cakes, core, raffle) * best.pinched
  holds_plates(pieces, others, best.owed, raffle.cakes * best.pinched)
  members_add_up(plates, core, others)
  prove pinched_by(cakes, plates, pieces)
    == pinched_by(cakes, core, pieces) + pieces.count(piece => is_in(others, piece.plate))
}

proof fn holds_plates(pieces: [Piece], plates: [Bool], least: Int, share: Int) {
  require every plate in 0..plates.size { least * piece_count(pieces, plate) <= share }
  claim least * pieces.count(piece => is_in(plates, piece.plate)) <= members(plates) * share

  if plates.size > 0 {
    last = plates.size - 1
    holds_plates(pieces, plates[..last], least, share)
    prove pieces.count(piece => is_in(plates, piece.plate))
      == pieces.count(piece => is_in(plates[..last], piece.plate))
        + (if plates[last] { piece_count(pieces, last) } else { 0 })
  }
}

proof fn members_add_up(all: [Bool], some_of: [Bool], rest: [Bool]) {
  require some_of.size == all.size and rest.size == all.size
  require every at in 0..all.size { Int(all[at]) == Int(some_of[at]) + Int(rest[at]) }
  claim members(all) == members(some_of) + members(rest)

  if all.size > 0 {
    last = all.size - 1
    members_add_up(all[..last], some_of[..last], rest[..last])
  }
}

// The number that has a bit for each of these cakes.
spec fn choice_of(cakes: [Bool]) -> Int {
  claim result >= 0

  if cakes.is_empty() { 0 } else { Int(cakes[0]) + 2 * choice_of(cakes[1..]) }
}

proof fn can_be_picked(cakes: [Bool]) {
  require cakes.size <= 16
  claim choice_of(cakes) < (1 << cakes.size) and picked(choice_of(cakes), cakes.size) == cakes

  if cakes.size > 0 {
    can_be_picked(cakes[1..])
    prove every at in 1..cakes.size { choice_of(cakes) >> at == choice_of(cakes[1..]) >> (at - 1) }
  }
}
