// Who shares which cake, without the sizes, in a form that's quick to weigh.
import ./changes { PieceId }
import ./division { Division, Raffle }
import ./fraction { Fraction }

// Each cake has a bit for each plate that has a piece of it.
pub type Sharing { pub readonly raffle: Raffle, sharers: List<u16> }

pub fn Sharing.new(division: Division) -> Sharing {
  var sharing = Sharing {
    raffle: division.raffle,
    sharers: List.filled(division.raffle.cakes, u16(0)),
  }

  for piece in division.pieces {
    sharing.flip(PieceId { cake: piece.cake, plate: piece.plate })
  }

  sharing
}

pub fn Sharing.has(self, cake: Int, plate: Int) -> Bool { @sharers[cake] & bit(plate) != 0 }

// Gives the winner that piece, or takes it away if they have it.
pub fn Sharing.flip(edit self, piece: PieceId) { @sharers[piece.cake] ^= bit(piece.plate) }

fn bit(plate: Int) -> u16 { u16(1) << plate }

// Swaps cakes about, and winners, for as long as that makes this more like the other. Its worth
// stays the same.
pub fn Sharing.lined_up_with(self, other: Sharing) -> Sharing {
  var nearest = self
  loop {
    next = nearest.swaps().min_by(swapped => swapped.distance_to(other)) else return nearest
    if next.distance_to(other) >= nearest.distance_to(other) { return nearest }
    nearest = next
  }
}

// Every way for two cakes, or two winners, to change places.
fn Sharing.swaps(self) -> List<Sharing> {
  var all = List<Sharing>()
  for cake in 0..@raffle.cakes {
    for earlier in 0..cake {
      var swapped = self
      swapped.sharers.swap(earlier, cake)
      all.push(swapped)
    }
  }

  for plate in 0..@raffle.winners {
    for earlier in 0..plate {
      both = bit(earlier) | bit(plate)
      sharers = @sharers.map(it => if (it & both).count_ones() == 1 { it ^ both } else { it })
      all.push(Sharing { ..self, sharers })
    }
  }

  all
}

// How many pieces are in one sharing and not in the other.
fn Sharing.distance_to(self, other: Sharing) -> Int {
  var distance = 0
  for cake, plates in @sharers { distance += (plates ^ other.sharers[cake]).count_ones() }
  distance
}

// Some cakes and all their sharers, who are still owed owed/winners of a cake in `pinched` pieces.
data Group { plates: u16, owed: Int, pinched: Int }

// What adjusting would score, or 0 if it would refuse.
//
// This tries the same groups as `squeeze.tightest`, but builds each from a smaller one and keeps no
// reasons, since a suggestion weighs thousands of sharings.
pub fn Sharing.worth(self) -> Fraction {
  piece_counts =
    List.filled_by(@raffle.winners, plate => @sharers.count(plates => plates & bit(plate) != 0))
  var owed: Int = @raffle.cakes, pinched = piece_counts.max() else panic("a raffle has winners")
  var groups: List<Group> = [Group { plates: 0, owed: 0, pinched: 0 }]
  for plates in @sharers {
    for at in 0..groups.size {
      group = groups[at].with_cake(plates, piece_counts, @raffle)
      if group.owed < 0 { return Fraction(0, 1) }
      if group.owed * pinched < owed * group.pinched {
        (owed, pinched) = (group.owed, group.pinched)
      }

      groups.push(group)
    }
  }

  Fraction(owed, pinched * @raffle.winners)
}

fn Group.with_cake(self, sharers: u16, piece_counts: [Int], raffle: Raffle) -> Group {
  var owed = @owed - raffle.winners, pinched = @pinched - sharers.count_ones()
  var newcomers = sharers & ~@plates
  while newcomers != 0 {
    owed += raffle.cakes
    pinched += piece_counts[newcomers.trailing_zeros()]
    newcomers &= newcomers - 1
  }

  Group { plates: @plates | sharers, owed, pinched }
}
