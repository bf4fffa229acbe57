// A division says which pieces of which cakes are on which plates.
//
// Sizes are whole numbers of *crumbs*, so nothing is ever rounded. A cake has winners × grain
// crumbs, which makes an equal share exactly cakes × grain.
import json { Json }
import ./fraction { Fraction }

pub type Count = Int where 1 <= it <= 16
pub type Grain = Int where 1 <= it <= 10_000

// The knife stops at winners × marks places round each cake.
pub data Raffle { cakes: Count, winners: Count, marks: Count } where cakes < winners

pub type Crumbs = Int where 1 <= it <= 160_000

pub data Piece { cake: Int, plate: Int, crumbs: Crumbs }

// There's at most one for each cake and plate, so sums of them are far from overflow.
pub const most_pieces = 16 * 16

pub type Refusal = not_enough_cake | plate_too_full

pub type Division {
  pub readonly raffle: Raffle,
  pub readonly grain: Grain,
  // These are in the order that they were served.
  pub readonly pieces: List<Piece>,
  // A suggestion has been made on this table since it was last empty. Being part of the division,
  // the mark goes wherever that does: into Undo, the best and the save.
  pub readonly is_helped: Bool = false,
}
  claim not (@is_helped and @pieces.is_empty())
  claim every pub method except [mark_as_helped] {
    @is_helped == (old @is_helped and not @pieces.is_empty())
  }
  claim every piece in @pieces {
    0 <= piece.cake < @raffle.cakes and 0 <= piece.plate < @raffle.winners
  }
  // No cake gives more than it has, and no plate holds more than a whole cake.
  claim every cake in 0..@raffle.cakes { cut_from(@pieces, cake) <= @raffle.winners * @grain }
  claim every plate in 0..@raffle.winners { put_on(@pieces, plate) <= @raffle.winners * @grain }
  // Wedges of one cake that meet on a plate have joined into one piece.
  // allow(slow-guard): a division has a few dozen pieces, and comes only from this browser.
  claim every later in 0..@pieces.size {
    every earlier in 0..later {
      not @pieces[earlier].is_of(@pieces[later].cake, @pieces[later].plate)
    }
  }

// A null would otherwise be read as false, and a damaged mark mustn't pass for no help.
pub Division is Json { null_is_none = false }

pub fn Piece.is_of(self, cake: Int, plate: Int) -> Bool { @cake == cake and @plate == plate }

pub spec fn cut_from(pieces: [Piece], cake: Int) -> Int {
  pieces.sum(piece => if piece.cake == cake { piece.crumbs } else { 0 })
}

pub spec fn put_on(pieces: [Piece], plate: Int) -> Int {
  pieces.sum(piece => if piece.plate == plate { piece.crumbs } else { 0 })
}

pub fn Division.new(raffle: Raffle) -> Division {
  claim result.raffle == raffle and result.pieces.is_empty() and not result.is_helped

  Division { raffle, grain: raffle.marks, pieces: [] }
}

pub fn Division.mark_as_helped(edit self) {
  require not @pieces.is_empty()
  claim identical(self, Division { ..old self, is_helped: true })

  @is_helped = true
}

pub fn Division.whole(self) -> Int { Int(@raffle.winners) * @grain }

pub fn Division.share(self) -> Int {
  claim result * @raffle.winners == @whole() * @raffle.cakes

  Int(@raffle.cakes) * @grain
}

pub fn Division.fraction(self, crumbs: Int) -> Fraction {
  require 0 <= crumbs <= @whole()
  claim result.top * @whole() == crumbs * result.bottom
  claim Int(result.top).gcd(result.bottom) == 1

  Fraction(crumbs, @whole())
}

// The part of a cake that's still on its stand.
pub fn Division.left_of(self, cake: Int) -> Int {
  require 0 <= cake < @raffle.cakes
  claim result >= 0
  claim result + cut_from(@pieces, cake) == @whole()
  claim never panics

  proof has_few_pieces(self)
  @whole() - add_cake(@pieces, cake)
}

pub fn Division.portion(self, plate: Int) -> Int {
  claim result == put_on(@pieces, plate)
  claim never panics

  proof has_few_pieces(self)
  add_plate(@pieces, plate)
}

// What a plate lacks of an equal share. It's negative if the plate has too much.
pub fn Division.owed(self, plate: Int) -> Int { @share() - @portion(plate) }

// The size of a plate's piece of a cake, or 0 if it has none.
pub fn Division.size_of(self, cake: Int, plate: Int) -> Int {
  claim every piece in @pieces {
    if piece.is_of(cake, plate) { result == piece.crumbs }
  }

  claim result == 0 or any piece in @pieces { piece.is_of(cake, plate) }
  claim 0 <= result <= cut_from(@pieces, cake) and result <= put_on(@pieces, plate)

  (@pieces.first_where(piece => piece.is_of(cake, plate)))?.crumbs else 0
}

// Apart from this cake's pieces on these two plates, all is as it was.
pub spec fn differs_only_at(
  after: Division,
  before: Division,
  cake: Int,
  plate: Int,
  second_plate: Int,
) -> Bool {
  after.raffle == before.raffle
    and after.grain == before.grain
    and every other_cake in 0..before.raffle.cakes {
      every other_plate in 0..before.raffle.winners {
        (other_cake == cake and (other_plate == plate or other_plate == second_plate))
          or after.size_of(other_cake, other_plate) == before.size_of(other_cake, other_plate)
      }
    }
}

// Makes a plate's piece of a cake this size, and the cake's stand gives or takes the difference.
// A size of 0 puts the piece back.
pub fn Division.resize(edit self, cake: Int, plate: Int, crumbs: Int) fails Refusal {
  require 0 <= cake < @raffle.cakes, 0 <= plate < @raffle.winners, 0 <= crumbs <= @whole()
  spec extra = crumbs - old @size_of(cake, plate)
  claim succeeds == (extra <= old @left_of(cake) and old @portion(plate) + extra <= @whole())
  claim if fails { identical(self, old self) }
  claim @raffle == old @raffle and @grain == old @grain
  claim if succeeds { @portion(plate) == old @portion(plate) + extra }
  claim if succeeds { @left_of(cake) == old @left_of(cake) - extra }
  claim if succeeds { @size_of(cake, plate) == crumbs }
  claim every other: Int {
    other == plate or put_on(@pieces, other) == put_on(old @pieces, other)
  }

  claim differs_only_at(self, old self, cake, plate, plate)
  claim never panics

  growth = crumbs - @size_of(cake, plate)
  if growth > @left_of(cake) { fail Refusal.not_enough_cake }
  if @portion(plate) + growth > @whole() { fail Refusal.plate_too_full }
  match @pieces.find_where(piece => piece.is_of(cake, plate)) {
    some(at) if crumbs == 0 => _ = @pieces.remove(at)
    some(at) => @pieces[at] = Piece { cake, plate, crumbs }
    none => if crumbs > 0 { @pieces.push(Piece { cake, plate, crumbs }) }
  }

  if @pieces.is_empty() { @is_helped = false }
}

// Cuts a wedge from what's left of a cake, and puts it on a plate.
pub fn Division.serve(edit self, cake: Int, plate: Int, crumbs: Int) fails Refusal {
  require 0 <= cake < @raffle.cakes, 0 <= plate < @raffle.winners, crumbs > 0
  claim succeeds == (crumbs <= old @left_of(cake) and old @portion(plate) + crumbs <= @whole())
  claim if fails { identical(self, old self) }
  claim if succeeds {
    @size_of(cake, plate) == old @size_of(cake, plate) + crumbs
      and @portion(plate) == old @portion(plate) + crumbs
      and @left_of(cake) == old @left_of(cake) - crumbs
  }

  claim differs_only_at(self, old self, cake, plate, plate)
  claim never panics

  if crumbs > @left_of(cake) { fail Refusal.not_enough_cake }
  @resize(cake, plate, @size_of(cake, plate) + crumbs)
}

// Passes one plate's piece of a cake to another plate.
pub fn Division.pass(edit self, cake: Int, from: Int, to: Int) fails Refusal {
  require 0 <= cake < @raffle.cakes, 0 <= from < @raffle.winners, 0 <= to < @raffle.winners
  spec moved = if from == to { 0 } else { old @size_of(cake, from) }
  claim succeeds == (old @portion(to) + moved <= @whole())
  claim if fails or moved == 0 { identical(self, old self) }
  claim if succeeds {
    @size_of(cake, from) == old @size_of(cake, from) - moved
      and @size_of(cake, to) == old @size_of(cake, to) + moved
  }

  claim @left_of(cake) == old @left_of(cake)
  claim differs_only_at(self, old self, cake, from, to)
  claim never panics

  crumbs = @size_of(cake, from)
  if crumbs == 0 or from == to { return }
  var passed = self
  passed.resize(cake, from, 0)
  passed.serve(cake, to, crumbs)

  // Passing the only piece doesn't empty the table.
  passed.is_helped = @is_helped
  self = passed
}

pub fn Division.is_fair(self) -> Bool {
  claim result
    == ((every cake in 0..@raffle.cakes { cut_from(@pieces, cake) == @whole() })
      and (every plate in 0..@raffle.winners { put_on(@pieces, plate) == @share() }))

  for cake in 0..@raffle.cakes {
    if @left_of(cake) != 0 { return false }
  }

  for plate in 0..@raffle.winners {
    if @owed(plate) != 0 { return false }
  }

  true
}

// The size of the smallest piece that has been served, in crumbs.
pub fn Division.smallest(self) -> Int? {
  claim (result is none) == @pieces.is_empty()
  claim if result is some(least) {
    (every piece in @pieces { least <= piece.crumbs })
      and (any piece in @pieces { least == piece.crumbs })
  }

  claim if result is some(least) { 0 < least <= @whole() }

  // A piece is part of what was cut from its cake.
  prove every piece in @pieces { piece.crumbs <= cut_from(@pieces, piece.cake) <= @whole() }
  (@pieces.min_by(piece => piece.crumbs))?.crumbs
}

// A fair division scores the size of its smallest piece, and no other scores at all.
pub fn Division.score(self) -> Fraction? {
  claim (result is not none) == @is_fair()
  claim if result is not none {
    (every plate in 0..@raffle.winners { @portion(plate) == @portion(0) })
      and (every cake in 0..@raffle.cakes { @left_of(cake) == 0 })
  }

  claim if result is some(size) {
    (every piece in @pieces { size.top * @whole() <= piece.crumbs * size.bottom })
      and (any piece in @pieces { size.top * @whole() == piece.crumbs * size.bottom })
  }

  claim never panics

  if not @is_fair() { return none }
  @fraction(try @smallest())
}

// Whether the same plates have pieces of the same cakes.
pub spec fn is_shared_alike(one: Division, other: Division) -> Bool {
  one.raffle == other.raffle
    and one.pieces.size == other.pieces.size
    and every at in 0..one.pieces.size {
      one.pieces[at].cake == other.pieces[at].cake
        and one.pieces[at].plate == other.pieces[at].plate
    }
}

// Makes one piece larger or smaller, where it stands.
pub fn Division.add_to_piece(edit self, at: Int, crumbs: Int) {
  proved require 0 <= at < @pieces.size and @pieces[at].crumbs + crumbs > 0
  proved require cut_from(@pieces, @pieces[at].cake) + crumbs <= @whole()
  proved require put_on(@pieces, @pieces[at].plate) + crumbs <= @whole()
  spec piece = old @pieces[at]
  claim is_shared_alike(self, old self) and @grain == old @grain
  claim @pieces[at].crumbs == piece.crumbs + crumbs
  claim @pieces == (old @pieces).with_item_at(at, @pieces[at])

  @pieces[at] = Piece { ..@pieces[at], crumbs: @pieces[at].crumbs + crumbs }
}

pub spec fn with_sizes(pieces: [Piece], sizes: [Crumbs]) -> [Piece] {
  require sizes.size == pieces.size

  range_list(0, sizes.size).map(at => Piece { ..pieces[at], crumbs: sizes[at] })
}

// Gives every piece a new size at once, or returns none if a cake or a plate would be overdrawn.
pub fn Division.recut(self, grain: Grain, sizes: [Crumbs]) -> Division? {
  require sizes.size == @pieces.size
  spec wanted = with_sizes(@pieces, sizes)
  claim (result is not none)
    == ((every cake in 0..@raffle.cakes { cut_from(wanted, cake) <= @raffle.winners * grain })
      and (every plate in 0..@raffle.winners { put_on(wanted, plate) <= @raffle.winners * grain }))
  claim if result is some(recut) { recut.pieces == wanted and recut.is_helped == @is_helped }
  claim if result is some(recut) {
    is_shared_alike(recut, self)
      and recut.grain == grain
      and every at in 0..sizes.size { recut.pieces[at].crumbs == sizes[at] }
  }

  claim never panics

  proof has_few_pieces(self)
  pieces = List.filled_by(sizes.size, at => Piece { ..@pieces[at], crumbs: sizes[at] })
  prove pieces == wanted
  whole = Int(@raffle.winners) * grain
  for cake in 0..@raffle.cakes {
    invariant every earlier in 0..cake { cut_from(pieces, earlier) <= whole }

    if add_cake(pieces, cake) > whole { return none }
  }

  for plate in 0..@raffle.winners {
    if add_plate(pieces, plate) > whole { return none }
  }

  Division { ..self, grain, pieces }
}

fn add_cake(pieces: [Piece], cake: Int) -> Int {
  proved require pieces.size <= most_pieces
  claim result == cut_from(pieces, cake)

  pieces.sum(piece => if piece.cake == cake { piece.crumbs } else { 0 })
}

fn add_plate(pieces: [Piece], plate: Int) -> Int {
  proved require pieces.size <= most_pieces
  claim result == put_on(pieces, plate)

  pieces.sum(piece => if piece.plate == plate { piece.crumbs } else { 0 })
}

pub proof fn has_few_pieces(division: Division) {
  claim division.pieces.size <= most_pieces

  pigeonhole_in_range(division.pieces, piece => piece.cake * 16 + piece.plate, 0, most_pieces)
}
