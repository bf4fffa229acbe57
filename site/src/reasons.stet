// Puts a squeeze into words, from whichever side of it has fewer names.
import ./adjust { sets_the_score }
import ./division { Division }
import ./fraction { Fraction }
import ./squeeze { Squeeze, is_squeeze_of }
import ./village
import ./words { capitalized, listed }

// Says why the smallest piece can't be larger while the same people share the same cakes.
pub fn why_no_larger(division: Division, squeeze: Squeeze) -> Text {
  proved require village.has_names_for(division.raffle) and sets_the_score(squeeze, division)
  claim never panics

  group = group_to_name(squeeze)

  // Unlike any piece or portion, this may be more than a whole cake.
  owed = Fraction(squeeze.owed, division.raffle.winners).text()
  pieces = squeeze.pinched.with_noun("piece", "pieces")
  if group.cakes.is_empty() { return "{group.winners()}’s {owed} comes in {pieces}." }
  if group.plates.is_empty() { return "{capitalized(group.icings())} is cut into {pieces}." }
  if group.is_inside {
    "{group.winners()} eat all of {group.icings()}, and then need just {owed} more, in {pieces}."
  } else {
    "{group.eaters()} only from {group.icings()}, which leaves just {owed}, in {pieces}."
  }
}

// Says why no sizes can make the shares equal.
pub fn why_hopeless(division: Division, squeeze: Squeeze) -> Text {
  proved require village.has_names_for(division.raffle)
  proved require is_squeeze_of(squeeze, division.raffle, division.pieces)
  claim never panics

  empty = Group {
    cakes: numbers(division.raffle.cakes, cake => division.left_of(cake) == division.whole()),
    plates: numbers(division.raffle.winners, plate => division.portion(plate) == 0),
  }

  if empty.plates.size > 3 { return "{empty.plates.size} plates are still empty." }
  if not empty.plates.is_empty() { return "There’s nothing yet for {empty.winners()}." }
  if not empty.cakes.is_empty() { return "Nobody has any of {empty.icings()} yet." }

  group = group_to_name(squeeze)
  if group.is_inside {
    "{group.winners()} would have to eat all of {group.icings()}, and that’s too much."
  } else {
    "{group.eaters()} only from {group.icings()}, and that’s too little."
  }
}

data Group { cakes: List<Int>, plates: List<Int>, is_inside: Bool = true }

fn group_to_name(squeeze: Squeeze) -> Group {
  is_inside = squeeze.names_inside() <= squeeze.names_outside()
  Group {
    cakes: numbers(squeeze.cakes.size, cake => squeeze.cakes[cake] == is_inside),
    plates: numbers(squeeze.plates.size, plate => squeeze.plates[plate] == is_inside),
    is_inside,
  }
}

// Being inline lets the prover see that `is_wanted` only gets numbers below `count`.
inline fn numbers(count: Int, is_wanted: fn(Int) -> Bool) -> List<Int> {
  List.filled_by(count, number => number).filter(is_wanted)
}

fn Group.winners(self) -> Text {
  proved require every plate in @plates { 0 <= plate < village.Winner.all.size }

  listed(@plates.map(plate => "{village.winner(plate).title}"))
}

fn Group.eaters(self) -> Text {
  proved require every plate in @plates { 0 <= plate < village.Winner.all.size }

  "{@winners()} {if @plates.size == 1 { "eats" } else { "eat" }}"
}

fn Group.icings(self) -> Text {
  proved require every cake in @cakes { 0 <= cake < village.Icing.all.size }

  names = listed(@cakes.map(cake => "{village.icing(cake).name}"))
  "the {names} {if @cakes.size == 1 { "cake" } else { "cakes" }}"
}
