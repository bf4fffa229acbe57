import random
import ./adjust { adjust }
import ./division { Division, Raffle }
import ./fraction { Fraction }
import ./levels { Level }

pub const three_for_five = Raffle { cakes: 3, winners: 5, marks: 4 }
pub const five_for_seven = Raffle { cakes: 5, winners: 7, marks: 6 }

// Gives one crumb of each cake to each plate in its list.
pub fn shared(raffle: Raffle, plates_of_cakes: [List<Int>]) -> Division {
  var division = Division(raffle)
  for cake, plates in plates_of_cakes {
    for plate in plates { division.resize(cake, plate, 1) }
  }

  division
}

pub fn helped(take division: Division) -> Division {
  division.mark_as_helped()
  division
}

// Gives each winner a crumb of a few cakes, or of many, and each cake to someone.
pub fn drawn(raffle: Raffle, seed: u32) -> Division {
  var rng = random.new(seed), division = Division(raffle)
  (fewest, spread) = (1 + rng.below(3), 1 + rng.below(2) * rng.below(2 * raffle.cakes))
  for plate in 0..raffle.winners {
    for _ in 0..fewest + rng.below(spread) { division.resize(rng.below(raffle.cakes), plate, 1) }
  }

  for cake in 0..raffle.cakes {
    if division.left_of(cake) == division.whole() {
      division.resize(cake, rng.below(raffle.winners), 1)
    }
  }

  division
}

// What adjusting really scores, or 0 if it refuses.
pub fn adjusted_score(rough: Division) -> Fraction {
  adjusted = adjust(rough) catch _ { return Fraction(0, 1) }
  adjusted.division.score() else panic("it's fair")
}

// The village's sharing that's worth 8/35.
pub const nearly_best: List<List<Int>> = [[1, 2, 4, 6], [1, 4, 5], [0, 1, 3], [2, 3, 5], [0, 4, 6]]

// Fills one plate after another, which scores a sliver.
pub fn in_a_row(level: Level) -> Division {
  var division = Division(level.raffle())
  for plate in 0..level.winners {
    for cake in 0..level.cakes {
      division.resize(cake, plate, min(division.left_of(cake), division.owed(plate)))
    }
  }

  division
}
