// Tables and moves for any test. The steps that need a page are in page_helpers.tests.
import random
import ./adjust { adjust }
import ./division { Division, Raffle }
import ./fraction { Fraction }
import ./game { Game }
import ./levels { Level }
import ./village { Icing, Winner }
import ./words

pub const three_for_five = Raffle { cakes: 3, winners: 5, marks: 4 }
pub const five_for_seven = Raffle { cakes: 5, winners: 7, marks: 6 }

// Gives one crumb of each cake to each plate in its list.
pub fn shared(raffle: Raffle, plates_of_cakes: [List<Int>]) -> Division {
  var division = Division(raffle)
  for cake, plates in plates_of_cakes {
    for plate in plates { division.resize(cake, plate, 1) }
  }

  division
}

// Gives one crumb of each cake to each of the winners who are named with it.
pub fn shared_by_name(raffle: Raffle, sharing: [(Text, Text)]) -> Division {
  var division = Division(raffle)
  for (icing, winners) in sharing {
    cake = Icing.from_name(icing.lower_ascii()) else panic("{icing} isn't a cake")
    for name in winners.words() {
      winner = Winner.from_name(name.lower_ascii()) else panic("{name} isn't a winner")
      division.resize(Int(cake), Int(winner), 1)
    }
  }

  division
}

pub fn cake_name(cake: Int) -> Text { words.capitalized(village.icing(cake).name) }

pub fn winner_name(plate: Int) -> Text { village.winner(plate).title }

// Names the winners who share each of the table's cakes.
pub fn sharing_of(table: Division) -> List<(Text, Text)> {
  List.filled_by(table.raffle.cakes, cake => {
    pieces = table.pieces.filter(piece => piece.cake == cake)
    (cake_name(cake), pieces.map(piece => winner_name(piece.plate)).join(" "))
  })
}

pub fn helped(take division: Division) -> Division {
  division.mark_as_helped()
  division
}

// Gives each winner a crumb of a few cakes, or of many, and each cake to someone.
pub fn drawn(raffle: Raffle, seed: u32) -> Division {
  var rng = random.new(seed), division = Division(raffle)
  (fewest, spread) = (1 + rng.below(3), 1 + rng.below(2) * rng.below(2 * raffle.cakes))
  for plate in 0..raffle.winners {
    for _ in 0..fewest + rng.below(spread) { division.resize(rng.below(raffle.cakes), plate, 1) }
  }

  for cake in 0..raffle.cakes {
    if division.left_of(cake) == division.whole() {
      division.resize(cake, rng.below(raffle.winners), 1)
    }
  }

  division
}

// What adjusting really scores, or 0 if it refuses.
pub fn adjusted_score(rough: Division) -> Fraction {
  adjusted = adjust(rough) catch _ { return Fraction(0, 1) }
  adjusted.division.score() else panic("it's fair")
}

// Fills one plate after another, which scores a sliver.
pub fn in_a_row(level: Level) -> Division {
  var division = Division(level.raffle())
  for plate in 0..level.winners {
    for cake in 0..level.cakes {
      division.resize(cake, plate, min(division.left_of(cake), division.owed(plate)))
    }
  }

  division
}

pub const village_row: Division = in_a_row(:village_raffle)

// The village's sharing that's worth 8/35.
pub const nearly_best: List<(Text, Text)> = [
  ("Cherry", "Ben Cleo Elsie Gita"), ("Lemon", "Ben Elsie Finn"), ("Mint", "Ada Ben Dev"),
  ("Blueberry", "Cleo Dev Finn"), ("Orange", "Ada Elsie Gita"),
]

// The same, once Ben has left the cherry cake. It's worth the target of 5/21.
pub const first_prize_sharing: List<(Text, Text)> =
  [("Cherry", "Cleo Elsie Gita")] + nearly_best[1..]

// In 4 for 5, the suggestion for this is that Cleo passes her lemon to Elsie.
pub const wants_a_pass: List<(Text, Text)> = [
  ("Cherry", "Ada Ben Elsie"), ("Lemon", "Cleo Dev"), ("Mint", "Ben Cleo Dev"),
  ("Blueberry", "Ada Cleo"),
]

// In 4 for 5, the suggestion for this is that Elsie trades her cherry for Ada's lemon.
pub const wants_a_trade: List<(Text, Text)> = [
  ("Cherry", "Ben Elsie"), ("Lemon", "Ada Cleo Dev"), ("Mint", "Ada Ben Cleo"),
  ("Blueberry", "Dev Elsie"),
]

// Any number stands for a piece, if the table has one.
pub fn pick_up_any(edit game: Game, number: Int) {
  game.let_go()
  piece = copy game.division.pieces.get(number % max(game.division.pieces.size, 1)) else return
  game.pick_up(piece.cake, piece.plate)
}
