import ./division { Division, Raffle }

pub const three_for_five = Raffle { cakes: 3, winners: 5, marks: 4 }
pub const five_for_seven = Raffle { cakes: 5, winners: 7, marks: 6 }

// Gives one crumb of each cake to each plate in its list.
pub fn shared(raffle: Raffle, plates_of_cakes: [List<Int>]) -> Division {
  var division = Division(raffle)
  for cake, plates in plates_of_cakes {
    for plate in plates { division.resize(cake, plate, 1) }
  }

  division
}

pub fn helped(take division: Division) -> Division {
  division.mark_as_helped()
  division
}
