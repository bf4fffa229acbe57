test "the best division outlasts later ones, and belongs to its own level" {
  var progress = Progress {}
  progress.record(:elevenses, Level.elevenses.best_division())
  progress.record(:elevenses, Division(Level.elevenses.raffle()))
  expect progress.attempt(:elevenses).latest.pieces.is_empty()
  expect progress.attempt(:elevenses).best_score() == Fraction(1, 4)
  expect progress.prize(:elevenses) == Prize.first and progress.prize(:whist_drive) is none
  expect json.try_decode<Progress>(json.encode(progress)) == progress
}

test "a division of other numbers wins nothing" {
  easy = Level.elevenses.best_division()
  var progress = Progress {}
  progress.attempts["bakers_dozen"] = Attempt {
    latest: each(copy easy, Division(Level.bakers_dozen.raffle())),
    best: easy,
  }

  expect progress.prize(:bakers_dozen) is none
  expect progress.attempt(:bakers_dozen).latest.raffle.winners == 13
}
