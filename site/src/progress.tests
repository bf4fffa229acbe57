import ./helpers { in_a_row }

test "the best division outlasts later ones, and belongs to its own level" {
  var progress = Progress {}
  progress.record(:elevenses, Level.elevenses.answer())
  progress.record(:elevenses, Division(Level.elevenses.raffle()))
  expect progress.table(:elevenses).pieces.is_empty()
  expect progress.best_score(:elevenses) == Fraction(1, 4)
  expect progress.prize(:elevenses) == Prize.first and progress.prize(:whist_drive) is none
  expect json.try_decode<Progress>(json.encode(progress)) == progress
}

test "a division of other numbers wins nothing" {
  easy = Level.elevenses.answer()
  var progress = Progress {}
  progress.attempts["bakers_dozen"] = Attempt {
    latest: each(copy easy, Division(Level.bakers_dozen.raffle())),
    best: easy,
  }

  expect progress.prize(:bakers_dozen) is none
  expect progress.table(:bakers_dozen).raffle.winners == 13
}

type Table = empty | slivers | best
type FirstLevel = Int where 0 <= it < 3

test "each raffle keeps its latest table and its best, through any records and reloads" (
  records: List<(FirstLevel, Table)>,
) {
  var progress = Progress {}, latest = [Table.empty; 3], best = [Table.empty; 3]
  tables = Level.all[..3].map(it => [Division(it.raffle()), in_a_row(it), it.answer()])
  for (at, table) in records {
    progress.record(Level.all[at], tables[at][Int(table)])
    progress = json.decode<Progress>(json.encode(progress))
    latest[at] = table
    if Int(table) > Int(best[at]) { best[at] = table }
  }

  for at, level in Level.all[..3] {
    expect progress.table(level) == tables[at][Int(latest[at])]
    expect (progress.best_score(level), progress.prize(level)) == match best[at] {
      :empty => (none, none)
      :slivers => (some(level.sliver()), some(Prize.third))
      :best => (some(level.target()), some(Prize.first))
    }
  }
}

test "what was saved by an earlier version is still read" {
  table = `{"raffle":{"cakes":3,"winners":5,"marks":8},"grain":4,"pieces":[PIECES]}`
  pieces = [(0, 0, 12), (0, 1, 8), (1, 1, 4), (1, 2, 12), (1, 3, 4), (2, 3, 8), (2, 4, 12)].map(
    ((cake, plate, crumbs)) => "\{\"cake\":{cake},\"plate\":{plate},\"crumbs\":{crumbs}}"
  )
  saved = `{"level":"whist_drive","attempts":{"elevenses":{"latest":LATEST,"best":BEST}}}`
    .replace("LATEST", table.replace("PIECES", pieces[0]))
    .replace("BEST", table.replace("PIECES", pieces.join(",")))
  progress = json.decode<Progress>(saved)
  expect progress.level == :whist_drive and progress.table(:elevenses).portion(0) == 12
  expect progress.best_score(:elevenses) == Fraction(1, 5)
  expect not progress.table(:elevenses).is_helped
  expect not had_help(progress.best(:elevenses))
}
