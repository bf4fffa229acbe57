import ./helpers { helped, in_a_row }

fn salvaged(text: Str) -> Salvaged { read(text) else panic("it's a JSON object") }

fn table_and_best(found: Salvaged, level: Level) -> Attempt {
  Attempt { latest: found.progress.table(level), best: found.progress.best(level) }
}

fn one_piece(level: Level) -> Division {
  var division = Division(level.raffle())
  division.serve(1, 2, 7)
  division
}

// One way for each of a division's rules to be broken, and some that leave no division at all.
type Damage =
  | huge_piece
  | empty_piece
  | half_crumb
  | overflowing_number
  | no_such_cake
  | no_such_plate
  | piece_twice
  | cake_overdrawn
  | plate_overfull
  | repeated_name
  | other_raffle
  | other_marks
  | number
  | deep_lists

fn damaged(level: Level, damage: Damage) -> Text {
  empty = json.encode(Division(level.raffle()))
  whole = Division(level.raffle()).whole()
  pieces = match damage {
    :huge_piece => piece(0, 0, "99999")
    :empty_piece => piece(0, 0, "0")
    :half_crumb => piece(0, 0, "1.5")
    :overflowing_number => piece(0, 0, "9".repeat(400))
    :no_such_cake => piece(level.cakes, 0, "1")
    :no_such_plate => piece(0, -1, "1")
    :piece_twice => "{piece(0, 0, "1")},{piece(0, 0, "1")}"
    :cake_overdrawn => "{piece(0, 0, "{whole}")},{piece(0, 1, "1")}"
    :plate_overfull => "{piece(0, 0, "{whole}")},{piece(1, 0, "1")}"
    :repeated_name => piece(0, 0, `1,"crumbs":2`)
    :other_raffle => return json.encode((level.next() else :elevenses).answer())
    :other_marks => {
      return json.encode(level.answer()).replace("\"marks\":{level.marks}", `"marks":1`)
    }
    :number => return "7"
    :deep_lists => return "[".repeat(200) + "]".repeat(200)
  }

  empty.replace("[]", "[{pieces}]")
}

fn piece(cake: Int, plate: Int, crumbs: Str) -> Text {
  "\{\"cake\":{cake},\"plate\":{plate},\"crumbs\":{crumbs}}"
}

test "whichever tables and bests are damaged, just those are left out, and each is reported" (
  open: Level?,
  bad_tables: Map<Level, Damage>,
  bad_bests: Map<Level, Damage>,
  has_stray_entry: Bool,
) {
  set_time_limit(120s)
  var entries = Level.all.map(level => {
    table = bad_tables.get(level).map(it => damaged(level, it)) else json.encode(one_piece(level))
    best = bad_bests.get(level).map(it => damaged(level, it)) else json.encode(level.answer())
    "\"{level.name}\":\{\"latest\":{table},\"best\":{best}}"
  })

  if has_stray_entry { entries.insert(3, `"tombola":7`) }
  text = "\{\"level\":\"{open?.name else "tombola"}\",\"attempts\":\{{entries.join(",")}}}"
  found = salvaged(text)
  expect found.progress.level == (open else :village_raffle)
  expect found.losses.has(:open_raffle) == (open is none)
  expect found.losses.has(:unknown_raffle) == has_stray_entry
  for level in Level.all {
    expect table_and_best(found, level) == Attempt {
      latest: if bad_tables.has(level) { Division(level.raffle()) } else { one_piece(level) },
      best: if bad_bests.has(level) { none } else { level.answer() },
    }

    expect found.losses.has(:table(level)) == bad_tables.has(level)
    expect found.losses.has(:best(level)) == bad_bests.has(level)
  }

  // What was kept can be saved, and then nothing more is lost.
  expect read(json.encode(found.progress)) == Salvaged { progress: found.progress }
}

test "a sound save is read as it is, with or without bests" (
  open: Level,
  played: List<(Level, Bool)>,
) {
  set_time_limit(120s)
  var saved = Progress()
  saved.open(open)
  for (level, is_won) in played {
    saved.record(level, if is_won { level.answer() } else { one_piece(level) })
  }

  expect read(json.encode(saved)) == Salvaged { progress: saved }
}

fn with_entry(name: Str, entry: Str) -> Text { "\{\"attempts\":\{\"{name}\":{entry}}}" }

test "a best that isn't fair is reported, and a fair table takes its place" {
  fair = Level.elevenses.answer()
  entry = json.encode(Attempt { latest: fair, best: one_piece(:elevenses) })
  found = salvaged(with_entry("elevenses", entry))
  expect table_and_best(found, :elevenses) == Attempt { latest: fair, best: fair }
  expect found.losses == [Loss.best(:elevenses)]
}

test "a fair table is the best if the save has none, or a lower one, and nothing is reported" {
  fair = Level.elevenses.answer()
  entry = json.encode(Attempt { latest: fair, best: each(none, some(in_a_row(:elevenses))) })
  found = salvaged(with_entry("elevenses", entry))
  expect table_and_best(found, :elevenses) == Attempt { latest: fair, best: fair }
  expect found.losses.is_empty()
}

test "a mark of help that can't be read costs just its own table or best" {
  fair = helped(Level.elevenses.answer())
  sound = json.encode(fair)
  mark = each("null", "0", "1", `"true"`, `""`, "[]", `{}`, `true,"is_helped":false`)
  bad = sound.replace(`"is_helped":true`, "\"is_helped\":{mark}")
  no_best = salvaged(with_entry("elevenses", "\{\"latest\":{sound},\"best\":{bad}}"))
  expect table_and_best(no_best, :elevenses) == Attempt { latest: fair, best: fair }
  expect no_best.losses == [Loss.best(:elevenses)]
  no_table = salvaged(with_entry("elevenses", "\{\"latest\":{bad},\"best\":{sound}}"))
  expect table_and_best(no_table, :elevenses)
    == Attempt { latest: Division(fair.raffle), best: fair }
  expect no_table.losses == [Loss.table(:elevenses)]
}

test "a table and a best with no mark are unhelped, and nothing is reported" {
  fair = Level.elevenses.answer()
  entry = json.encode(Attempt { latest: fair, best: fair }).replace(`,"is_helped":false`, "")
  found = salvaged(with_entry("elevenses", entry))
  expect not entry.contains("helped") and found.losses.is_empty()
  expect table_and_best(found, :elevenses) == Attempt { latest: fair, best: fair }
}

test "a known raffle's entry that has no table is reported under its name" {
  entry = each("7", "null", "[]", `{}`, `{"latest":null,"best":null}`)
  expect salvaged(with_entry("barn_dance", entry)).losses == [Loss.table(:barn_dance)]
}

test "a sound entry for an unknown raffle is saved again as it was" {
  entry = json.encode(Attempt { latest: one_piece(:elevenses) })
  kept = salvaged(with_entry("tombola", entry))
  expect json.encode(kept.progress).contains("\"tombola\":{entry}")
  expect kept.losses.is_empty() and kept.progress.table(:elevenses).pieces.is_empty()
}

test "the open raffle stands, though no entry can be read" {
  found = salvaged("\{\"level\":\"barn_dance\",\"attempts\":{each("7", "null", "[]")}}")
  expect found
    == Salvaged { progress: Progress.from_parts(:barn_dance, Map()), losses: [:every_raffle] }
}

test "nothing is read from text that isn't a JSON object" {
  expect read(each("", `{`, "7", "null", "[]")) is none
}
