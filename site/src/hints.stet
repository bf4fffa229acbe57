// Hints about a raffle's answer, each of which gives away more than the last.
import ./division { Division }
import ./words { amount, listed }

pub fn hints(answer: Division) -> List<Text> {
  cakes =
    List.filled_by(answer.raffle.cakes, cake => answer.pieces.count(piece => piece.cake == cake))
  plates = List.filled_by(
    answer.raffle.winners,
    plate => answer.pieces.count(piece => piece.plate == plate),
  )
  cuts = tally(cakes, (count, pieces) => "{count.with_noun("cake", "cakes")} into {pieces} pieces")
  counts = tally(plates, (count, pieces) => {
    "{count.with_noun("winner gets", "winners get")} {pieces.with_noun("piece", "pieces")}"
  })

  sizes = tally(answer.pieces.map(piece => Int(piece.crumbs)), (count, crumbs) => {
    "{count} × {amount(answer, crumbs)}"
  })

  ["One best way cuts {cuts}.", "In it, {counts}.", "Its pieces are {sizes}."]
}

// Lists how often each value comes up, from the smallest value to the largest.
fn tally(values: [Int], describe: fn(Int, Int) -> Text) -> Text {
  distinct = Set.of(values).keys().sorted()
  listed(distinct.map(value => describe(values.count(other => other == value), value)))
}
