// Hints about a best division, each of which gives away more than the last.
import ./division { Division }
import ./words { amount, listed }

pub fn hints(best: Division) -> List<Text> {
  cakes = List.filled_by(best.raffle.cakes, cake => best.pieces.count(piece => piece.cake == cake))
  plates =
    List.filled_by(best.raffle.winners, plate => best.pieces.count(piece => piece.plate == plate))
  cuts = tally(cakes, (count, pieces) => "{count.with_noun("cake", "cakes")} into {pieces} pieces")
  helpings = tally(plates, (count, pieces) => {
    "{count.with_noun("winner gets", "winners get")} {pieces.with_noun("piece", "pieces")}"
  })

  sizes = tally(best.pieces.map(piece => Int(piece.crumbs)), (count, crumbs) => {
    "{count} × {amount(best, crumbs)}"
  })

  ["One best way cuts {cuts}.", "In it, {helpings}.", "Its pieces are {sizes}."]
}

// Lists how often each value comes up, from the smallest value to the largest.
fn tally(values: [Int], describe: fn(Int, Int) -> Text) -> Text {
  distinct = Set.of(values).keys().sorted()
  listed(distinct.map(value => describe(values.count(other => other == value), value)))
}
