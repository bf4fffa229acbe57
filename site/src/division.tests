// Each cake has 20 crumbs, and an equal share is 12.
const three_for_five = Raffle { cakes: 3, winners: 5, marks: 4 }

fn served(wedges: [(Int, Int, Int)]) -> Division {
  var division = Division(three_for_five)
  for (cake, plate, crumbs) in wedges { division.serve(cake, plate, crumbs) }
  division
}

const in_a_row = [(0, 0, 12), (0, 1, 8), (1, 1, 4), (1, 2, 12), (1, 3, 4), (2, 3, 8), (2, 4, 12)]

test "a fair division scores its smallest piece" {
  expect served(in_a_row).score() == Fraction(1, 5)
}

test "nothing scores until the last piece is served" {
  expect served([]).score() is none
  expect served(in_a_row[..6]).score() is none
}

test "plates that are one crumb apart don't score" {
  var division = served(in_a_row)
  division.resize(0, 0, 11)
  division.resize(0, 1, 9)
  expect division.left_of(0) == 0 and division.score() is none
}

test "equal plates don't score while there's cake left over" {
  halves = served([(0, 0, 10), (0, 1, 10), (1, 2, 10), (1, 3, 10), (2, 4, 10)])
  expect halves.score() is none
}

test "wedges of one cake join on a plate" {
  expect served([(0, 0, 3), (0, 0, 4)]).pieces == [Piece { cake: 0, plate: 0, crumbs: 7 }]
}

test "a piece that's resized keeps its place, and one that's passed goes last" {
  var division = served([(0, 0, 3), (1, 0, 4), (2, 0, 5), (1, 1, 6)])
  division.resize(1, 0, 2)
  expect division == served([(0, 0, 3), (1, 0, 2), (2, 0, 5), (1, 1, 6)])
  division.pass(0, 0, 1)
  expect division == served([(1, 0, 2), (2, 0, 5), (1, 1, 6), (0, 1, 3)])
}

test "a cake can't give more than it has, or a plate hold more than a cake" {
  var division = served([(0, 0, 15), (1, 1, 6)])
  before = copy division
  expect division.serve(0, 2, 6) fails Refusal.not_enough_cake
  expect division.serve(1, 0, 6) fails Refusal.plate_too_full
  expect division.pass(1, 1, 0) fails Refusal.plate_too_full
  expect division == before
}

test "a saved division that breaks the rules isn't read" {
  saved = json.encode(served([(0, 0, 15), (0, 1, 5)]))
  expect json.try_decode<Division>(saved) == served([(0, 0, 15), (0, 1, 5)])
  expect json.try_decode<Division>(saved.replace("15", "16")) is none
  expect json.try_decode<Division>(saved.replace(`"plate":1`, `"plate":0`)) is none
  expect json.try_decode<Division>(saved.replace(`"plate":1`, `"plate":5`)) is none
}

type Cake = Int where 0 <= it < 3
type Plate = Int where 0 <= it < 5
type Wedge = Int where 1 <= it <= 20
type Step = serve(Cake, Plate, Wedge) | pass(Cake, Plate, Plate) | put_back(Cake, Plate)

test "any steps leave the same sizes as a plain grid has" (steps: List<Step>) {
  var division = Division(three_for_five), grid = [[0; 5]; 3]
  for step in steps {
    var next = grid
    match step {
      :serve(cake, plate, crumbs) => {
        next[cake][plate] += crumbs
        _ = division.serve(cake, plate, crumbs) catch _ {}
      }
      :pass(cake, from, to) => {
        next[cake][from] = 0
        next[cake][to] += grid[cake][from]
        _ = division.pass(cake, from, to) catch _ {}
      }
      :put_back(cake, plate) => {
        next[cake][plate] = 0
        division.resize(cake, plate, 0)
      }
    }

    plates_fit = [0, 1, 2, 3, 4].all(plate => next.sum(row => row[plate]) <= 20)
    if plates_fit and next.all(row => row.sum() <= 20) { grid = next }
    for cake, row in grid {
      expect division.left_of(cake) == 20 - row.sum()
      for plate, crumbs in row { expect division.size_of(cake, plate) == crumbs }
    }
  }
}
