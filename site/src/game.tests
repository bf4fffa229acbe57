import ./helpers { helped, pick_up_any, shared, three_for_five }
import ./levels { Level }

// A cake has 20 crumbs here, and a share is 12.
fn with_half_served() -> Game {
  var game = Game(Division(three_for_five))
  game.cut(0, 0.5)
  game.choose_plate(0)
  game
}

test "a wedge is served once, however often its plate is chosen" {
  var game = with_half_served()
  game.choose_plate(0)
  expect game.division.portion(0) == 10 and game.hand == :piece(0, 0)
}

test "choosing a plate again goes through its pieces, and then lets go" {
  var game = with_half_served()
  game.cut(2, 0.1)
  game.choose_plate(0)
  for expected in [Hand.piece(0, 0), Hand.piece(2, 0), Hand.empty] {
    game.choose_plate(0)
    expect game.hand == expected
  }
}

test "a held piece goes to another plate, or back to its own cake" {
  var game = with_half_served()
  game.pick_up(0, 0)
  game.choose_plate(3)
  expect (game.division.portion(0), game.division.portion(3)) == (0, 10)
  game.pick_up(0, 3)
  game.choose_cake(0, 0.9)
  expect game.division.pieces.is_empty() and game.hand is :empty
}

test "a wedge that won't fit stays in the hand" {
  var game = with_half_served()
  game.cut(1, 0.55)
  game.choose_plate(0)
  expect game.remark == :plate_too_full(0) and game.hand == :wedge(1, 11)
  game.nudge(-1)
  game.choose_plate(0)
  expect game.division.portion(0) == 20
}

test "the trims of one piece are undone together" {
  var game = with_half_served()
  game.pick_up(0, 0)
  game.nudge(-3)
  expect game.fitting_size() == 12
  game.trim(12)
  expect game.division.portion(0) == 12 and game.fitting_size() is none
  game.undo()
  expect game.division.portion(0) == 10
}

test "between the knife's marks, a piece can still be fitted, nudged and split" {
  // A cake now has 60 crumbs, the marks are 3 apart, and a share is 36.
  var game = Game(shared(three_for_five, [[0], [0]]).recut(12, [13, 7]) else panic("it fits"))
  game.pick_up(0, 0)
  expect game.fitting_size() == 29
  game.nudge(1)
  expect game.held_size() == 15
  game.undo()
  game.pick_up(0, 0)
  game.split()
  expect game.division.size_of(0, 0) == 6 and game.hand == :wedge(0, 7)
  game.nudge(1)
  expect game.hand == :wedge(0, 9)
}

test "a nudge of any size ends at the first stop or the last" {
  var game = with_half_served()
  game.pick_up(0, 0)
  game.nudge(Int.max_value())
  expect game.held_size() == 20
  game.nudge(Int.min_value())
  expect game.held_size() == 1
}

test "adjusting a fair division keeps its sharing and raises its score, in one step to undo" {
  rough = shared(three_for_five, [[0, 1, 2, 3], [0, 1, 4], [2, 3, 4]])
  fair = rough.recut(4, [2, 8, 5, 5, 10, 4, 6, 7, 7, 6]) else panic("it fits")
  var game = Game(fair)
  game.pick_up(0, 0)
  game.adjust_cuts()
  expect game.division == rough.recut(16, [20, 20, 20, 20, 28, 28, 24, 28, 28, 24])
  expect game.hand is :empty and game.remark is :adjusted(_, before) and before == Fraction(1, 10)
  game.adjust_cuts()
  game.undo()
  expect game.division == fair and not game.history.can_undo()
}

test "an adjustment that's refused leaves the table, Undo and Redo as they were" {
  var game = with_half_served()
  game.cut(1, 0.25)
  game.serve(1)
  game.undo()
  before = copy game
  game.adjust_cuts()
  expect game.remark is :hopeless(_)
  expect game.division == before.division and game.history == before.history
}

test "a table stays helped through every move, until it's empty" {
  var game = Game(helped(Level.elevenses.answer()))
  game.pick_up(0, 0)
  game.split()
  game.serve(1)
  game.adjust_cuts()
  expect game.division.is_helped and game.division.is_fair()
  while game.division.pieces.size > 1 {
    pick_up_any(edit game, 0)
    game.put_back()
  }

  pick_up_any(edit game, 0)
  game.serve(0)
  expect game.division.is_helped and game.division.portion(0) > 0
  pick_up_any(edit game, 0)
  if each(true, false) { game.put_back() } else { game.start_over() }
  game.cut(0, 0.5)
  game.serve(0)
  expect not game.division.is_helped
  for _ in 0..2 { game.undo() }
  expect game.division.is_helped
}

type Cake = Int where 0 <= it < 3
type Plate = Int where 0 <= it < 5

type Step =
  | serve(Cake, u8, Plate)
  | cake(Cake)
  | plate(Plate)
  | nudge(i8)
  | split
  | adjust
  | undo
  | redo

test "whatever is done, what's held is real and Undo leads back to whole cakes" (
  steps: List<Step>,
) {
  var game = Game(Division(three_for_five))
  for step in steps {
    match step {
      :serve(cake, turn, plate) => {
        game.cut(cake, F64(turn) / 256.0)
        game.serve(plate)
      }
      :cake(cake) => game.choose_cake(cake, none)
      :plate(plate) => game.choose_plate(plate)
      :nudge(stops) => game.nudge(stops)
      :split => game.split()
      :adjust => game.adjust_cuts()
      :undo => game.undo()
      :redo => game.redo()
    }

    if game.held_size() is some(size) { expect size > 0 and game.stops().has(size) }
    if game.hand is :wedge(cake, size) { expect size <= game.division.left_of(cake) }
  }

  while game.history.can_undo() { game.undo() }
  expect game.division == Division(three_for_five)
}

type Turn =
  | serve(cake: u8, turn: u8, plate: u8)
  | pass(piece: u8, plate: u8)
  | trims(piece: u8, nudges: List<i8>)
  | split(piece: u8, plate: u8)
  | put_back(piece: u8)
  | adjust
  | start_over
  | undo
  | redo

// The tables that Undo and Redo should bring back, with the nearest of each last.
data Stacks { now: Division, past: List<Division> = [], future: List<Division> = [] }

fn Stacks.note(edit self, table: Division) {
  if table == @now { return }
  @past.push(replace(edit @now, table))
  @future.clear()
}

// A best division has been adjusted, so these moves begin on finer crumbs than the knife's marks.
test "in every raffle, Undo and Redo bring back the same tables as two plain stacks" (
  level: Level,
  turns: List<Turn>,
) {
  set_time_limit(120s)
  var game = Game(level.answer()), stacks = Stacks { now: game.division }
  for turn in turns {
    match turn {
      :serve(cake, part, plate) => {
        game.cut(Int(cake) % level.cakes, F64(part) / 256.0)
        game.serve(Int(plate) % level.winners)
      }
      :pass(piece, plate) => {
        pick_up_any(edit game, piece)
        game.serve(Int(plate) % level.winners)
      }
      :trims(piece, nudges) => {
        pick_up_any(edit game, piece)
        var has_trimmed = false
        for stops in nudges {
          game.nudge(stops)
          if has_trimmed {
            stacks.now = game.division
          } else if game.division != stacks.now {
            stacks.note(game.division)
            has_trimmed = true
          }
        }
      }
      :split(piece, plate) => {
        pick_up_any(edit game, piece)
        game.split()
        stacks.note(game.division)
        game.serve(Int(plate) % level.winners)
      }
      :put_back(piece) => {
        pick_up_any(edit game, piece)
        game.put_back()
      }
      :adjust => game.adjust_cuts()
      :start_over => game.start_over()
      :undo => {
        game.undo()
        if stacks.past.pop() is some(table) { stacks.future.push(replace(edit stacks.now, table)) }
        expect game.division == stacks.now and game.hand is :empty
      }
      :redo => {
        game.redo()
        if stacks.future.pop() is some(table) { stacks.past.push(replace(edit stacks.now, table)) }
        expect game.division == stacks.now and game.hand is :empty
      }
    }

    stacks.note(game.division)
    expect game.division.raffle == level.raffle()
    expect game.history.can_undo() == (stacks.past.size > 0)
    expect game.history.can_redo() == (stacks.future.size > 0)
  }

  for table in reverse stacks.past {
    game.undo()
    expect game.division == table
  }
}
