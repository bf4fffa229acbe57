// The page's state: the raffle that's on the table, and what has been saved.
import storage
import ./game { Game }
import ./levels { Level }
import ./progress { Progress }

live saved = storage.slot("progress", Progress(), on.outside_change: follow_saved())

pub var level: Level = @saved.value.level
pub var game: Game = Game(@saved.value.attempt(@level).latest)

// The advice, the drawing and what's saved all rely on this.
tested claim @game.division.raffle == @level.raffle()

// A move saves the whole table, so one that's made on any other table would erase the saved one.
tested claim @saved.found is none or @game.division == @attempt.latest

pub live division = @game.division
pub live score = @division.score()
pub live prize = @score.map(size => @level.prize_for(size))
pub live progress = @saved.value
pub live attempt = @progress.attempt(@level)

// Every move goes through here, so that none is left unsaved.
pub fn change(step: fn(edit Game)) {
  catch_up()
  before = copy @game.division
  step(edit @game)
  (played, after) = (@level, @game.division)
  if after != before { @saved.change(it => it.record(played, after)) }
}

pub fn open(chosen: Level) {
  if chosen == @level { return }
  catch_up()
  @level = chosen
  @game = Game(@progress.attempt(chosen).latest)
  @saved.change(it => it.open(chosen))
}

pub fn restore_best() {
  catch_up()
  if @attempt.best is some(best) { change(game => game.change_to(best)) }
}

// A tab that was frozen, or in the back/forward cache, may not have heard what the others saved.
fn catch_up() {
  @saved.read_again()
  follow_saved()
}

// Takes up the table that another tab has left. Undo starts afresh, or it would erase that tab's
// work. If nothing can be read, the table here is the only copy, so it stays.
fn follow_saved() {
  if @saved.found is not none and @attempt.latest != @game.division {
    @game = Game(@attempt.latest)
  }
}
