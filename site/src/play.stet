// The page's state: the raffle that's on the table, and those that have been set aside.
import storage
import ./game { Game }
import ./levels { Level }
import ./save { Update }
import ./suggest { can_suggest, suggest }

live other_tabs = storage.watch(save.key, on.outside_change: catch_up())

pub var level: Level = save.progress.level
pub var game: Game = Game(save.progress.table(@level))

// The other raffles that have been on show, each with its own Undo and Redo.
var set_aside = Map<Level, Game>()

// The advice, the drawing and what's saved all rely on this.
tested claim @game.division.raffle == @level.raffle()

// A move saves the whole table, so one that's made on any other table would erase the saved one.
tested claim @game.division == @progress.table(@level)

pub live division = @game.division
pub live score = @division.score()
pub live smallest = @division.smallest().map(crumbs => @division.fraction(crumbs))
pub live prize = @score.map(size => @level.prize_for(size))
pub live can_ask = can_suggest(@division)
pub live progress = save.progress
pub live best = @progress.best(@level)

// Every move goes through here, so that none is left unsaved.
pub fn change(move: fn(edit Game)) {
  play_and_save(() => {
    before = copy @game.division
    move(edit @game)
    if @game.division == before { :nothing } else { :table(@level, @division) }
  })
}

pub fn open(chosen: Level) {
  if chosen == @level { return }
  play_and_save(() => {
    @game.let_go()
    @game.dismiss_suggestion()
    @set_aside[@level] = @game
    @level = chosen
    @game = @set_aside.swap_remove(chosen) else Game(@progress.table(chosen))
    :open_raffle(chosen)
  })
}

pub fn ask() {
  catch_up()
  if not @can_ask { return }

  // A key that's held down asks many times, and for the same table the answer would be the same.
  @game.show(@game.fresh_suggestion() else suggest(@level, @division))
}

pub fn restore_best() {
  catch_up()
  table = copy (@best else return)
  @game.dismiss_suggestion()
  change(game => game.change_to(table))
}

// There may be room by the time that the page is reloaded or closed.
task save_on_leaving {
  loop {
    await Window.wait_for(["pagehide"])
    save_what_was_missed()
  }
}

pub fn save_what_was_missed() {
  if save.has_failed { play_and_save(() => :only_what_was_missed) }
}

// A tab that was frozen, or in the back/forward cache, may not have heard what another has saved.
// So every step begins by catching up.
fn play_and_save(step: fn() -> Update) {
  save.update(shown(), () => {
    restart_changed_games()
    step()
  })
}

fn catch_up() {
  save.read_again(shown())
  restart_changed_games()
}

fn shown() -> List<Level> { @set_aside.keys() + [@level] }

// Where another tab has changed the table, Undo starts afresh, or it would erase that tab's work.
fn restart_changed_games() {
  if @game.division != @progress.table(@level) { @game = Game(@progress.table(@level)) }
  @set_aside.retain((raffle, kept) => kept.division == @progress.table(raffle))
}
