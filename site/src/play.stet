// The page's state: the raffle that's on the table, and what has been saved.
import storage
import ./game { Game }
import ./levels { Level }
import ./progress { Loss }
import ./save
import ./suggest { can_suggest, suggest }

live other_tabs = storage.watch(save.key, on.outside_change: catch_up())

pub var level: Level = save.progress.level
pub var game: Game = Game(save.progress.table(@level))

// The other raffles that have been on show, each with its own Undo and Redo.
var set_aside = Map<Level, Game>()

// The advice, the drawing and what's saved all rely on this.
tested claim @game.division.raffle == @level.raffle()

// A move saves the whole table, so one that's made on any other table would erase the saved one.
tested claim @game.division == @progress.table(@level)

pub live division = @game.division
pub live score = @division.score()
pub live smallest = @division.smallest().map(crumbs => @division.fraction(crumbs))
pub live prize = @score.map(size => @level.prize_for(size))
pub live can_ask = can_suggest(@division)
pub live progress = save.progress
pub live best = @progress.best(@level)

// The notice stays after the save has been mended.
var noticed: List<Loss> = save.losses
pub var in_notice: List<Loss> = save.losses

pub fn dismiss_notice() { @in_notice.clear() }

// Every move goes through here, so that none is left unsaved.
pub fn change(step: fn(edit Game)) {
  catch_up()
  before = copy @game.division
  step(edit @game)
  if @game.division == before { return }
  save.write(it => it.record(@level, @division))
  notice_losses()
}

pub fn open(chosen: Level) {
  if chosen == @level { return }
  catch_up()
  @game.let_go()
  @game.dismiss_suggestion()
  @set_aside[@level] = @game
  @level = chosen
  @game = @set_aside.swap_remove(chosen) else Game(@progress.table(@level))
  save.write(it => it.open(chosen))
  notice_losses()
}

pub fn ask() {
  catch_up()
  if not @can_ask { return }

  // A key that's held down asks many times, and for the same table the answer would be the same.
  @game.show(@game.fresh_suggestion() else suggest(@level, @division))
}

pub fn restore_best() {
  catch_up()
  table = copy (@best else return)
  @game.dismiss_suggestion()
  change(game => game.change_to(table))
}

// There may be room by the time that the page is reloaded or closed.
task save_on_leaving {
  loop {
    await Window.wait_for(["pagehide"])
    save_what_was_missed()
  }
}

pub fn save_what_was_missed() {
  if not save.has_failed { return }
  catch_up()
  save.write(_ => {})
}

// Takes up the tables that another tab has changed. Their Undo starts afresh, or it would erase
// that tab's work. A tab that was frozen, or in the back/forward cache, may not have heard of them,
// so every move begins with this.
fn catch_up() {
  save.read_again(@set_aside.keys() + [@level])
  if is_out_of_date(@level, @game) { @game = Game(@progress.table(@level)) }
  @set_aside.retain((raffle, kept) => not is_out_of_date(raffle, kept))
  notice_losses()
}

fn notice_losses() {
  if save.losses == @noticed { return }
  @noticed = save.losses
  @in_notice.extend(save.losses)
}

fn is_out_of_date(raffle: Level, played: Game) -> Bool {
  @progress.table(raffle) != played.division
}
