// The page's state: the raffle that's on the table, and what has been saved.
import storage
import ./game { Game }
import ./levels { Level }
import ./progress { Loss, Progress }
import ./salvage
import ./suggest { can_suggest, suggest }

const save_key = "progress"

live saved =
  storage.slot(save_key, Progress(), from_text: salvage.read, on.outside_change: follow_saved())

pub var level: Level = @saved.value.level
pub var game: Game = Game(@saved.value.attempt(@level).latest)

// The other raffles that have been on show, each with its own Undo and Redo.
var set_aside = Map<Level, Game>()

// The advice, the drawing and what's saved all rely on this.
tested claim @game.division.raffle == @level.raffle()

// A move saves the whole table, so one that's made on any other table would erase the saved one.
tested claim not has_saved_table(@level) or @game.division == @attempt.latest

pub live division = @game.division
pub live score = @division.score()
pub live smallest = @division.smallest().map(crumbs => @division.fraction(crumbs))
pub live prize = @score.map(size => @level.prize_for(size))
pub live can_ask = can_suggest(@division)
pub live progress = @saved.value
pub live attempt = @progress.attempt(@level)

// What the save in the browser lacks. The next save mends that, but the notice stays.
live losses: List<Loss> = if @saved.is_unreadable { [:every_raffle] } else { @progress.losses }
var noticed: List<Loss> = @losses
pub var in_notice: List<Loss> = @losses

pub fn dismiss_notice() { @in_notice.clear() }

// Every move goes through here, so that none is left unsaved.
pub fn change(step: fn(edit Game)) {
  catch_up()
  before = copy @game.division
  step(edit @game)
  if @game.division != before { save() }
}

pub fn open(chosen: Level) {
  if chosen == @level { return }
  catch_up()
  @game.let_go()
  @game.dismiss_suggestion()
  @set_aside[@level] = @game
  @level = chosen
  @game = @set_aside.swap_remove(chosen) else Game(@attempt.latest)
  save(opened: chosen)
}

pub fn ask() {
  catch_up()
  if not @can_ask { return }

  // A key that's held down asks many times, and for the same table the answer would be the same.
  if @game.offer() is some(offer) and offer.before != @division { @game.dismiss_suggestion() }
  suggestion = copy (@game.suggestion else suggest(@level, @division))
  @game.show(suggestion)
}

pub fn restore_best() {
  catch_up()
  best = @attempt.best else return
  @game.dismiss_suggestion()
  change(game => game.change_to(best))
}

// Writes the tables that the save doesn't have. After `catch_up`, none of those is out of date.
fn save(opened: Level? = none) {
  tables = @set_aside.map((raffle, kept) => (raffle, kept.division)) + [(@level, @game.division)]
  unsaved = tables.filter(((raffle, table)) => table != @progress.attempt(raffle).latest)

  // The slot does this itself only for a text of which nothing could be read.
  if not @progress.losses.is_empty() and Storage.get(:local, save_key) is some(damaged) {
    _ = Storage.set(:local, "{save_key}.unread", damaged)
  }

  @saved.change(it => {
    it.forget_losses()
    for (raffle, table) in unsaved { it.record(raffle, table) }
    if opened is some(raffle) { it.open(raffle) }
  })

  notice_losses()
}

// A tab that was frozen, or in the back/forward cache, may not have heard what the others saved.
fn catch_up() {
  @saved.read_again()
  follow_saved()
}

// Takes up the tables that another tab has changed. Their Undo starts afresh, or it would erase
// that tab's work.
fn follow_saved() {
  if is_out_of_date(@level, @game) { @game = Game(@attempt.latest) }
  @set_aside.retain((raffle, kept) => not is_out_of_date(raffle, kept))
  notice_losses()
}

fn notice_losses() {
  if @losses == @noticed { return }
  @noticed = @losses
  @in_notice.extend(@losses)
}

// If no saved table can be read, the one here is the only copy, so it stays.
fn is_out_of_date(raffle: Level, played: Game) -> Bool {
  has_saved_table(raffle) and @progress.attempt(raffle).latest != played.division
}

fn has_saved_table(raffle: Level) -> Bool {
  @saved.found is some(found)
    and not found.losses.has(:table(raffle))
    and not found.losses.has(:every_raffle)
}
