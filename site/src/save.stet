// The save in the browser, which other tabs write too, and which may be damaged or have no room.
import storage
import ./division { Division }
import ./levels { Level }
import ./merge { merged }
import ./progress { Progress }
import ./salvage { Loss, Salvaged }

pub const key = "progress"

// This only writes, and says so if it can't. After a failure, a slot doesn't take up what other
// tabs save, and its `change` won't replace that, so the reading is done here.
live writer = storage.slot(key, Progress(), from_text: progress_in)

pub live has_failed = @writer.has_failed

// The save as this tab last read or wrote it. A text of which nothing can be read takes nothing
// away, so `found` is then still what the one before it had.
data Seen { text: Text?, found: Salvaged, is_unreadable: Bool = false }

fn Seen.losses(self) -> List<Loss> {
  if @is_unreadable { [:every_raffle] } else { @found.losses }
}

var seen = seen_in(Storage.get(:local, key), Salvaged {})

// What the page shows: that save, with all that it has missed.
pub var progress: Progress = @seen.found.progress

// The losses that the player is being told of. They stay after the save has been mended.
pub var notice: List<Loss> = @seen.losses()

pub fn dismiss_notice() { @notice.clear() }

// What a step of play leaves to be saved.
pub type Update = nothing | table(Level, Division) | open_raffle(Level) | only_what_was_missed

// This is the only way to write. It reads before the step is played, or the write could erase what
// another tab has saved.
pub fn update(shown: [Level], step: fn() -> Update) {
  read_again(shown)
  match step() {
    :nothing => return
    :table(level, division) => @progress.record(level, division)
    :open_raffle(level) => @progress.open(level)
    :only_what_was_missed => {}
  }

  @writer.set(@progress)
  if @writer.has_failed { return }

  // The writer does this itself only for a text of which nothing could be read. It comes second, so
  // that it doesn't take the room that the save needs.
  if not @seen.found.losses.is_empty() { _ = Storage.set(:local, "{key}.unread", @seen.text) }
  @seen = Seen { text: Storage.get(:local, key), found: Salvaged { progress: @progress } }
}

// Takes up what other tabs have saved. `shown` has the raffles that this tab has a game of.
pub fn read_again(shown: [Level]) {
  text = Storage.get(:local, key)
  if text == @seen.text { return }
  earlier = replace(edit @seen, seen_in(text, @seen.found))
  if @seen.losses() != earlier.losses() { @notice.extend(@seen.losses()) }
  if @seen.is_unreadable { return }
  @progress = merged(@seen.found, known: earlier.found.progress, own: @progress, shown: shown)
}

fn seen_in(take text: Text?, found_before: Salvaged) -> Seen {
  match read(text) {
    some(found) => Seen { text, found }
    none => Seen { text, found: found_before, is_unreadable: true }
  }
}

// Having no save is no loss.
fn read(text: Str?) -> Salvaged? { salvage.read(text else return Salvaged {}) }

fn progress_in(text: Str) -> Progress? { salvage.read(text)?.progress }
