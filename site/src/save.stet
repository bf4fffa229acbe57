// The save in the browser, and whatever this tab has played that hasn't reached it yet.
import storage
import ./levels { Level }
import ./progress { Loss, Progress }
import ./salvage

pub const key = "progress"

// This only writes, and says so if it can't. After a failure, a slot doesn't take up what other
// tabs save, and its `change` won't replace that, so the reading is done here.
live slot = storage.slot(key, Progress(), from_text: salvage.read)

pub live has_failed = @slot.has_failed

// The save as this tab last read or wrote it. `found` is none if nothing in the text can be read.
var text = Storage.get(:local, key)
var found = progress_in(@text)
var known: Progress = @found else Progress()

// That save, with all that it has missed.
pub var progress: Progress = @known

// What had to be left out of the text. The next save that works mends that.
pub live losses: List<Loss> = if @found is some(found) { found.losses } else { [:every_raffle] }

fn progress_in(text: Str?) -> Progress? { salvage.read(text else return Progress()) }

// Takes up what other tabs have saved.
pub fn read_again(shown: [Level]) {
  latest = Storage.get(:local, key)
  if latest == @text { return }
  @text = latest
  @found = progress_in(latest)
  newest = @found else return
  var all = newest
  all.keep_missed(known: @known, own: @progress, shown: shown)
  @known = newest
  @progress = all
}

// Makes a change, and tries to write all of the progress. `read_again` has to come first.
pub fn write(change: fn(edit Progress)) {
  change(edit @progress)
  @progress.forget_losses()
  @slot.set(@progress)
  if @slot.has_failed { return }

  // The slot does this itself only for a text of which nothing could be read. It comes second, so
  // that it doesn't take the room that the save needs.
  if not @known.losses.is_empty() { _ = Storage.set(:local, "{key}.unread", @text) }
  @text = Storage.get(:local, key)
  @found = @progress
  @known = @progress
}
