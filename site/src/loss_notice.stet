// Says what had to be left out of a damaged save.
import icons { Icon }
import ./levels { Level }
import ./salvage { Loss }
import ./save
import ./words

pub view LossNotice() {
  if not save.notice.is_empty() {
    <div class="loss-notice alert warning" role="alert">
      <p>{sentence(save.notice)}</p>
      <button class="ghost icon" aria-label="Dismiss" on.click={save.dismiss_notice()}>
        <Icon name={icons.x}/>
      </button>
    </div>
  }
}

fn sentence(losses: [Loss]) -> Text {
  tables = Level.all.filter(level => losses.has(:table(level)))
  bests = Level.all.filter(level => losses.has(:best(level)))
  var parts = List<Text>()
  if not tables.is_empty() { parts.push(belonging_to("table", tables)) }
  if not bests.is_empty() { parts.push(belonging_to("best", bests)) }
  opening = if losses.has(:every_raffle) {
    "Your saved tables and bests couldn’t be read"
  } else {
    "Some of your saved game couldn’t be read, and was left out"
  }

  if parts.is_empty() { "{opening}." } else { "{opening}: {parts.join(", and ")}." }
}

fn belonging_to(part: Str, levels: [Level]) -> Text {
  names = words.listed(levels.map(level => level.title.replace("The ", "the ")))
  if levels.size == 1 { "your {part} for {names}" } else { "your {part}s for {names}" }
}
