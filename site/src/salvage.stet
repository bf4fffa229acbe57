// Reads a save a part at a time, so that damage to one part costs no other.
import json
import ./division { Division }
import ./levels { Level }
import ./progress { Attempt, Progress }

// A part of a save that couldn't be read, and was left out.
pub type Loss = table(Level) | best(Level) | open_raffle | unknown_raffle | every_raffle

// What could be read of a save, and what couldn't.
pub data Salvaged { progress: Progress = Progress(), losses: List<Loss> = [] }

// Whether the raffle's table is one that was saved, and not an empty one in its place.
pub fn Salvaged.has_table(self, level: Level) -> Bool {
  @progress.has_played(level) and not @losses.has(:table(level))
}

// Gives none if the text isn't a JSON object at all.
pub fn read(text: Str) -> Salvaged? {
  // Without these, a repeated name or a deep value in one table would spoil the whole text.
  options = json.Options { allow_duplicates: true, keep_deeper_raw: true }
  save = json.parse_with(text, options) catch _ { return none }
  if save.root().as_object() is none { return none }
  kept = read_parts(save.root())
  if not kept.losses.is_empty() { return kept }

  // A sound save is decoded as a whole, which is what has `stet check` guard its layout.
  Salvaged { progress: json.try_decode<Progress>(text) else kept.progress }
}

fn read_parts(save: json.Node) -> Salvaged {
  var attempts = Map<Text, Attempt>(), losses = List<Loss>()
  entries = save.at("attempts")
  if save.get("attempts") is not none and entries.as_object() is none { losses.push(:every_raffle) }

  // A later version's raffle is passed on if it's sound, in case that version comes back.
  for entry in entries.as_object() else json.no_members {
    if Level.from_name(entry.name) is not none { continue }
    match json.try_decode<Attempt>(entry.value.json()) {
      some(attempt) => attempts[entry.name] = attempt
      none => losses.push(:unknown_raffle)
    }
  }

  for level in Level.all {
    entry = entries.get(level.name) else continue
    table = division_in(entry.at("latest"), level)
    best = best_in(entry.at("best"), level)
    if table is none { losses.push(:table(level)) }
    if best is none and entry.at("best").has_value() { losses.push(:best(level)) }
    attempts[level.name] = Attempt { latest: table else Division(level.raffle()), best }
  }

  open = json.try_decode<Level>(save.at("level").json())
  if open is none and save.get("level") is not none { losses.push(:open_raffle) }
  Salvaged { progress: Progress.from_parts(open else :village_raffle, attempts), losses }
}

fn division_in(part: json.Node, level: Level) -> Division? {
  division = try json.try_decode<Division>(part.json())
  if division.raffle == level.raffle() { division } else { none }
}

// Only a fair division is ever saved as a best, so any other has been damaged.
fn best_in(part: json.Node, level: Level) -> Division? {
  division = try division_in(part, level)
  if division.is_fair() { division } else { none }
}
