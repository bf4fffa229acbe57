// What the page says about cakes and plates.
import ./division { Division }
import ./village

pub fn amount(division: Division, crumbs: Int) -> Text { division.fraction(crumbs).text() }

pub fn capitalized(text: Str) -> Text { "{text.first_bytes(1).upper_ascii()}{text[1..]}" }

pub fn cake_caption(division: Division, cake: Int, in_hand: Int) -> Text {
  left = division.left_of(cake) - in_hand
  if left == division.whole() { return "whole" }
  if left == 0 and in_hand == 0 { return "all served" }
  if left == 0 { "none left" } else { "{amount(division, left)} left" }
}

pub fn plate_caption(division: Division, plate: Int) -> Text {
  owed = division.owed(plate)
  if owed == 0 { return "has {amount(division, division.share())} ✓" }
  if owed > 0 { "needs {amount(division, owed)}" } else { "{amount(division, -owed)} too much" }
}

// This tells a screen reader all that the drawing of a plate shows.
pub fn plate_label(division: Division, plate: Int) -> Text {
  pieces = division.pieces
    .filter(piece => piece.plate == plate)
    .map(piece => "{amount(division, piece.crumbs)} {village.icing(piece.cake).name}")
  held = if pieces.is_empty() { "empty" } else { listed(pieces) }
  "{village.winner(plate).title}’s plate, {held}, {plate_caption(division, plate)}"
}

pub fn listed(names: [Text]) -> Text {
  if names.size < 2 { return names.join("") }
  "{names[..names.size - 1].join(", ")} and {names[names.size - 1]}"
}

expect listed(["Ada"]) == "Ada" and listed(["Ada", "Ben", "Mo"]) == "Ada, Ben and Mo"
