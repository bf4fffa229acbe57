// What the page says about cakes and plates.
import ./division { Division }

pub fn amount(division: Division, crumbs: Int) -> Text { division.fraction(crumbs).text() }

pub fn capitalized(text: Str) -> Text { "{text.first_bytes(1).upper_ascii()}{text[1..]}" }

pub fn cake_caption(division: Division, cake: Int) -> Text {
  left = division.left_of(cake)
  if left == division.whole() { return "whole" }
  if left == 0 { "all served" } else { "{amount(division, left)} left" }
}

pub fn plate_caption(division: Division, plate: Int) -> Text {
  owed = division.owed(plate)
  if owed == 0 { return "has {amount(division, division.share())} ✓" }
  if owed > 0 { "needs {amount(division, owed)}" } else { "{amount(division, -owed)} too much" }
}
