import ./helpers { five_for_seven }
import ./levels { Level }

test "no dish overlaps another or leaves the table" {
  level = each(Level.all)
  layout = if each(true, false) {
    Layout(level.raffle(), each(4..=13))
  } else {
    packed(level.raffle())
  }

  dishes = layout.cakes + layout.plates
  expect (layout.cakes.size, layout.plates.size) == (level.cakes, level.winners)
  for at, dish in dishes {
    expect dish_radius <= dish.x <= layout.width - dish_radius
    expect dish_radius <= dish.y <= layout.height - dish_radius
    expect dishes[..at].all(other => other.distance_to(dish) > 2.0 * dish_radius)
  }
}

test "a wide box gets one row of plates, and a tall one gets two" {
  expect fitted(five_for_seven, 1200.0, 450.0).plates.count(plate => plate.y < 400.0) == 7
  expect fitted(five_for_seven, 900.0, 700.0).plates.count(plate => plate.y < 400.0) == 4
}

test "only the village raffle is packed on a phone" {
  expect Level.all.filter(level => needs_packing(level.raffle())) == [Level.village_raffle]
}
