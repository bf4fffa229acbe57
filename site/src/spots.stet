// Works out what's at a point on the table.
import ./division { Division }
import ./geometry { Point }
import ./layout { Layout, cake_radius, dish_radius, is_on_words }
import ./scene { Wedge }

// A cake's `turn` is none at its very middle or on its name, where no direction is meant. A plate's
// `cake` says which of its pieces is there, if any.
pub type Spot = cloth | cake(cake: Int, turn: F64?) | plate(plate: Int, cake: Int?)

// The cloth counts as one dish.
pub fn Spot.is_same_dish(self, other: Spot) -> Bool {
  match self {
    :cloth => other is :cloth
    :cake(cake, _) => other is :cake(same, _) and same == cake
    :plate(plate, _) => other is :plate(same, _) and same == plate
  }
}

const middle_radius = 10.0

pub fn spot_at(division: Division, layout: Layout, point: Point) -> Spot {
  if layout.cakes.find_where(center => is_near(center, point)) is some(cake) {
    return :cake(cake, direction(layout.cakes[cake], point))
  }

  plate = layout.plates.find_where(center => is_near(center, point)) else return :cloth
  turn = direction(layout.plates[plate], point) else return :plate(plate, none)
  pieces = scene.on_plate(division, layout, plate)
  :plate(plate, pieces.first_where(piece => piece.sector.covers(turn))?.cake)
}

// The name and the caption below a dish count as part of it.
fn is_near(center: Point, point: Point) -> Bool {
  is_on_words(center, point) or center.distance_to(point) <= dish_radius
}

fn direction(center: Point, point: Point) -> F64? {
  if middle_radius < center.distance_to(point) <= dish_radius + 8.0 {
    center.turn_to(point)
  } else {
    none
  }
}

// Brings the held wedge to the pointer. Over a plate, it turns to sit beside what's there.
pub fn carry(edit wedges: List<Wedge>, division: Division, layout: Layout, point: Point) {
  for edit wedge in wedges {
    if not wedge.is_held { continue }
    match spot_at(division, layout, point) {
      :plate(plate, _) if wedge.part != :on_plate(plate) => {
        wedge.sector.center = layout.plates[plate].toward(0.0, 8.0)
        wedge.sector.start = F64(division.portion(plate)) / F64(division.whole())
      }
      else => wedge.sector.center = point.toward(wedge.sector.middle(), -cake_radius / 2.0)
    }
  }
}
