// Turns what a mouse or a finger does on the table into moves.
import ./geometry { Point }
import ./play
import ./room
import ./spots { Spot, spot_at }

// A finger has no position between touches, so this is only ever a mouse's or a pen's.
var resting_at: Point? = none

pub live hovered = match @resting_at {
  some(point) => spot_at(play.division, room.places, point)
  none => Spot.cloth
}

pub fn move(event: PointerEvent) {
  if not event.touch { @resting_at = point_of(event) }
}

pub fn leave() { @resting_at = none }

pub fn click(event: PointerEvent) {
  // A click that a screen reader makes has no position, and the dish itself handles it.
  if event.click_count == 0 { return }
  match spot_at(play.division, room.places, point_of(event)) {
    :cloth => play.change(game => game.let_go())
    :cake(cake, turn) => play.change(game => game.choose_cake(cake, turn))
    :plate(plate, cake) => play.change(game => game.choose_plate(plate, pointed_cake: cake))
  }
}

fn point_of(event: PointerEvent) -> Point {
  scale = room.places.width / event.width
  Point { x: event.x * scale, y: event.y * scale }
}
