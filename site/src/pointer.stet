// Turns what a mouse or a finger does on the table into moves.
import ./geometry { Point }
import ./play
import ./room
import ./scene
import ./second_tap
import ./spots { Spot, spot_at }

// A finger has no position between touches, so this is only ever a mouse's or a pen's.
var resting_at: Point? = none

pub live hovered = match @resting_at {
  some(point) if @dragged_to is none => spot_at(play.division, room.places, point)
  else => Spot.cloth
}

// A press becomes a drag once it has moved this many pixels. Until then it may still be a click.
const drag_distance = 10.0

data Press { id: Int, from: Point }

// How far the latest press has got. It goes down this list, skipping some steps, and back to idle.
type Gesture =
  // A screen reader's click comes now. It has no position, so the dish itself handles it.
  | idle
  // It may still turn out to be a click.
  | pressed(Press)
  // It has moved from a spot with nothing to drag, and is a click only if it ends on the same dish.
  | slipped(Press)
  | dragging(Press, to: Point)
  // It has ended, and the browser's click is still to come. That counts where it was pressed, since
  // a click's own position is rounded and might cut a different wedge from the one that was shown.
  | click_due(at: Point)
  // It has ended as a drag, or off its dish. A mouse clicks then too, which mustn't count.
  | spent

var gesture = Gesture.idle

pub live dragged_to: Point? = if @gesture is :dragging(_, to) { to } else { none }
pub live owns_next_click = @gesture is (:click_due(_) | :spent)

pub fn down(event: PointerEvent) {
  if event.button != 0 or @gesture is :dragging(_, _) { return }
  @gesture = :pressed(Press { id: event.id, from: point_of(event) })
}

pub fn move(event: PointerEvent) {
  point = point_of(event)
  if not event.touch { @resting_at = point }
  press = press_of(event) else return
  match @gesture {
    :pressed(_) if has_set_off(press, event) => {
      @gesture = if grab(spot_of(press.from)) { :dragging(press, point) } else { :slipped(press) }
    }
    :dragging(_, _) => @gesture = :dragging(press, point)
    else => {}
  }
}

pub fn up(event: PointerEvent) {
  press = press_of(event) else return
  spot = spot_of(point_of(event))
  match @gesture {
    :dragging(_, _) => {
      drop(spot)
      @gesture = :spent
    }
    :slipped(_) if not spot.is_same_dish(spot_of(press.from)) => @gesture = :spent
    else => @gesture = :click_due(press.from)
  }
}

// Whatever was being dragged stays in the hand.
pub fn cancel(event: PointerEvent) {
  if press_of(event) is not none { @gesture = :idle }
}

// The press that's under way, unless the event is another finger's.
fn press_of(event: PointerEvent) -> Press? {
  (:pressed(press) | :slipped(press) | :dragging(press, _)) = @gesture else return none
  if press.id == event.id { press } else { none }
}

fn has_set_off(press: Press, event: PointerEvent) -> Bool {
  point = point_of(event)
  if press.from.distance_to(point) < drag_distance * units_a_pixel(event) { return false }
  not (is_serving(press) and spot_of(point).is_same_dish(spot_of(press.from)))
}

// Such a press is still a click, however far it moves, until it leaves its plate.
fn is_serving(press: Press) -> Bool {
  spot_of(press.from) is :plate(plate, _) and play.game.has_cake_for(plate)
}

// A finger scrolls the page, unless it came down on cake or is serving. Browsers don't reliably
// apply touch-action to the parts of an SVG, so the board asks this at each touchmove.
pub fn holds_page_still() -> Bool {
  (:pressed(press) | :dragging(press, _)) = @gesture else return false
  is_serving(press) or spot_of(press.from) is (:cake(_, _) | :plate(_, some(_)))
}

pub fn leave() { @resting_at = none }

// Takes hold of what's at the spot, and returns false if there's nothing there.
fn grab(spot: Spot) -> Bool {
  match spot {
    :cake(cake, turn) => {
      if not is_on_held_wedge(cake, turn) { play.change(game => game.cut(cake, turn)) }
      play.game.hand is :wedge(held, _) and held == cake
    }
    :plate(plate, some(cake)) => {
      play.change(game => game.pick_up(cake, plate))
      true
    }
    else => false
  }
}

// A wedge that has been sized with care isn't cut again when it's dragged.
fn is_on_held_wedge(cake: Int, turn: F64?) -> Bool {
  :wedge(held, crumbs) = play.game.hand else return false
  held == cake
    and (turn is not some(at)
      or scene.next_cut(play.division, room.places, cake, crumbs).covers(at))
}

fn drop(spot: Spot) {
  match spot {
    :plate(plate, _) => play.change(game => game.serve(plate))
    :cake(cake, _) if play.game.hand is :piece(held, _) and held == cake => {
      play.change(game => game.put_back())
    }
    else => {}
  }
}

pub fn click(event: PointerEvent) {
  spot = take_click() else return
  if second_tap.is_repeat_click(event) { return }
  if event.touch or event.pen { choose_by_tap(spot) } else { choose(spot) }
}

// A finger that trembles may get no click, so the end of a touch takes the click's place. On a
// tablet, a pen's tap ends this way too.
pub fn end_touch(event: BasicEvent) {
  event.prevent_default()
  if take_click() is some(spot) { choose_by_tap(spot) }
}

// Finishes a gesture that has ended, and gives the spot that it clicked, if any.
fn take_click() -> Spot? {
  if not @owns_next_click { return none }
  :click_due(point) = replace(edit @gesture, :idle) else return none
  spot_of(point)
}

fn choose_by_tap(spot: Spot) {
  :plate(plate, _) = spot else return choose(spot)
  second_tap.unless_just_served(play.level, plate, () => {
    before = play.division.portion(plate)
    choose(spot)
    play.division.portion(plate) > before
  })
}

fn choose(spot: Spot) {
  match spot {
    :cloth => play.change(game => game.let_go())
    :cake(cake, turn) => play.change(game => game.choose_cake(cake, turn))
    :plate(plate, cake) => play.change(game => game.choose_plate(plate, pointed_cake: cake))
  }
}

fn spot_of(point: Point) -> Spot { spot_at(play.division, room.places, point) }

fn point_of(event: PointerEvent) -> Point {
  Point { x: event.x * units_a_pixel(event), y: event.y * units_a_pixel(event) }
}

fn units_a_pixel(event: PointerEvent) -> F64 { room.places.width / event.width }
