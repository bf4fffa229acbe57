// Turns what a mouse or a finger does on the table into moves.
import ./geometry { Point }
import ./levels { Level }
import ./play
import ./room
import ./scene
import ./second_tap { double_tap_time }
import ./spots { Spot, spot_at }

// A finger has no position between touches, so this is only ever a mouse's or a pen's.
var resting_at: Point? = none

pub live hovered = match @resting_at {
  some(point) if @dragged_to is none => spot_at(play.division, room.places, point)
  else => Spot.cloth
}

// A press becomes a drag once it has moved this many pixels. Until then it may still be a click.
const drag_distance = 10.0

// A press has slipped if it has moved that far from a spot where there's nothing to drag.
data Press { id: Int, from: Point, has_slipped: Bool = false }

var press: Press? = none
pub var dragged_to: Point? = none

// What the coming click is for. Only a press that has just ended sets this.
type Click =
  // A screen reader's click has no press before it and no position, so the dish itself handles it.
  | unpressed
  // It counts where it was pressed, since a click's own position is rounded and might cut a
  // different wedge from the one that was shown.
  | at(Point)
  // A mouse also clicks at the end of a drag, or of a press that has left its dish.
  | spent

var next_click = Click.unpressed

pub live owns_next_click = @next_click is not :unpressed

// The second half of a double tap would pick up what the first had just served, and a tap has no
// click count. So a plate that a tap has served takes no more taps for a moment.
var served_by_tap_at = Map<(Level, Int), MonotonicTime>()

pub fn down(event: PointerEvent) {
  if event.button != 0 or @dragged_to is not none { return }
  @press = Press { id: event.id, from: point_of(event) }
}

pub fn move(event: PointerEvent) {
  point = point_of(event)
  if not event.touch { @resting_at = point }
  if @press is not some(press) or press.id != event.id or press.has_slipped { return }
  if @dragged_to is none {
    if press.from.distance_to(point) < drag_distance * units_a_pixel(event) { return }
    if is_serving(press) and spot_of(point).is_same_dish(spot_of(press.from)) { return }
    if not grab(spot_of(press.from)) {
      @press = Press { ..press, has_slipped: true }
      return
    }
  }

  @dragged_to = point
}

pub fn up(event: PointerEvent) {
  if @press is not some(press) or press.id != event.id { return }
  spot = spot_of(point_of(event))
  @next_click = :spent
  if @dragged_to is not none {
    drop(spot)
  } else if not press.has_slipped or spot.is_same_dish(spot_of(press.from)) {
    @next_click = :at(press.from)
  }

  cancel(event)
}

// Whatever was being dragged stays in the hand.
pub fn cancel(event: PointerEvent) {
  if @press?.id != event.id { return }
  @press = none
  @dragged_to = none
}

// Such a press is still a click, however far it moves, until it leaves its plate.
fn is_serving(press: Press) -> Bool {
  spot_of(press.from) is :plate(plate, _) and play.game.has_cake_for(plate)
}

// A finger scrolls the page, unless it came down on cake or is serving. Browsers don't reliably
// apply touch-action to the parts of an SVG, so the board asks this at each touchmove.
pub fn holds_page_still() -> Bool {
  @press is some(press)
    and not press.has_slipped
    and (is_serving(press) or spot_of(press.from) is (:cake(_, _) | :plate(_, some(_))))
}

pub fn leave() { @resting_at = none }

// Takes hold of what's at the spot, and returns false if there's nothing there.
fn grab(spot: Spot) -> Bool {
  match spot {
    :cake(cake, turn) => {
      if not is_on_held_wedge(cake, turn) { play.change(game => game.cut(cake, turn)) }
      play.game.hand is :wedge(held, _) and held == cake
    }
    :plate(plate, some(cake)) => {
      play.change(game => game.pick_up(cake, plate))
      true
    }
    else => false
  }
}

// A wedge that has been sized with care isn't cut again when it's dragged.
fn is_on_held_wedge(cake: Int, turn: F64?) -> Bool {
  :wedge(held, crumbs) = play.game.hand else return false
  held == cake
    and (turn is not some(at)
      or scene.next_cut(play.division, room.places, cake, crumbs).covers(at))
}

fn drop(spot: Spot) {
  match spot {
    :plate(plate, _) => play.change(game => game.serve(plate))
    :cake(cake, _) if play.game.hand is :piece(held, _) and held == cake => {
      play.change(game => game.put_back())
    }
    else => {}
  }
}

pub fn click(event: PointerEvent) {
  // The second half of a double click would pick up what the first had just served.
  if event.click_count > 1 { @next_click = :spent }
  use_click(is_tap: event.touch or event.pen)
}

// A finger that trembles may get no click, so the end of a touch takes the click's place. On a
// tablet, a pen's tap ends this way too.
pub fn end_touch(event: BasicEvent) {
  event.prevent_default()
  use_click(is_tap: true)
}

fn use_click(is_tap: Bool) {
  :at(point) = replace(edit @next_click, :unpressed) else return
  if is_tap { choose_by_tap(spot_of(point)) } else { choose(spot_of(point)) }
}

fn choose_by_tap(spot: Spot) {
  :plate(plate, _) = spot else return choose(spot)
  tapped = (play.level, plate)
  now = Clock.monotonic()
  if @served_by_tap_at.get(tapped) is some(served) and now - served < double_tap_time { return }
  before = play.division.portion(plate)
  choose(spot)
  if play.division.portion(plate) > before { @served_by_tap_at[tapped] = now }
}

fn choose(spot: Spot) {
  match spot {
    :cloth => play.change(game => game.let_go())
    :cake(cake, turn) => play.change(game => game.choose_cake(cake, turn))
    :plate(plate, cake) => play.change(game => game.choose_plate(plate, pointed_cake: cake))
  }
}

fn spot_of(point: Point) -> Spot { spot_at(play.division, room.places, point) }

fn point_of(event: PointerEvent) -> Point {
  Point { x: event.x * units_a_pixel(event), y: event.y * units_a_pixel(event) }
}

fn units_a_pixel(event: PointerEvent) -> F64 { room.places.width / event.width }
