// Keeps the second half of a double tap or click from doing what the player didn't mean.
//
// On the table, it would pick up the piece that the first had just served. pointer.stet asks
// `is_repeat_click` about each click, and since a tap has no click count, it passes each tap on a
// plate through `unless_just_served`.
//
// Anywhere on the page, the first may resize the dock or close a dialog, and so put another control
// under the finger. `guard_controls` stops the second before that control hears of it. Stet does
// that only after a click, which a tap on the table doesn't make.
import browser
import ./geometry { Point }
import ./levels { Level }

const double_tap_time = 400ms

pub fn is_repeat_click(event: PointerEvent) -> Bool { event.click_count > 1 }

var served_by_tap_at = Map<(Level, Int), MonotonicTime>()

// A plate that a tap has served takes no more taps for a moment. `tap` says whether it served.
pub fn unless_just_served(level: Level, plate: Int, tap: fn() -> Bool) {
  now = Clock.monotonic()
  served = @served_by_tap_at.get((level, plate))
  if served is some(then) and now - then < double_tap_time { return }
  if tap() { @served_by_tap_at[(level, plate)] = now }
}

// A finger comes down again within this many pixels.
const same_spot = 24.0

// The table counts as one control, since a tap doesn't move its dishes about.
const any_control = "button, input, .board"

// A control, and where it was as a tap began.
data Placed { control: Element, box: DOMRect }

data Tap { at: Point, pressed: Element? = none, beside: List<Placed>, ended: MonotonicTime? = none }

var latest: Tap? = none

// The taps that led up to the latest, on its spot.
var just_before: List<Tap> = []

// A mouse sends pointerdown, mousedown, pointerup and click. A finger sends pointerdown,
// touchstart, pointerup and touchend, and off the table a mousedown and a click follow. Each event
// is captured before the page's own handlers get it, or else heard after them, so it doesn't matter
// in which order the listeners are added.
pub fn guard_controls() {
  window.on_pointerdown(event => begin(event), capture: true)
  block_later_events()
  time_from_the_end()
}

// Blocking a pointerdown doesn't stop these. A slider moves at the first two, and a button acts at
// the last.
fn block_later_events() {
  window.on_touchstart(event => block_if_stray(event), capture: true, passive: false)
  window.on_mousedown(event => block_if_stray(event), capture: true)
  window.on_click(event => if not is_by_key(event) { block_if_stray(event) }, capture: true)
}

// A tap ends at its pointerup. It's timed again once the page has handled it, so that a slow move
// doesn't use up the time.
fn time_from_the_end() {
  window.on_pointerup(_ => end(), capture: true)
  window.on_touchend(_ => if @latest?.ended is not none { end() })
  window.on_click(event => if not is_by_key(event) { end() })
}

fn is_by_key(click: browser.PointerEvent) -> Bool { click.detail == 0 }

fn begin(event: browser.PointerEvent) {
  if @latest is some(tap) and tap.ended is not none { @just_before.push(tap) }
  at = Point { x: event.client_x, y: event.client_y }
  @just_before.retain(tap => not tap.is_long_over() and tap.at.distance_to(at) <= same_spot)
  @latest = Tap { at, beside: controls_round(at) }
  block_if_stray(event)
}

fn end() {
  if edit @latest is some(tap) { tap.ended = Clock.monotonic() }
}

// Notes which control the latest tap presses. It's stray if an earlier tap would have missed that.
fn block_if_stray(event: Event) {
  tap = copy (@latest else return)
  if tap.is_long_over() { return }
  control = control_of(event.target_element) else return
  @latest = Tap { ..tap, pressed: control }
  if @just_before.all(earlier => earlier.showed(control, tap.at)) { return }
  event.prevent_default()
  event.stop_immediate_propagation()
}

fn Tap.is_long_over(self) -> Bool {
  @ended is some(ended) and Clock.monotonic() - ended > double_tap_time
}

// A button that has gone and been drawn again just as it was counts as the same one.
fn Tap.showed(self, control: Element, at: Point) -> Bool {
  control.is_equal_node(@pressed)
    or @beside.any(it => control.is_same_node(it.control) and nearest_in(it.box, at) == at)
}

// Leaves out any that's covered, as by the dock or a dialog.
fn controls_round(at: Point) -> List<Placed> {
  document.query_selector_all(any_control)
    .map(control => Placed { control, box: control.get_bounding_client_rect() })
    .filter(it => nearest_in(it.box, at).distance_to(at) <= same_spot and it.is_on_top_near(at))
}

fn Placed.is_on_top_near(self, at: Point) -> Bool {
  // This is far enough inside to clear a round corner.
  inside = nearest_in(@box, at, inset: 6.0)
  @control.is_same_node(control_of(document.element_from_point(inside.x, inside.y)))
}

fn nearest_in(box: DOMRect, at: Point, inset: F64 = 0.0) -> Point {
  Point {
    x: min(max(at.x, box.left + inset), box.right - inset),
    y: min(max(at.y, box.top + inset), box.bottom - inset),
  }
}

fn control_of(element: Element?) -> Element? { (try element).closest(any_control) }
