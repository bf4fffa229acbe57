// A tap can resize the dock or close a dialog, and so put another control under the finger. This
// keeps the second half of a double tap or click from pressing it. Stet does that only after a
// click, which a tap on the table doesn't make.
import browser
import ./geometry { Point }

pub const double_tap_time = 400ms

// A finger comes down again within this many pixels.
const same_spot = 24.0

// The table counts as one control, since a tap doesn't move its dishes about.
const any_control = "button, input, .board"

// A control, and where it was as a tap began.
data Placed { control: Element, box: DOMRect }

data Tap { at: Point, pressed: Element? = none, beside: List<Placed>, ended: MonotonicTime? = none }

var latest: Tap? = none

// The taps that led up to the latest, on its spot.
var just_before: List<Tap> = []

// A click that comes from the keyboard has a `detail` of 0.
pub fn listen() {
  window.on_pointerdown(event => begin(event), capture: true)
  window.on_touchstart(event => screen(event), capture: true, passive: false)
  window.on_mousedown(event => screen(event), capture: true)
  window.on_click(event => if event.detail > 0 { screen(event) }, capture: true)
  window.on_pointerup(_ => end(), capture: true)

  // These come after the page's own handlers, so a slow move doesn't use up the time.
  window.on_touchend(_ => if @latest?.ended is not none { end() })
  window.on_click(event => if event.detail > 0 { end() })
}

fn begin(event: browser.PointerEvent) {
  if @latest is some(tap) and tap.ended is not none { @just_before.push(tap) }
  at = Point { x: event.client_x, y: event.client_y }
  @just_before.retain(tap => not tap.is_long_over() and tap.at.distance_to(at) <= same_spot)
  @latest = Tap { at, beside: controls_round(at) }
  screen(event)
}

fn end() {
  if edit @latest is some(tap) { tap.ended = Clock.monotonic() }
}

// Stops an event of the latest tap, if it's for a control that an earlier one would have missed.
fn screen(event: Event) {
  tap = copy (@latest else return)
  if tap.is_long_over() { return }
  control = control_of(event.target_element) else return
  @latest = Tap { ..tap, pressed: control }
  if @just_before.all(earlier => earlier.showed(control, tap.at)) { return }
  event.prevent_default()
  event.stop_immediate_propagation()
}

fn Tap.is_long_over(self) -> Bool {
  @ended is some(ended) and Clock.monotonic() - ended > double_tap_time
}

// A button that has gone and been drawn again just as it was counts as the same one.
fn Tap.showed(self, control: Element, at: Point) -> Bool {
  control.is_equal_node(@pressed)
    or @beside.any(it => control.is_same_node(it.control) and nearest_in(it.box, at) == at)
}

// Leaves out any that's covered, as by the dock or a dialog.
fn controls_round(at: Point) -> List<Placed> {
  document.query_selector_all(any_control)
    .map(control => Placed { control, box: control.get_bounding_client_rect() })
    .filter(it => nearest_in(it.box, at).distance_to(at) <= same_spot and it.is_on_top_near(at))
}

fn Placed.is_on_top_near(self, at: Point) -> Bool {
  // This is far enough inside to clear a round corner.
  inside = nearest_in(@box, at, inset: 6.0)
  @control.is_same_node(control_of(document.element_from_point(inside.x, inside.y)))
}

fn nearest_in(box: DOMRect, at: Point, inset: F64 = 0.0) -> Point {
  Point {
    x: min(max(at.x, box.left + inset), box.right - inset),
    y: min(max(at.y, box.top + inset), box.bottom - inset),
  }
}

fn control_of(element: Element?) -> Element? { (try element).closest(any_control) }
