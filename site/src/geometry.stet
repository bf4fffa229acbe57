// Points and sectors for drawing. Angles are in turns, clockwise from the top.
import math { tau }

pub data Point { x: F64, y: F64 }

pub data Sector { center: Point, start: F64, sweep: F64 }

pub data Rect { center: Point, width: F64, height: F64 }

pub fn Point.toward(self, turn: F64, distance: F64) -> Point {
  Point { x: @x + distance * (turn * tau).sin(), y: @y - distance * (turn * tau).cos() }
}

pub fn Point.distance_to(self, other: Point) -> F64 { (other.x - @x).hypot(other.y - @y) }

// Gives the direction of the other point, from 0 up to 1.
pub fn Point.turn_to(self, other: Point) -> F64 {
  turn = (other.x - @x).atan2(@y - other.y) / tau
  turn - turn.floor()
}

pub fn Point.text(self) -> Text { "{@x.to_fixed(2)} {@y.to_fixed(2)}" }

pub fn Rect.overlaps(self, other: Rect) -> Bool {
  not (@ends_before(other) or other.ends_before(self))
}

// Whether it's all to the left of the other, or all above it.
fn Rect.ends_before(self, other: Rect) -> Bool {
  @center.x + @width / 2.0 <= other.center.x - other.width / 2.0
    or @center.y + @height / 2.0 <= other.center.y - other.height / 2.0
}

pub fn Sector.middle(self) -> F64 { @start + @sweep / 2.0 }

pub fn Sector.end(self) -> F64 { @start + @sweep }

pub fn Sector.covers(self, turn: F64) -> Bool { @start <= turn < @end() }

// The SVG path of the whole sector.
pub fn Sector.outline(self, radius: F64) -> Text {
  "M{@center.text()}L{@center.toward(@start, radius).text()}{@arcs(radius)}Z"
}

// The SVG path of its curved edge.
pub fn Sector.rim(self, radius: F64) -> Text {
  "M{@center.toward(@start, radius).text()}{@arcs(radius)}"
}

// One SVG arc can't make a full circle, so this draws two halves.
fn Sector.arcs(self, radius: F64) -> Text {
  arc = "A{radius} {radius} 0 0 1 "
  "{arc}{@center.toward(@middle(), radius).text()}{arc}{@center.toward(@end(), radius).text()}"
}

const origin = Point { x: 0.0, y: 0.0 }

expect origin.turn_to(Point { x: -5.0, y: 0.0 }) == 0.75

expect Sector { center: Point { x: 20.0, y: 20.0 }, start: 0.25, sweep: 0.25 }.outline(10.0)
  == "M20.00 20.00L30.00 20.00A10 10 0 0 1 27.07 27.07A10 10 0 0 1 20.00 30.00Z"
