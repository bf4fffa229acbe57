// Where the cakes and plates stand on the table, in the drawing's own units.
import ./division { Raffle }
import ./geometry { Point, Rect }

pub const cake_radius = 62.0
pub const dish_radius = 75.0

// A dish is drawn this far below the top of its cake.
pub const dish_depth = 7.0

// A dish's name and caption are written this far below its middle. The room that's kept for them,
// where they can be pressed and the height of a row all follow. table.css has their font sizes.
pub const name_drop = 94.0
pub const caption_drop = name_drop + 20.0

const column_width = 164.0
const row_height = dish_radius + dish_depth + caption_drop + 10.0
const gap_above_plates = 14.0
const top_margin = 14.0

// A phone has room for this many dishes above its dock.
const phone_columns = 4
const phone_rows = 3

pub data Layout { width: F64, height: F64, cakes: List<Point>, plates: List<Point> }

pub fn Layout.new(raffle: Raffle, most_columns: Int) -> Layout {
  cake_rows = Int(raffle.cakes).ceil_div(most_columns)
  plate_rows = Int(raffle.winners).ceil_div(most_columns)
  width = F64(most_columns) * column_width
  plates_top = top_margin + F64(cake_rows) * row_height + gap_above_plates
  Layout {
    width,
    height: plates_top + F64(plate_rows) * row_height,
    cakes: in_rows(raffle.cakes, cake_rows, width, top_margin),
    plates: in_rows(raffle.winners, plate_rows, width, plates_top),
  }
}

// The plates follow on from the cakes, in the same row, which may save one.
pub fn packed(raffle: Raffle) -> Layout {
  dishes = Int(raffle.cakes) + raffle.winners
  rows = dishes.ceil_div(phone_columns)
  width = F64(phone_columns) * column_width
  centers = in_rows(dishes, rows, width, top_margin)
  Layout {
    width,
    height: top_margin + F64(rows) * row_height,
    cakes: centers[..raffle.cakes],
    plates: centers[raffle.cakes..],
  }
}

// Whether the table fits on a phone if it's packed, and not otherwise.
pub fn needs_packing(raffle: Raffle) -> Bool {
  rows_apart =
    Int(raffle.cakes).ceil_div(phone_columns) + Int(raffle.winners).ceil_div(phone_columns)
  rows_apart > phone_rows and Int(raffle.cakes) + raffle.winners <= phone_rows * phone_columns
}

// A table with only the plates on it.
pub fn of_plates(raffle: Raffle, most_columns: Int) -> Layout {
  rows = Int(raffle.winners).ceil_div(most_columns)
  width = F64(most_columns) * column_width
  plates = in_rows(raffle.winners, rows, width, top_margin)
  Layout { width, height: top_margin + F64(rows) * row_height, cakes: [], plates }
}

// Picks the number of columns that draws the cakes largest in a box of this size.
pub fn fitted(raffle: Raffle, width: F64, height: F64) -> Layout {
  var best = Layout(raffle, 4)
  for columns in 5..=raffle.winners {
    wider = Layout(raffle, columns)
    if wider.scale_in(width, height) > best.scale_in(width, height) { best = wider }
  }

  best
}

pub fn Layout.scale_in(self, width: F64, height: F64) -> F64 {
  min(width / @width, height / @height)
}

// Room for the longest name and caption below this dish, in a phone's larger letters.
pub fn room_for_words(dish: Point) -> Rect {
  center = Point { x: dish.x, y: dish.y + dish_depth + (name_drop + caption_drop) / 2.0 }
  Rect { center, width: 200.0, height: caption_drop - name_drop + 26.0 }
}

// This reaches from the dish down to the foot of its caption, and stops short of its neighbors.
pub fn is_on_words(dish: Point, point: Point) -> Bool {
  (point.x - dish.x).abs() < 70.0 and 0.0 < point.y - dish.y < dish_depth + caption_drop + 7.0
}

// Spreads the dishes evenly over centered rows, with the longer rows first.
fn in_rows(count: Int, rows: Int, width: F64, top: F64) -> List<Point> {
  var centers = List<Point>()
  for row in 0..rows {
    in_row = (count - centers.size).ceil_div(rows - row)
    left = (width - F64(in_row - 1) * column_width) / 2.0
    y = top + F64(row) * row_height + dish_radius
    for column in 0..in_row {
      centers.push(Point { x: left + F64(column) * column_width, y })
    }
  }

  centers
}
