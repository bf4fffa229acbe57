// Fits the table to the window.
import ./labels { Lettering }
import ./layout
import ./play

// These follow style.css, in pixels: the widths at which the panel moves beside the table and the
// header fits on one row, and the room that everything but the table takes.
const side_by_side = 900
const one_row_header = 1200
const panel_width = 400
const header_height = 125
const ladder_height = 44

// In a window that's too low for this scale, the page scrolls.
const least_scale = 0.62

var window_size = Window.size()

task follow_window {
  loop {
    await Window.wait_for(["resize"])
    @window_size = Window.size()
  }
}

live room = room_in(@window_size.0, @window_size.1)
live is_phone = @window_size.0 < 520

pub live places = if @is_phone and layout.needs_packing(play.level.raffle()) {
  layout.packed(play.level.raffle())
} else {
  layout.fitted(play.level.raffle(), @room.0, @room.1)
}

pub live scale = max(@places.scale_in(@room.0, @room.1), least_scale)

// This follows table.css, which makes the table's words larger on a phone.
pub live lettering = if @is_phone {
  Lettering { size: 18.0, eater: 16.0 }
} else {
  Lettering { size: 15.0, eater: 14.0 }
}

fn room_in(width: Int, height: Int) -> (F64, F64) {
  // A phone's height changes as it scrolls, and the dishes mustn't move about when it does.
  if width < side_by_side {
    return (F64(width), if height < 450 { 300.0 } else { 760.0 })
  }

  above = header_height + (if width < one_row_header { ladder_height } else { 0 })
  (F64(width - panel_width), F64(max(height - above, 400)))
}

expect room_in(390, 660) == room_in(390, 750)
