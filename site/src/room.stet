// Fits the table to the window.
import ./layout
import ./play

// These follow style.css: the window's width at which the panel moves beside the table, and the
// room that everything but the table then takes.
const side_by_side = 900
const other_width = 400
const other_height = 125

// Below this width, the ladder of raffles takes a row of its own.
const one_row_header = 1200
const ladder_height = 44

// In a window that's too low for this scale, the page scrolls.
const least_scale = 0.62

var window_size = Window.size()

task follow_window {
  loop {
    await Window.wait_for(["resize"])
    @window_size = Window.size()
  }
}

live is_beside_panel = @window_size.0 >= side_by_side
live room_across = F64(if @is_beside_panel { @window_size.0 - other_width } else { @window_size.0 })
live extra_header = if @window_size.0 < one_row_header { ladder_height } else { 0 }
live room_down = F64(max(@window_size.1 - other_height - @extra_header, 480))
pub live places = layout.fitted(play.level.raffle(), @room_across, @room_down)
pub live scale = max(@places.scale_in(@room_across, @room_down), least_scale)
