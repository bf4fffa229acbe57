// Draws wedges of cake.
import ./geometry { Rect, Sector }
import ./layout { cake_radius }
import ./scene { Wedge }
import ./village

const berries = 8

// All the sides are drawn before any of the tops, so that neighbors look joined.
pub view Wedges(wedges: [Wedge]) {
  for wedge in wedges key wedge.id() { <Side sector={wedge.sector}/> }
  for wedge in wedges key wedge.id() { <Top wedge={wedge}/> }
}

// The same shape, a little lower each time, makes the layers of sponge and jam.
view Side(sector: Sector) {
  live outline = sector.outline(cake_radius)

  <path class="cake-shadow" d={@outline} transform="translate(1 13)"/>
  <path class="sponge" d={@outline} transform="translate(0 10)"/>
  <path class="jam" d={@outline} transform="translate(0 6.5)"/>
  <path class="sponge" d={@outline} transform="translate(0 4)"/>
}

view Top(wedge: Wedge) {
  live icing = village.icing(wedge.cake)
  live sector = wedge.sector
  live piping = Sector { ..@sector, start: @sector.start + 0.012, sweep: @sector.sweep - 0.022 }

  <path class="icing" d={@sector.outline(cake_radius)} fill={@icing.color} stroke={@icing.berry}/>
  if @piping.sweep > 0.0 { <path class="piping" d={@piping.rim(cake_radius - 6.5)}/> }
  if wedge.part is :rest {
    for berry in 0..berries {
      turn = (F64(berry) + 0.5) / F64(berries)
      if turn > @sector.start + 0.02 {
        at = @sector.center.toward(turn, cake_radius - 22.0)
        <circle cx={at.x} cy={at.y} r="5" fill={@icing.berry}/>
        <circle class="shine" cx={at.x - 1.5} cy={at.y - 1.8} r="1.4"/>
      }
    }
  }
}

// `places` is what `labels.place` gave for these wedges.
pub view Sizes(wedges: [Wedge], places: [Rect?], of_held: Bool = false) {
  for at, wedge in wedges key wedge.id() {
    if wedge.is_held == of_held and places.get(at) is some(some(rect)) {
      <text class="size" x={rect.center.x} y={rect.center.y}>{wedge.label}</text>
    }
  }
}
