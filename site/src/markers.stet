// The marks that are drawn over the cake.
import ./geometry { Rect }
import ./labels
import ./layout { cake_radius }
import ./play
import ./room
import ./scene { Wedge }
import ./words

// Outlines the pieces that an adjustment couldn't make any larger.
pub view Pinches(wedges: [Wedge]) {
  for wedge in wedges key wedge.id() {
    if wedge.part is :on_plate(plate) and play.game.is_pinched(wedge.cake, plate) {
      <path class="pinch" d={wedge.sector.outline(cake_radius + 2.0)}/>
    }
  }
}

// Shows where the knife would come down.
pub view Aim(cake: Int, crumbs: Int, sizes: [Rect?], names: [Rect]) {
  live sector = scene.next_cut(play.division, room.places, cake, crumbs)
  live amount = words.amount(play.division, crumbs)
  live tag = labels.place_tag(@sector, @amount, sizes, names).center
  live reach = @sector.center.distance_to(@tag).clamp(cake_radius, cake_radius + 24.0)

  <g class="aim">
    <path class="glow" d={@sector.outline(cake_radius)}/>
    <path
      class="blade"
      d="M{@sector.center.text()}L{@sector.center.toward(@sector.end(), @reach).text()}"
    />
    <rect x={@tag.x - 28.0} y={@tag.y - 13.0} width="56" height="26" rx="13"/>
    <text x={@tag.x} y={@tag.y}>{@amount}</text>
  </g>
}

// Shows a newcomer where to begin.
pub view Invitation() {
  live center = room.places.cakes[0]
  live tag = @center.toward(0.36, cake_radius - 4.0)

  <g class="invitation">
    <path class="blade" d="M{@center.text()}L{@tag.text()}"/>
    <rect x={@tag.x - 38.0} y={@tag.y - 14.0} width="76" height="28" rx="14"/>
    <text x={@tag.x} y={@tag.y}>"Cut me"</text>
  </g>
}
