// The marks that are drawn over the cake.
import ./changes { Change, PieceId }
import ./geometry { Point, Rect }
import ./labels { tag_height, tag_reach, tag_width }
import ./layout { cake_radius, dish_depth, dish_radius }
import ./play
import ./room
import ./scene { Wedge }
import ./words

// Outlines the pieces that an adjustment couldn't make any larger.
pub view Pinches(wedges: [Wedge]) {
  for wedge in wedges key wedge.id() {
    if wedge.part is :on_plate(plate) and play.game.is_pinched(wedge.cake, plate) {
      <path class="pinch" d={wedge.sector.outline(cake_radius + 2.0)}/>
    }
  }
}

// Hatches the pieces that these changes would take, and rings the dishes that they concern.
pub view Suggested(changes: [Change], wedges: [Wedge]) {
  live taken = changes.flat_map(change => change.takes())
  live given = changes.flat_map(change => change.gives())

  <g class="suggested">
    <pattern
      id="hatching"
      width="8"
      height="8"
      patternUnits="userSpaceOnUse"
      patternTransform="rotate(45)"
    >
      <rect width="2.5" height="8"/>
    </pattern>
    for wedge in wedges key wedge.id() {
      if wedge.part is :on_plate(plate) and @taken.has(PieceId { cake: wedge.cake, plate }) {
        <path class="taken" d={wedge.sector.outline(cake_radius)} fill="url(#hatching)"/>
      }
    }
    for cake, center in room.places.cakes key cake {
      if (@taken + @given).any(it => it.cake == cake) { <Ring center={center}/> }
    }
    for plate, center in room.places.plates key plate {
      (loses, gains) = (@taken.any(it => it.plate == plate), @given.any(it => it.plate == plate))
      if loses or gains { <Ring center={center}/> }
      if loses {
        <Sign center={center.toward(-0.125, dish_radius + 6.0)} is_plus={false}/>
      }
      if gains {
        <Sign center={center.toward(0.125, dish_radius + 6.0)} is_plus={true}/>
      }
    }
  </g>
}

view Ring(center: Point) {
  <circle
    class="ring"
    cx={center.x}
    cy={center.y + dish_depth}
    r={dish_radius - 1.0}
    pathLength="48"
  />
}

view Sign(center: Point, is_plus: Bool) {
  <g class="sign" class.plus={is_plus} transform="translate({center.text()})">
    <circle r="14"/>
    <path d={if is_plus { "M-7 0h14M0-7v14" } else { "M-7 0h14" }}/>
  </g>
}

// Shows where the knife would come down.
pub view Aim(cake: Int, crumbs: Int, sizes: [Rect?], names: [Rect]) {
  live sector = scene.next_cut(play.division, room.places, cake, crumbs)
  live amount = words.amount(play.division, crumbs)
  live tag = labels.place_tag(@sector, @amount, sizes, names).center
  live reach = @sector.center.distance_to(@tag).clamp(cake_radius, tag_reach)

  <g class="aim">
    <path class="glow" d={@sector.outline(cake_radius)}/>
    <path
      class="blade"
      d="M{@sector.center.text()}L{@sector.center.toward(@sector.end(), @reach).text()}"
    />
    <rect
      x={@tag.x - tag_width / 2.0}
      y={@tag.y - tag_height / 2.0}
      width={tag_width}
      height={tag_height}
      rx={tag_height / 2.0}
    />
    <text x={@tag.x} y={@tag.y}>{@amount}</text>
  </g>
}

// Shows a newcomer where to begin.
pub view Invitation() {
  live center = room.places.cakes[0]
  live tag = @center.toward(0.36, cake_radius - 4.0)

  <g class="invitation">
    <path class="blade" d="M{@center.text()}L{@tag.text()}"/>
    <rect x={@tag.x - 38.0} y={@tag.y - 14.0} width="76" height="28" rx="14"/>
    <text x={@tag.x} y={@tag.y}>"Cut me"</text>
  </g>
}
