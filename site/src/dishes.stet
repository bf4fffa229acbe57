// Draws the cake stands and the winners' plates, without the cake that's on them.
import ./division { Division }
import ./layout { Layout, cake_radius, caption_drop, dish_depth, dish_radius, name_drop }
import ./scene
import ./village { Winner }
import ./words

pub view Stand(division: Division, layout: Layout, cake: Int, in_hand: Int, ...g) {
  live center = layout.cakes[cake]
  live icing = village.icing(cake)
  live caption = words.cake_caption(division, cake, in_hand)

  <g class="stand" aria-label="{words.capitalized(@icing.name)} cake, {@caption}" ...>
    <g transform="translate({@center.x} {@center.y + dish_depth})">
      <circle class="dish-shadow" cy="4" r={dish_radius - 1.0}/>
      <circle class="doily-edge" r={dish_radius - 6.0} pathLength="30"/>
      <circle class="doily" r={dish_radius - 5.0}/>
      <circle class="halo" r={dish_radius + 3.0}/>
      <text class="name" y={name_drop}>{words.capitalized(@icing.name)}</text>
      <text class="caption" y={caption_drop}>{@caption}</text>
    </g>
    <g transform="translate(0 {dish_depth})">
      for gap in scene.gaps(division, layout, cake) {
        <path
          class="gap"
          d={gap.sector.outline(cake_radius)}
          fill={@icing.color}
          stroke={@icing.berry}
        />
        if gap.name_at() is some(at) {
          <text class="eater" x={at.x} y={at.y}>{village.winner(gap.plate).title}</text>
        }
      }
    </g>
  </g>
}

pub view Plate(division: Division, layout: Layout, plate: Int, ...g) {
  live center = layout.plates[plate]
  live winner = village.winner(plate)
  live owed = division.owed(plate)
  live share = scene.sector_of(division, @center, 0, division.share())

  <g
    class="plate"
    class.even={@owed == 0}
    class.over={@owed < 0}
    aria-label={words.plate_label(division, plate)}
    ...
  >
    <g transform="translate({@center.x} {@center.y + dish_depth})">
      <circle class="dish-shadow" cy="4" r={dish_radius}/>
      <circle class="china" r={dish_radius}/>
      <circle class="band" r={dish_radius - 4.5}/>
      <circle class="halo" r={dish_radius + 3.0}/>
      <Face winner={@winner} mood={mood_of(division, plate)}/>
      <text class="name" y={name_drop}>{@winner.title}</text>
      <text class="caption" y={caption_drop}>{words.plate_caption(division, plate)}</text>
    </g>
    <path class="share" d={@share.outline(cake_radius)} transform="translate(0 {dish_depth})"/>
  </g>
}

table Mood | mouth: Literal {
  waiting  | "M-4 8q4 2.5 8 0"
  pleased  | "M-6 6q6 8 12 0"
  startled | "M-3 8a3 3 0 1 0 6 0a3 3 0 1 0-6 0"
  slighted | "M-5 10q5-6 10 0"
}

// A piece of 1/winners of a cake or less is a sliver, and that's just one grain.
fn mood_of(division: Division, plate: Int) -> Mood {
  if division.pieces.any(piece => piece.plate == plate and piece.crumbs <= division.grain) {
    return :slighted
  }

  owed = division.owed(plate)
  if owed == 0 { :pleased } else if owed < 0 { :startled } else { :waiting }
}

view Face(winner: Winner, mood: Mood) {
  <g class="face" data-mood={mood.name} transform="translate(-56 78)">
    <circle class="cameo" r="22"/>
    if winner.has_long_hair {
      <path d="M-19 0a19 19 0 0 1 38 0q0 10-4 15h-30q-4-5-4-15z" fill={winner.hair}/>
    }
    <circle r="16" fill={winner.skin}/>
    <path d="M-17 0a17 18 0 0 1 34 0q-7-3-11-9q-9 7-23 9z" fill={winner.hair}/>
    <circle class="eye" cx="-6" cy="1" r="1.8"/>
    <circle class="eye" cx="6" cy="1" r="1.8"/>
    <path class="mouth" d={mood.mouth}/>
  </g>
}
