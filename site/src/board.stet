// The table, with its cakes and plates.
import ./dishes { Plate, Stand }
import ./geometry { Point }
import ./knife
import ./labels
import ./markers { Aim, Invitation, Pinches, Suggested }
import ./motion
import ./play
import ./pointer
import ./room
import ./scene { Wedge }
import ./spots
import ./wedge_view { Sizes, Wedges }

// In this many milliseconds, a wedge covers about two thirds of the way to its place.
const glide_time = 85.0

live wanted = arrange(pointer.dragged_to)
var shown: List<Wedge> = []
live wedges = motion.follow(@shown, @wanted, room.places, 0.0)
live name_places = labels.names(play.division, room.places, room.lettering)
live resting_places = labels.place(@wanted, @name_places, room.lettering)
live size_places = labels.follow(@wedges, @wanted, @resting_places, @name_places)

task glide {
  run while @shown != @wanted

  is_instant = Window.matches_media("(prefers-reduced-motion: reduce)")
  var last_frame: F64? = none
  loop {
    now = await Window.next_frame()
    elapsed = now - (last_frame else now - 16.0)
    last_frame = now
    part = if is_instant { 1.0 } else { 1.0 - (-elapsed / glide_time).exp() }
    @shown = motion.follow(@shown, @wanted, room.places, part)
  }
}

// The cake that a click would cut, and the size of that wedge.
live aim = aim_at(pointer.hovered)

pub view Board() {
  <div class="cloth">
    // allow(a11y): each dish inside is a button that also takes keys.
    <svg
      class="board"
      viewBox="0 0 {room.places.width} {room.places.height}"
      style.max-width="{room.places.width * room.scale}px"
      role="group"
      aria-label="Cakes and plates"
      class.dragging={pointer.dragged_to is not none}
      on.pointerdown={pointer.down(event)}
      on.pointermove={pointer.move(event)}
      on.pointerup={pointer.up(event)}
      on.pointercancel={pointer.cancel(event)}
      on.touchmove={if pointer.holds_page_still() { event.prevent_default() }}
      on.touchend={pointer.end_touch(event)}
      on.pointerleave={pointer.leave()}
      on.click={pointer.click(event)}
      on.keydown={nudge_by_key(event)}
    >
      <Dishes/>
      <g class="wedges" aria-hidden="true">
        <Wedges wedges={@wedges.filter(wedge => not wedge.is_held)}/>
        if play.prize is not some(:first) { <Pinches wedges={@wedges}/> }
        <g class="held"><Wedges wedges={@wedges.filter(wedge => wedge.is_held)}/></g>
        if play.game.offer() is some(offer) {
          <Suggested changes={offer.left_on(play.division)} wedges={@wedges}/>
        }
        // The sizes come after the held wedge, so that it can't hide a neighbor's.
        <Sizes wedges={@wedges} places={@size_places}/>
        <g class="held"><Sizes wedges={@wedges} places={@size_places} of_held={true}/></g>
        if @aim is some((cake, crumbs)) {
          <Aim cake={cake} crumbs={crumbs} sizes={@size_places} names={@name_places}/>
        }
        if @aim is none and play.game.hand is :empty and play.division.pieces.is_empty() {
          <Invitation/>
        }
      </g>
    </svg>
  </div>
}

view Dishes() {
  live size_on_offer = if @aim is some((_, crumbs)) { some(crumbs) } else { play.game.held_size() }

  for cake in 0..room.places.cakes.size {
    <Stand
      division={play.division}
      layout={room.places}
      cake={cake}
      in_hand={play.game.hand.cut_from(cake)}
      role="button"
      tabindex="0"
      on.click={if not pointer.owns_next_click { choose_cake(cake) }}
      on.keydown.enter={if not event.repeat { choose_cake(cake) }}
      on.keydown.space.prevent={if not event.repeat { choose_cake(cake) }}
    />
  }
  for plate in 0..room.places.plates.size {
    is_source = play.game.hand is :piece(_, from) and from == plate
    <Plate
      division={play.division}
      layout={room.places}
      plate={plate}
      class.fits={@size_on_offer == play.division.owed(plate) and not is_source}
      role="button"
      tabindex="0"
      on.click={if not pointer.owns_next_click { choose_plate(plate) }}
      on.keydown.enter={if not event.repeat { choose_plate(plate) }}
      on.keydown.space.prevent={if not event.repeat { choose_plate(plate) }}
    />
  }
}

fn arrange(dragged_to: Point?) -> List<Wedge> {
  var all = scene.wedges(play.division, play.game.hand, room.places)
  if dragged_to is some(point) { spots.carry(edit all, play.division, room.places, point) }
  all
}

fn aim_at(spot: spots.Spot) -> (Int, Int)? {
  :cake(cake, turn) = spot else return none
  if play.game.hand is :piece(held, _) and held == cake { return none }
  crumbs = try knife.wedge_for(play.division, cake, turn)
  if play.game.hand == :wedge(cake, crumbs) { none } else { (cake, crumbs) }
}

fn choose_cake(cake: Int) { play.change(game => game.choose_cake(cake, none)) }

fn choose_plate(plate: Int) { play.change(game => game.choose_plate(plate)) }

fn nudge_by_key(event: KeyEvent) {
  if play.game.hand is :empty { return }
  steps = match event.key {
    "ArrowLeft" | "ArrowDown" => -1
    "ArrowRight" | "ArrowUp" => 1
    else => return
  }

  event.prevent_default()
  play.change(game => game.nudge(steps))
}
