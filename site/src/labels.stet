// Finds room for the sizes, so that none lies on another, or on a name or a caption.
import ./division { Division }
import ./geometry { Point, Rect, Sector }
import ./layout { Layout, cake_radius, dish_depth, room_for_words }
import ./scene { Wedge }
import ./village

// The font sizes of a piece's size, and of a winner's name on a cake's stand.
pub data Lettering { size: F64, eater: F64 }

// The font is the device's own, so this allows for the widest of the usual ones.
pub fn room_for(text: Str, font_size: F64, center: Point) -> Rect {
  ems = 0.7 * F64(text.size) - (if text.has('/') { 0.3 } else { 0.0 })
  Rect { center, width: ems * font_size, height: 1.3 * font_size }
}

// Where dishes.stet writes its names and captions.
pub fn names(division: Division, layout: Layout, lettering: Lettering) -> List<Rect> {
  var taken = (layout.cakes + layout.plates).map(room_for_words)

  for cake in 0..layout.cakes.size {
    for gap in scene.gaps(division, layout, cake) {
      at = gap.name_at() else continue
      name = village.winner(gap.plate).title
      taken.push(room_for(name, lettering.eater, Point { x: at.x, y: at.y + dish_depth }))
    }
  }

  taken
}

// Gives the place of each wedge's size, or none where that's left out.
pub fn place(wedges: [Wedge], names: [Rect], lettering: Lettering) -> List<Rect?> {
  claim result.size == wedges.size and are_clear(result, names)
  claim shows_held(wedges, result)
  claim every wedge in wedges {
    if is_smallest(wedge, wedges) { shows_one_like(wedge, wedges, result) }
  }

  var places = List.filled<Rect?>(wedges.size, none)
  for at, wedge in wedges {
    invariant are_clear(places, names)
    invariant every done in 0..at {
      if wedges[done].is_held { places[done] is not none }
    }

    if wedge.is_held {
      put(edit places, at, on_or_near(wedge, lettering, places, names), names)
    }
  }

  for at, wedge in wedges {
    invariant are_clear(places, names) and shows_held(wedges, places)
    invariant every done in wedges[..at] {
      if is_smallest(done, wedges) { shows_one_like(done, wedges, places) }
    }

    if is_smallest(wedge, wedges) and not shows_one_like(wedge, wedges, places) {
      put(edit places, at, on_or_near(wedge, lettering, places, names), names)
    }
  }

  spec needed = places
  for at, wedge in wedges {
    invariant are_clear(places, names)
    invariant every kept in 0..wedges.size {
      if needed[kept] is not none { places[kept] is not none }
    }

    if wedge.part is not :rest and places[at] is none {
      if on_wedge(wedge, lettering, places, names) is some(rect) {
        put(edit places, at, rect, names)
      }
    }
  }

  places
}

// Carries each size along with its wedge, which is gliding to where it is in `at_rest`. A size
// steps round what's in its way, so it neither overlaps nor blinks out as it goes.
pub fn follow(
  gliding: [Wedge],
  at_rest: [Wedge],
  resting_places: [Rect?],
  names: [Rect],
) -> List<Rect?> {
  require gliding.size == at_rest.size, resting_places.size == at_rest.size
  claim result.size == resting_places.size and are_clear(result, names)
  claim every at in 0..result.size { (result[at] is none) == (resting_places[at] is none) }

  var places = List.filled<Rect?>(resting_places.size, none)
  for at, resting in resting_places {
    invariant places.size == resting_places.size and are_clear(places, names)
    invariant every other in 0..places.size {
      (places[other] is none) == (other >= at or resting_places[other] is none)
    }

    rect = resting else continue
    (now, later) = (middle_of(gliding[at]), middle_of(at_rest[at]))
    center = Point { x: rect.center.x + (now.x - later.x), y: rect.center.y + (now.y - later.y) }
    put(edit places, at, nearest_free(Rect { ..rect, center }, 0.0, places, names), names)
  }

  places
}

fn middle_of(wedge: Wedge) -> Point { wedge.sector.center.toward(wedge.sector.middle(), 40.0) }

// The knife's tag is drawn at this size, this far from the middle of its cake if there's room.
// table.css has its font size too.
pub const tag_width = 56.0
pub const tag_height = 26.0
pub const tag_reach = cake_radius + 24.0
const tag_font_size = 16.0

// The knife's tag gives way to the sizes, or they'd jump about as the pointer moved.
pub fn place_tag(cut: Sector, text: Str, places: [Rect?], names: [Rect]) -> Rect {
  claim is_free(result, places, names)

  wanted = room_for(text, tag_font_size, cut.center.toward(cut.end(), tag_reach))

  // The extra height is for its outline.
  nearest_free(
    Rect { ..wanted, width: max(wanted.width, tag_width), height: tag_height + 2.0 },
    cut.end() + 0.5,
    places,
    names,
  )
}

fn put(edit places: List<Rect?>, at: Int, rect: Rect, names: [Rect]) {
  proved require 0 <= at < places.size and are_clear(places, names) and is_free(rect, places, names)
  claim are_clear(places, names) and places.size == old places.size
  claim every kept in 0..places.size {
    (places[kept] is not none) == (kept == at or (old places)[kept] is not none)
  }

  prove every other: Rect { rect.overlaps(other) == other.overlaps(rect) }
  places[at] = rect
}

spec fn are_clear(places: [Rect?], names: [Rect]) -> Bool {
  every at in 0..places.size {
    if places[at] is some(size) {
      (every name in names { not size.overlaps(name) }) and every other_at in 0..places.size {
        if other_at != at and places[other_at] is some(other) { not size.overlaps(other) }
      }
    }
  }
}

spec fn shows_held(wedges: [Wedge], places: [Rect?]) -> Bool {
  places.size == wedges.size and every at in 0..wedges.size {
    if wedges[at].is_held { places[at] is not none }
  }
}

fn is_smallest(wedge: Wedge, wedges: [Wedge]) -> Bool {
  wedge.part is :on_plate(_)
    and wedges.all(other => other.part != wedge.part or other.crumbs >= wedge.crumbs)
}

// Whether a piece of the same size, on the same plate, has its size shown.
fn shows_one_like(wedge: Wedge, wedges: [Wedge], places: [Rect?]) -> Bool {
  require places.size == wedges.size
  claim result == any at in 0..wedges.size {
    places[at] is not none and wedges[at].part == wedge.part and wedges[at].crumbs == wedge.crumbs
  }

  for at, other in wedges {
    if places[at] is not none and other.part == wedge.part and other.crumbs == wedge.crumbs {
      return true
    }
  }

  false
}

fn on_or_near(wedge: Wedge, lettering: Lettering, places: [Rect?], names: [Rect]) -> Rect {
  claim is_free(result, places, names)

  on_wedge(wedge, lettering, places, names) else nearest_free(
    at_reach(wedge, lettering, usual_reach(wedge)),
    wedge.sector.middle(),
    places,
    names,
  )
}

// A size may slide out to its wedge's rim. Anywhere else, it could be taken for a neighbor's.
fn on_wedge(wedge: Wedge, lettering: Lettering, places: [Rect?], names: [Rect]) -> Rect? {
  claim if result is some(found) { is_free(found, places, names) }

  var reach = usual_reach(wedge)
  while reach < cake_radius {
    tried = at_reach(wedge, lettering, reach)
    if is_free(tried, places, names) { return tried }
    reach += 5.0
  }

  none
}

// A thin wedge has more room for its size near the rim.
fn usual_reach(wedge: Wedge) -> F64 {
  if wedge.sector.sweep < 0.15 { 46.0 } else { 32.0 }
}

fn at_reach(wedge: Wedge, lettering: Lettering, reach: F64) -> Rect {
  room_for(wedge.label, lettering.size, wedge.sector.center.toward(wedge.sector.middle(), reach))
}

// Tries ever wider rings, each from `first_turn`. There's always room beyond the table's edge.
fn nearest_free(wanted: Rect, first_turn: F64, places: [Rect?], names: [Rect]) -> Rect {
  claim is_free(result, places, names)

  var distance = 0.0
  loop {
    for step in 0..12 {
      tried = Rect {
        ..wanted,
        center: wanted.center.toward(first_turn + F64(step) / 12.0, distance),
      }

      if is_free(tried, places, names) { return tried }
    }

    distance += 4.0
  }
}

fn is_free(rect: Rect, places: [Rect?], names: [Rect]) -> Bool {
  names.all(name => not rect.overlaps(name))
    and places.all(it => not (it is some(size) and rect.overlaps(size)))
}
