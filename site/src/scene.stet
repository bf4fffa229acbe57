// Works out where each wedge of a division lies.
import ./division { Division }
import ./game { Hand }
import ./geometry { Point, Sector }
import ./layout { Layout }

// A wedge is what's left of a cake, what has just been cut from it, or a piece that's on a plate.
pub type Part = rest | cut | on_plate(Int)

pub data Wedge {
  cake: Int,
  part: Part,
  crumbs: Int,
  sector: Sector,
  label: Text,
  is_held: Bool = false,
}

pub fn Wedge.id(self) -> (Int, Part) { (@cake, @part) }

pub fn wedges(division: Division, hand: Hand, layout: Layout) -> List<Wedge> {
  var all = List<Wedge>()
  for cake in 0..layout.cakes.size { all.append(on_stand(division, hand, layout, cake)) }
  for plate in 0..layout.plates.size { all.append(on_plate(division, layout, plate)) }
  for edit wedge in all {
    is_in_hand = hand is :piece(cake, plate) and wedge.id() == (cake, :on_plate(plate))
    if is_in_hand or wedge.part is :cut { wedge.lift() }
  }

  all
}

fn on_stand(division: Division, hand: Hand, layout: Layout, cake: Int) -> List<Wedge> {
  cut = hand.cut_from(cake)
  rest = division.left_of(cake) - cut
  var found = List<Wedge>()
  if rest > 0 {
    sector = sector_of(division, layout.cakes[cake], division.whole() - rest, rest)
    found.push(Wedge { cake, part: :rest, crumbs: rest, sector, label: "" })
  }

  if cut > 0 {
    sector = next_cut(division, layout, cake, cut)
    found.push(Wedge {
      cake,
      part: :cut,
      crumbs: cut,
      sector,
      label: division.fraction(cut).text(),
    })
  }

  found
}

// Where a wedge of this size would be cut, which is just after the ones that have been served.
pub fn next_cut(division: Division, layout: Layout, cake: Int, crumbs: Int) -> Sector {
  sector_of(division, layout.cakes[cake], division.whole() - division.left_of(cake), crumbs)
}

// A held wedge slides out from its neighbors, and rises a little.
fn Wedge.lift(edit self) {
  @is_held = true
  @sector.center = @sector.center.toward(@sector.middle(), 9.0).toward(0.0, 5.0)
}

// A plate's pieces join up, clockwise from the top, in the order that they were served.
pub fn on_plate(division: Division, layout: Layout, plate: Int) -> List<Wedge> {
  var joined = List<Wedge>(), start = 0
  for piece in division.pieces.filter(piece => piece.plate == plate) {
    sector = sector_of(division, layout.plates[plate], start, piece.crumbs)
    label = division.fraction(piece.crumbs).text()
    joined.push(Wedge {
      cake: piece.cake,
      part: :on_plate(plate),
      crumbs: piece.crumbs,
      sector,
      label,
    })

    start += piece.crumbs
  }

  joined
}

// The place on a cake's stand that a plate's piece was cut from.
pub data Gap { key plate: Int, sector: Sector }

// Where its winner's name goes, if it's wide enough for one.
pub fn Gap.name_at(self) -> Point? {
  if @sector.sweep > 0.1 { @sector.center.toward(@sector.middle(), 38.0) } else { none }
}

pub fn gaps(division: Division, layout: Layout, cake: Int) -> List<Gap> {
  var found = List<Gap>(), start = 0
  for piece in division.pieces.filter(piece => piece.cake == cake) {
    sector = sector_of(division, layout.cakes[cake], start, piece.crumbs)
    found.push(Gap { plate: piece.plate, sector })
    start += piece.crumbs
  }

  found
}

pub fn sector_of(division: Division, center: Point, start: Int, crumbs: Int) -> Sector {
  whole = F64(division.whole())
  Sector { center, start: F64(start) / whole, sweep: F64(crumbs) / whole }
}
