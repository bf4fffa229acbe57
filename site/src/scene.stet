// Works out where each wedge of a division lies.
import ./division { Division }
import ./geometry { Point, Sector }
import ./layout { Layout }

// A wedge is what's left of a cake, or a piece of it that's on a plate.
pub type Part = rest | on_plate(Int)

pub data Wedge { cake: Int, part: Part, sector: Sector, label: Text }

pub fn Wedge.id(self) -> (Int, Part) { (@cake, @part) }

pub fn wedges(division: Division, layout: Layout) -> List<Wedge> {
  var all = List<Wedge>()
  for cake, center in layout.cakes {
    left = division.left_of(cake)
    sector = sector_of(division, center, division.whole() - left, left)
    if left > 0 { all.push(Wedge { cake, part: :rest, sector, label: "" }) }
  }

  for plate in 0..layout.plates.size { all.append(on_plate(division, layout, plate)) }
  all
}

// A plate's pieces join up, clockwise from the top, in the order that they were served.
pub fn on_plate(division: Division, layout: Layout, plate: Int) -> List<Wedge> {
  var joined = List<Wedge>(), start = 0
  for piece in division.pieces.filter(piece => piece.plate == plate) {
    sector = sector_of(division, layout.plates[plate], start, piece.crumbs)
    label = division.fraction(piece.crumbs).text()
    joined.push(Wedge { cake: piece.cake, part: :on_plate(plate), sector, label })
    start += piece.crumbs
  }

  joined
}

// The place on a cake's stand that a plate's piece was cut from.
pub data Gap { key plate: Int, sector: Sector }

pub fn gaps(division: Division, layout: Layout, cake: Int) -> List<Gap> {
  var found = List<Gap>(), start = 0
  for piece in division.pieces.filter(piece => piece.cake == cake) {
    sector = sector_of(division, layout.cakes[cake], start, piece.crumbs)
    found.push(Gap { plate: piece.plate, sector })
    start += piece.crumbs
  }

  found
}

pub fn sector_of(division: Division, center: Point, start: Int, crumbs: Int) -> Sector {
  whole = F64(division.whole())
  Sector { center, start: F64(start) / whole, sweep: F64(crumbs) / whole }
}
