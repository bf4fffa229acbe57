// The sizes at which the knife can stop. A pointer or a slider only ever picks among these, so a
// rough gesture still makes an exact cut.
import ./division { Division }

// Lists the sizes up to `most` in order: each mark, whatever a plate is owed, and `most` itself.
// After an adjustment, what's owed may lie between two marks. So may the sizes in `also`.
pub fn stops(division: Division, most: Int, also: [Int] = []) -> List<Int> {
  claim every size in result { 0 < size <= most }
  claim every size in also {
    if 0 < size <= most { result.has(size) }
  }

  claim most <= 0 or result.has(most)

  spacing = max(division.grain / division.raffle.marks, 1)
  var sizes = Set.of(also)
  for size in spacing..most by spacing {
    invariant every extra in also { sizes.has(extra) }

    sizes.add(size)
  }

  for plate in 0..division.raffle.winners {
    invariant every extra in also { sizes.has(extra) }

    sizes.add(division.owed(plate))
  }

  sizes.add(most)
  sizes.keys().filter(size => 0 < size <= most).sorted()
}

pub fn wedge_for(division: Division, cake: Int, turn: F64?) -> Int? {
  require 0 <= cake < division.raffle.cakes

  if turn is some(at) { wedge_at(division, cake, at) } else { first_wedge(division, cake) }
}

// The wedge that's cut by pointing at `turn` of the way round a cake, clockwise from the top. It
// begins where the last one ended, and pointing at the gap takes all that's left. It's none if the
// cake has all gone.
fn wedge_at(division: Division, cake: Int, turn: F64) -> Int? {
  require 0 <= cake < division.raffle.cakes

  left = division.left_of(cake)
  wanted = turn * F64(division.whole()) - F64(division.whole() - left)
  nearest(stops(division, left), if wanted < 0.0 { F64(left) } else { wanted })
}

// The wedge to start from when there's no pointer: half a cake, or else all that's left.
fn first_wedge(division: Division, cake: Int) -> Int? {
  require 0 <= cake < division.raffle.cakes

  nearest(stops(division, division.left_of(cake)), F64(division.whole()) / 2.0)
}

// The stop that's nearest to the middle of a piece, unless it's too thin to have one inside it.
pub fn half_of(division: Division, size: Int) -> Int? {
  claim if result is some(half) { 0 < half < size }

  nearest(stops(division, size).filter(stop => stop < size), F64(size) / 2.0)
}

fn nearest(sizes: [Int], wanted: F64) -> Int? { sizes.min_by(size => (F64(size) - wanted).abs()) }
