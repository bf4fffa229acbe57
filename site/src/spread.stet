// Finds fair sizes in which no piece is below a given size.
//
// Every piece starts at that size, and the rest of each cake then flows to the plates that are
// still owed some, by the shortest route each time, as in Edmonds and Karp's maximum flow. A route
// may pass through a full plate, which takes more of one cake and gives back as much of another.
import ./division { Crumbs, Division, Grain, Piece, cut_from, is_shared_alike, put_on, with_sizes }
import ./squeeze { has_room, members }
import ./no_dead_end { alike_has_room, fits_at_first, is_dead_end, only_ends_when_fair }

// A cake that could spare some crumbs. They're on its stand, unless it takes a swap to free them.
data Lead { cake: Int, spare: Int, swap: Swap? = none }

// On one plate, a piece of an earlier lead's cake grows, so that a piece of this cake can shrink.
data Swap { earlier_lead: Int, grows: Int, shrinks: Int }

// It ends at a piece of one lead's cake, on a plate that's still owed some.
data Route { leads: List<Lead>, last_lead: Int, grows: Int }

pub fn spread(rough: Division, grain: Grain, least: Crumbs) -> Division {
  proved require has_room(rough.raffle, rough.pieces, least, grain)
  claim result.is_fair() and is_shared_alike(result, rough) and result.grain == grain
  claim every piece in result.pieces { piece.crumbs >= least }
  claim result.is_helped == rough.is_helped
  claim never panics
  claim terminates

  sizes = List.filled(rough.pieces.size, least)
  proof fits_at_first(rough, with_sizes(rough.pieces, sizes), least, grain)
  var division = rough.recut(grain, sizes) else panic("there's room for pieces of this size")
  loop {
    // Each route serves more of the cake, and keeps the sharing and the limits.
    invariant is_shared_alike(division, rough) and is_within_bounds(division, least)
    decreases 160_000 * division.pieces.size - served(division.pieces)

    proof alike_has_room(rough, division.pieces, least, grain)
    route = find_route(division, least) else return division
    follow(edit division, route, least)
  }
}

// Searches breadth first, from the cakes that have some left.
fn find_route(division: Division, least: Crumbs) -> Route? {
  proved require has_room(division.raffle, division.pieces, least, division.grain)
  proved require is_within_bounds(division, least)
  claim if result is some(route) { is_open(route, division, least) } else { division.is_fair() }
  claim never panics
  claim terminates

  var search = Search(division, least)
  var next = 0
  while next < search.leads.size {
    invariant every at in 0..next {
      every piece in division.pieces {
        if piece.cake == search.leads[at].cake {
          is_dead_end(division, piece.plate, search.is_reached, least)
        }
      }
    }

    decreases division.raffle.cakes - next

    spec before = search
    for at, piece in division.pieces {
      invariant search.is_sound(division, least) and search.extends(before)
      invariant every earlier in division.pieces[..at] {
        if earlier.cake == search.leads[next].cake {
          is_dead_end(division, earlier.plate, search.is_reached, least)
        }
      }

      if piece.cake != search.leads[next].cake { continue }
      if division.owed(piece.plate) > 0 {
        return Route { leads: search.leads, last_lead: next, grows: at }
      }

      search.add_swaps(division, least, next, at)
    }

    next += 1
  }

  proof only_ends_when_fair(division, search.is_reached, least)
  none
}

data Search { leads: List<Lead>, is_reached: List<Bool> }

fn Search.new(division: Division, least: Crumbs) -> Search {
  claim result.is_sound(division, least)

  var search = Search { leads: [], is_reached: List.filled(division.raffle.cakes, false) }
  for cake in 0..division.raffle.cakes {
    invariant every other in 0..division.raffle.cakes {
      search.is_reached[other]
        == (other < cake and cut_from(division.pieces, other) < division.whole())
    }

    spare = division.left_of(cake)
    if spare > 0 { search.add(Lead { cake, spare }, division, least) }
  }

  search
}

// Reaches the other cakes that could give way to the piece that `grows`.
fn Search.add_swaps(edit self, division: Division, least: Crumbs, earlier_lead: Int, grows: Int) {
  proved require @is_sound(division, least)
  proved require 0 <= earlier_lead < @leads.size and 0 <= grows < division.pieces.size
  proved require division.pieces[grows].cake == @leads[earlier_lead].cake
  claim @is_sound(division, least) and @extends(old self)
  claim every piece in division.pieces {
    if piece.plate == division.pieces[grows].plate {
      piece.crumbs <= least or @is_reached[piece.cake]
    }
  }

  plate = division.pieces[grows].plate
  for cake in 0..division.raffle.cakes {
    invariant every piece in division.pieces {
      if piece.plate == plate and piece.cake < cake {
        piece.crumbs <= least or @is_reached[piece.cake]
      }
    }

    if @is_reached[cake] { continue }
    shrinks = division.pieces.find_where(piece => piece.is_of(cake, plate)) else continue
    spare = min(@leads[earlier_lead].spare, division.pieces[shrinks].crumbs - least)
    swap = Swap { earlier_lead, grows, shrinks }
    if spare > 0 { @add(Lead { cake, spare, swap }, division, least) }
  }
}

fn Search.add(edit self, lead: Lead, division: Division, least: Crumbs) {
  proved require @is_in_step(division) and are_sound(@leads, @leads.size, division, least)
  proved require is_sound_lead(lead, @leads, @leads.size, division, least)
    and not @is_reached[lead.cake]
  claim @is_in_step(division) and are_sound(@leads, @leads.size, division, least)
  claim @leads == old @leads + [lead]
    and @is_reached == (old @is_reached).with_item_at(lead.cake, true)

  @is_reached[lead.cake] = true
  @leads.push(lead)
}

// Sends as much along the route as it can take, working back from the plate that's owed it.
fn follow(edit division: Division, route: Route, least: Crumbs) {
  proved require is_within_bounds(division, least) and is_open(route, division, least)
  claim is_shared_alike(division, old division) and division.grain == old division.grain
  claim is_within_bounds(division, least) and division.is_helped == old division.is_helped
  claim served(division.pieces) > served(old division.pieces)
  claim never panics
  claim terminates

  var lead = route.last_lead, grows = route.grows
  crumbs = min(route.leads[lead].spare, division.owed(division.pieces[grows].plate))
  while route.leads[lead].swap is some(swap) {
    invariant is_shared_alike(division, old division) and division.grain == old division.grain
    invariant is_within_bounds(division, least) and division.is_helped == old division.is_helped
    invariant served(division.pieces) == served(old division.pieces)
    invariant can_send(route.leads, lead, grows, crumbs, division, least)
    decreases lead

    division.add_to_piece(swap.shrinks, -crumbs)
    division.add_to_piece(grows, crumbs)
    lead = swap.earlier_lead
    grows = swap.grows
  }

  division.add_to_piece(grows, crumbs)
}

spec fn served(pieces: [Piece]) -> Int { pieces.sum(piece => piece.crumbs) }

// No piece is too small, and no plate has more than its share.
pub spec fn is_within_bounds(division: Division, least: Int) -> Bool {
  (every piece in division.pieces { piece.crumbs >= least })
    and every plate in 0..division.raffle.winners {
      put_on(division.pieces, plate) <= division.share()
    }
}

spec fn is_open(route: Route, division: Division, least: Int) -> Bool {
  can_send(route.leads, route.last_lead, route.grows, 1, division, least)
}

// The lead can spare this many crumbs, and the piece that `grows` can take them.
spec fn can_send(
  leads: [Lead],
  lead: Int,
  grows: Int,
  crumbs: Int,
  division: Division,
  least: Int,
) -> Bool {
  0 <= lead < leads.size
    and 0 <= grows < division.pieces.size
    and are_sound(leads, lead + 1, division, least)
    and division.pieces[grows].cake == leads[lead].cake
    and 0 < crumbs <= leads[lead].spare
    and put_on(division.pieces, division.pieces[grows].plate) + crumbs <= division.share()
}

// Each of the first `count` leads is for a different cake, which can spare what it says.
spec fn are_sound(leads: [Lead], count: Int, division: Division, least: Int) -> Bool {
  0 <= count <= leads.size and every at in 0..count {
    is_sound_lead(leads[at], leads, at, division, least)
      and every earlier in 0..at { leads[earlier].cake != leads[at].cake }
  }
}

spec fn is_sound_lead(lead: Lead, leads: [Lead], at: Int, division: Division, least: Int) -> Bool {
  pieces = division.pieces
  0 <= lead.cake < division.raffle.cakes and lead.spare > 0 and match lead.swap {
    none => cut_from(pieces, lead.cake) + lead.spare <= division.whole()
    some(swap) => 0 <= swap.earlier_lead < at <= leads.size
      and 0 <= swap.grows < pieces.size
      and 0 <= swap.shrinks < pieces.size
      and pieces[swap.grows].cake == leads[swap.earlier_lead].cake
      and pieces[swap.shrinks].cake == lead.cake
      and pieces[swap.grows].plate == pieces[swap.shrinks].plate
      and lead.spare <= leads[swap.earlier_lead].spare
      and lead.spare <= pieces[swap.shrinks].crumbs - least
  }
}

// The cakes that have been reached are those of the leads.
spec fn Search.is_in_step(self, division: Division) -> Bool {
  @is_reached.size == division.raffle.cakes
    and @leads.size == members(@is_reached)
    and every cake in 0..@is_reached.size {
      @is_reached[cake] == any lead in @leads { lead.cake == cake }
    }
}

spec fn Search.is_sound(self, division: Division, least: Int) -> Bool {
  @is_in_step(division)
    and are_sound(@leads, @leads.size, division, least)
    and every cake in 0..division.raffle.cakes {
      @is_reached[cake] or cut_from(division.pieces, cake) == division.whole()
    }
}

spec fn Search.extends(self, before: Search) -> Bool {
  before.leads.size <= @leads.size
    and (every at in 0..before.leads.size { @leads[at] == before.leads[at] })
    and @is_reached.size == before.is_reached.size
    and every cake in 0..@is_reached.size {
      if before.is_reached[cake] { @is_reached[cake] }
    }
}
