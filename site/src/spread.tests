import graph
import random
import ./helpers { shared, three_for_five }
import ./levels { Level }
import ./squeeze { tightest }

// The sizes that std's maximum flow gives, from the cakes through the pieces to the plates.
fn sizes_by_std(rough: Division, grain: Int, least: Int) -> List<Int> {
  (cakes, winners) = (Int(rough.raffle.cakes), Int(rough.raffle.winners))
  (source, sink) = (cakes + winners, cakes + winners + 1)
  var edges = rough.pieces.map(piece => (piece.cake, cakes + piece.plate))
  var capacities = List.filled(edges.size, u32(winners * grain))
  for cake in 0..cakes {
    edges.push((source, cake))
    capacities.push(u32(winners * grain - least * rough.pieces.count(piece => piece.cake == cake)))
  }

  for plate in 0..winners {
    edges.push((cakes + plate, sink))
    capacities.push(u32(cakes * grain - least * rough.pieces.count(piece => piece.plate == plate)))
  }

  network = graph.Network.from_edges(sink + 1, edges) else panic("each edge joins two nodes")
  flows = network.max_flow(source, sink, capacities).edge_flows
  List.filled_by(rough.pieces.size, at => least + flows[at])
}

fn sizes(rough: Division, grain: Grain, least: Crumbs) -> List<Int> {
  spread(rough, grain, least).pieces.map(piece => Int(piece.crumbs))
}

test "a full plate gives back some of one cake, to take the rest of another" {
  // Filling the plates in order leaves 8 crumbs of the second cake, and the last plate 8 short.
  // They get there by way of plate 0, and then 3 of them through plate 2 and 5 through plate 3.
  rough = shared(three_for_five, [[0, 2, 3], [0, 1], [1, 2, 3, 4]])
  expect sizes(rough, 4, 1) == [3, 11, 6, 9, 11, 1, 1, 6, 12]
}

test "in every raffle, the sizes are those of std's maximum flow" (seed: u32) {
  set_time_limit(120s)
  var rng = random.new(seed)
  for level in Level.all {
    var rough = Division(level.raffle())
    for _ in 0..level.winners * (3 + rng.below(4)) {
      rough.resize(rng.below(level.cakes), rng.below(level.winners), 1)
    }

    squeeze = tightest(rough)
    if squeeze.is_hopeless() { continue }
    (grain, least) = (Grain(level.marks * squeeze.pinched), Crumbs(level.marks * squeeze.owed))
    expect sizes(rough, grain, least) == sizes_by_std(rough, grain, least)
  }
}
