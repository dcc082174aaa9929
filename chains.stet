// Chains moves into the fewest lines. Here a move is just an edge between two numbered places.
//
// A line has to end wherever the edges can't all be paired, one arriving with one leaving. So each
// such loose end is tied to an imaginary hub. After that, all the edges that hang together make one
// round trip (Euler), and cutting the hub out again leaves a line for every two loose ends. Edges
// that don't hang together with the hub have no loose ends, and make closed lines.

pub data Edge { from: Size, to: Size }

// An edge, by its number, and the way that a line goes along it.
pub data Leg { edge: Size, from: Size, to: Size }

pub fn Leg.reversed(self) -> Leg { Leg { edge: @edge, from: @to, to: @from } }

// One or more legs, each of which starts where the one before it ends.
pub type Chain = List<Leg>

// Each edge is in exactly one of the chains.
pub fn fewest_chains(place_count: Size, edges: [Edge], keep_direction: Bool) -> List<Chain> {
  hub = place_count
  ties = ties_to(hub, edges, keep_direction)
  var network = Network.new(place_count + 1, edges + ties, keep_direction), chains = List<Chain>()
  for part in network.round_trip(hub).split_where(leg => leg.from == hub or leg.to == hub) {
    if not part.is_empty() { chains.push(part) }
  }

  for place in 0..place_count {
    closed = network.round_trip(place)
    if not closed.is_empty() { chains.push(closed) }
  }

  chains
}

// An edge between the hub and each loose end. The places are the numbers below the hub's.
fn ties_to(hub: Size, edges: [Edge], keep_direction: Bool) -> List<Edge> {
  var surpluses = List.filled(hub, 0)  // How many more edges leave each place than arrive there.
  for edge in edges {
    surpluses[edge.from] += 1
    surpluses[edge.to] -= 1
  }

  var ties = List<Edge>()
  for place, surplus in surpluses {
    loose_ends = if keep_direction { surplus.abs() } else { surplus.abs() % 2 }
    tie = if surplus > 0 { Edge { from: hub, to: place } } else { Edge { from: place, to: hub } }
    ties.grow_by(loose_ends, tie)
  }

  ties
}

type Network {
  // For each place, the ways out that haven't been tried. The next is last.
  exits: List<List<Leg>>,
  is_used: List<Bool>,  // For each edge.
}

fn Network.new(place_count: Size, edges: [Edge], keep_direction: Bool) -> Network {
  var exits = List.filled(place_count, List<Leg>())
  for number, edge in reverse edges {
    leg = Leg { edge: number, from: edge.from, to: edge.to }
    exits[leg.from].push(leg)
    if not keep_direction { exits[leg.to].push(leg.reversed()) }
  }

  Network { exits, is_used: List.filled(edges.size, false) }
}

// Uses up all the edges that can be reached from `start`, by Hierholzer's method: it walks until
// it's stuck, and then backs up to the last place that has an edge left, and walks on from there.
fn Network.round_trip(edit self, start: Size) -> List<Leg> {
  var walked = List<Leg>(), trip = List<Leg>(), place = start
  loop {
    if @leave(place) is some(leg) {
      walked.push(leg)
      place = leg.to
    } else {
      leg = walked.pop() else break
      trip.push(leg)
      place = leg.from
    }
  }

  trip.reverse()
  trip
}

fn Network.leave(edit self, place: Size) -> Leg? {
  while @exits[place].pop() is some(leg) {
    if not replace(edit @is_used[leg.edge], true) { return leg }
  }

  none
}
