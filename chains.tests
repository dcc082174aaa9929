fn edges_of(pairs: [(Size, Size)]) -> List<Edge> { pairs.map(((from, to)) => Edge { from, to }) }

fn count_chains(pairs: List<(Size, Size)>, keep_direction: Bool) -> Int {
  fewest_chains(6, edges_of(pairs), keep_direction).size
}

test count_chains {
  [], false                                      => 0
  [(0, 1), (2, 1)], false                        => 1
  [(0, 1), (2, 1)], true                         => 2
  [(0, 1), (0, 1)], false                        => 1
  [(0, 1), (0, 1)], true                         => 2
  [(0, 1), (0, 2), (0, 3)], false                => 2
  [(0, 1), (1, 0), (2, 3), (3, 2), (4, 5)], true => 3
  [(0, 1), (1, 2), (1, 3), (3, 4), (4, 1)], true => 1  // The loop is easy to walk past.
}

// Tries every order and direction of the edges, and counts how often the pen has to be put down.
fn fewest_by_search(edges: [Edge], at: Size?, keep_direction: Bool) -> Int {
  var fewest = edges.size
  for number, edge in edges {
    rest = edges[..number] + edges[number + 1..]
    for (from, to) in [(edge.from, edge.to), (edge.to, edge.from)] {
      fewest = min(fewest, Int(at != from) + fewest_by_search(rest, to, keep_direction))
      if keep_direction { break }
    }
  }

  fewest
}

fn expect_each_edge_once(chains: [Chain], edges: [Edge], keep_direction: Bool) {
  legs = chains.flat_map(chain => chain)
  expect legs.map(leg => Int(leg.edge)).sorted() == List.filled_by(edges.size, number => number)
  for leg in legs {
    expect edges[leg.edge] == Edge { from: leg.from, to: leg.to }
      or (not keep_direction and edges[leg.edge] == Edge { from: leg.to, to: leg.from })
  }

  for chain in chains {
    expect not chain.is_empty()
    for at in 1..chain.size { expect chain[at].from == chain[at - 1].to }
  }
}

type Place = Int where 0 <= it < 5
type FewPairs = List<(Place, Place)> where it.size <= 6

test "no order of the edges makes fewer chains" (pairs: FewPairs, keep_direction: Bool) {
  edges = pairs.map(((from, to)) => Edge { from, to })
  chains = fewest_chains(5, edges, keep_direction)
  expect_each_edge_once(chains, edges, keep_direction)
  expect chains.size == fewest_by_search(edges, none, keep_direction)
}

test "a long loop with a small one at each place is a single chain" {
  size = 10_000
  ring = List.filled_by(size, place => Edge { from: place, to: (place + 1) % size })
  out = List.filled_by(size, place => Edge { from: place, to: size + place })
  edges = ring + out + out.map(edge => Edge { from: edge.to, to: edge.from })
  keep_direction = each(false, true)
  chains = fewest_chains(2 * size, edges, keep_direction)
  expect_each_edge_once(chains, edges, keep_direction)
  expect chains.size == 1
}
