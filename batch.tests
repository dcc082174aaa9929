// The edges go from 0 to 1 and from 1 to 2. Each leg is given as its edge and its start.
fn passes_check(legs: List<(Size, Size)>, keep_direction: Bool) -> Bool {
  route = legs.map(((edge, from)) => Leg { edge, from, to: 0 })
  is_route_of(route, [Edge { from: 0, to: 1 }, Edge { from: 1, to: 2 }], keep_direction)
}

test passes_check {
  [(1, 1), (0, 0)], true          => true
  [(1, 2), (0, 1)], false         => true
  [(1, 2), (0, 0)], true          => false
  [(0, 0)], false                 => false
  [(0, 0), (0, 0)], false         => false
  [(0, 0), (2, 1)], true          => false
  [(0, 0), (1, 1), (1, 2)], false => false
}
