// Each place is on the x axis, at its own number.
const axis = List.filled_by(20, x => Point { x: F64(x), y: 0.0 })

fn visits(lines: List<List<Size>>, keep_direction: Bool, from: Size) -> Text {
  chains = lines.map(places => {
    List.filled_by(places.size - 1, at => Leg { edge: 0, from: places[at], to: places[at + 1] })
  })

  var machine = axis[from]
  route = nearest_first(chains, axis, keep_direction, edit machine)
  "{route.map(leg => "{leg.from}-{leg.to} ").join("")}at {machine.x}"
}

test visits {
  [], false, 4                          => "at 4"
  [[10, 12], [3, 1], [7, 5]], false, 0  => "1-3 5-7 10-12 at 12"
  [[10, 12], [3, 1], [7, 5]], true, 0   => "3-1 7-5 10-12 at 12"
  [[10, 12], [3, 1], [7, 5]], false, 19 => "12-10 7-5 3-1 at 1"
  [[9, 1, 8], [5, 6]], false, 0         => "5-6 8-1 1-9 at 9"  // Not in the middle of an open line.
  [[9, 1, 8, 9], [5, 6]], true, 0       => "1-8 8-9 9-1 5-6 at 6"
  [[1, 15], [2, 3], [13, 14]], true, 0  => "1-15 13-14 2-3 at 3"
}
