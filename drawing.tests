import ./helpers { outline, walk }

const square = Circle.new(4)

fn at(x: Int, y: Int) -> Position { walk(4, [(0, x), (1, y)]) }

fn east(steps: Int) -> Move { Move { direction: 0, steps } }

fn north(steps: Int) -> Move { Move { direction: 1, steps } }

test "a move of no steps draws nothing, and an empty drawing has no bounds" {
  var drawing = Drawing<Text>.new(square)
  drawing.add("red", at(3, 3), east(0))
  expect drawing.polylines().is_empty() and drawing.bounds() is none
}

test "moves that meet make one polyline, until there's a gap or another pen" {
  var drawing = Drawing<Text>.new(square)
  drawing.add("red", at(0, 0), east(2))
  drawing.add("red", at(2, 0), north(1))
  drawing.add("blue", at(2, 1), north(1))
  drawing.add("blue", at(5, 5), east(-1))
  expect outline(drawing) == ["red 0,0 2,0 2,1", "blue 2,1 2,2", "blue 5,5 4,5"]
}

test "a polyline is closed only while it ends at its own start" {
  var drawing = Drawing<Text>.new(square)
  drawing.add("red", at(1, 1), east(2))
  drawing.add("red", at(3, 1), east(-2))
  expect outline(drawing) == ["red 1,1 3,1 1,1 closed"]
  drawing.add("red", at(1, 1), north(1))
  expect outline(drawing) == ["red 1,1 3,1 1,1 1,2"]
}

test "bounds cover what's drawn, which needn't include the origin" {
  var drawing = Drawing<Text>.new(square)
  drawing.add("red", at(1, 2), east(3))
  drawing.add("red", at(2, 7), north(-1))
  expect drawing.bounds() == Bounds { min: Point { x: 1.0, y: 2.0 }, max: Point { x: 4.0, y: 7.0 } }
  expect drawing.polylines().map(line => (line.bounds.width(), line.bounds.height()))
    == [(3.0, 0.0), (0.0, 1.0)]
}

test "an empty drawing costs nothing" {
  expect Drawing<Text>.new(square).cost() == Cost { lines: 0, pen_changes: 0, travel: 0.0 }
}

test "the cost has the trip to the first line but none home, and each change back to a pen" {
  var drawing = Drawing<Text>.new(square)
  drawing.add("red", at(3, 4), east(2))
  drawing.add("red", at(5, 4), north(1))
  expect drawing.cost() == Cost { lines: 1, pen_changes: 0, travel: 5.0 }
  drawing.add("red", at(0, -7), east(1))
  drawing.add("blue", at(1, -7), east(1))
  drawing.add("red", at(2, -6), east(1))
  expect drawing.cost() == Cost { lines: 4, pen_changes: 2, travel: 5.0 + 13.0 + 0.0 + 1.0 }
}

test "a pen that isn't equal to itself is changed for each move, and equal pens aren't" {
  var drawing = Drawing<F64>.new(square)
  for y, pen in [0.0, -0.0, 0.0 / 0.0, 0.0 / 0.0] { drawing.add(pen, at(0, y), east(1)) }
  expect drawing.cost().pen_changes == 2
}
