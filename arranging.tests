// Examples of arranging a drawing, through the calls that a user makes.

import ./helpers { Commands, drawn, outline, shapes }

// Draws lines along the axes of a circle with 4 divisions, through these points.
fn through(lines: List<List<(Int, Int)>>) -> Drawing<Text> {
  drawn(4, lines.flat_map(points => {
    var commands: Commands = [:save, :pen_up], at = (0, 0)
    for (x, y) in points {
      commands.extend([:forward(x - at.0), :left(1), :forward(y - at.1), :right(1), :pen_down])
      at = (x, y)
    }

    commands + [:restore]
  }))
}

test "a flower in two colors needs one pen change, and named pens go first" {
  square: Commands = [:pen("red"), :repeat(4, [:forward(50), :left(90)]), :left(5)]
  triangle: Commands = [:pen("blue"), :repeat(3, [:forward(40), :left(120)]), :left(5)]
  flower = drawn(360, [:repeat(36, square + triangle)])
  expect shapes(flower.arranged()) == ["red 144 closed", "blue 108 closed"]
  expect flower.arranged().cost() == Cost { lines: 2, pen_changes: 1, travel: 0.0 }
  expect shapes(flower.arranged(first: ["green", "blue", "blue"]))
    == ["blue 108 closed", "red 144 closed"]
  expect flower.cost().lines == 72 and flower.cost().pen_changes == 71
}

test "a grid is one closed line, or 38 open ones once it's rid of retraces" {
  square: Command<Text> = :repeat(4, [:forward(5), :left(1)])
  row: Commands = [:save, :repeat(20, [:pen_down, square, :pen_up, :forward(5)]), :restore]
  grid = drawn(4, [:pen_up, :repeat(20, row + [:left(1), :forward(5), :right(1)])])
  expect shapes(grid.arranged()) == ["red 1600 closed"]

  tidy = grid.without_retraces().arranged()
  lines = tidy.polylines()
  expect lines.size == 38 and lines.all(line => not line.is_closed)
  expect lines.sum(line => line.points.size - 1) == 840
  for drawing in [grid, grid.arranged(), tidy] {
    expect drawing.bounds()
      == Bounds { min: Point { x: 0.0, y: 0.0 }, max: Point { x: 100.0, y: 100.0 } }
  }
}

test "dashes are drawn nearest first, from either end unless direction is kept" {
  dashes = through([[(10, 0), (12, 0)], [(3, 0), (1, 0)], [(7, 0), (5, 0)]])
  (free, kept) = (dashes.arranged(), dashes.arranged(keep_direction: true))
  expect outline(free) == ["red 1,0 3,0", "red 5,0 7,0", "red 10,0 12,0"]
  expect outline(kept) == ["red 3,0 1,0", "red 7,0 5,0", "red 10,0 12,0"]
  expect (dashes.cost().travel, free.cost().travel, kept.cost().travel) == (25.0, 6.0, 14.0)
}

test "spokes are joined in pairs, unless direction is kept" {
  spokes = drawn(360, [:repeat(4, [:save, :forward(10), :restore, :left(90)])])
  center = Point { x: 0.0, y: 0.0 }
  expect shapes(spokes.arranged()) == ["red 2 open", "red 2 open"]
  expect spokes.arranged().polylines().all(line => line.points[1] == center)

  kept = spokes.arranged(keep_direction: true)
  expect kept.cost() == Cost { lines: 4, pen_changes: 0, travel: 30.0 }
  expect kept.polylines().all(line => line.points[0] == center)
}

test "a closed line starts at its nearest point" {
  kept = through([[(5, 6), (3, 6), (3, 4), (5, 4), (5, 6)]]).arranged(keep_direction: true)
  expect outline(kept) == ["red 3,4 5,4 5,6 3,6 3,4 closed"] and shapes(kept) == ["red 4 closed"]
  expect kept.cost().travel == 5.0
}

test "a move that's drawn twice stays twice, and the machine stays put for a pen change" {
  drawing = drawn(4, [:forward(5), :pen("blue"), :back(5), :pen("red"), :forward(5)])
  (free, kept) = (drawing.arranged(), drawing.arranged(keep_direction: true))
  expect outline(free) == ["red 0,0 5,0 0,0 closed", "blue 0,0 5,0"]
  expect shapes(free) == ["red 2 closed", "blue 1 open"] and free.cost().travel == 0.0
  expect outline(kept) == ["red 0,0 5,0", "red 0,0 5,0", "blue 5,0 0,0"]
  expect kept.cost().travel == 5.0
}

test "ends that are too near for floats to tell apart aren't joined" {
  side = 543_339_720
  first: Commands = [:save, :forward(768_398_401), :restore]
  detour: Commands = [:pen_up, :left(1), :forward(side), :right(2), :forward(side), :left(1)]
  drawing = drawn(8, first + detour + [:pen_down, :forward(1)])
  expect shapes(drawing.arranged(keep_direction: each(false, true))) == ["red 1 open", "red 1 open"]
}

test "a drawing with nothing in it arranges to nothing" {
  nothing = drawn(360, []).arranged(first: ["red"], keep_direction: each(false, true))
  expect nothing.polylines().is_empty() and nothing.bounds() is none
  expect nothing.cost() == Cost { lines: 0, pen_changes: 0, travel: 0.0 }
}

test "moves that cross, or touch in the middle, aren't joined" {
  drawing = through([[(0, 0), (4, 0)], [(2, 0), (2, 3)], [(1, -1), (1, 1)]])
  expect shapes(drawing.arranged()) == ["red 1 open", "red 1 open", "red 1 open"]
}

fn pens_after_arranging(pens: List<F64>, first: List<F64>) -> Text {
  var artist = Turtle<F64>.new(4, 9.0)
  for pen in pens { artist.run([:pen(pen), :forward(1)]) }

  // Dividing by a zero shows its sign.
  lines = artist.drawing.arranged(first).polylines()
  lines.map(line => "{if 1.0 / line.pen < 0.0 { "-" } else { "" }}{line.pen.abs()}").join(" ")
}

const nan = 0.0 / 0.0

test pens_after_arranging {
  [3.0, 1.0, 2.0, 4.0], []              => "3 1 2 4"
  [3.0, 1.0, 2.0, 4.0], [2.0, 1.0, 2.0] => "2 1 3 4"
  [3.0, 1.0, 3.0], [9.0]                => "3 3 1"
  [1.0, -0.0, 2.0, 0.0], [0.0]          => "-0 -0 1 2"
  [nan, nan, 1.0, nan, 2.0], [nan, 2.0] => "2 NaN NaN 1 NaN"
}

type ColorName { name: Text }

ColorName is Equal {
  fn equals(self, other: ColorName) -> Bool { @name.equals_no_case_ascii(other.name) }
}

ColorName is Shown {
  fn text(self) -> Text { @name }
}

test "a pen's own equals decides what's retraced, and which lines are arranged together" {
  var artist = Turtle.new(4, ColorName { name: "Red" })
  artist.run([:forward(2), :pen(ColorName { name: "Blue" }), :forward(1)])
  artist.run([:pen(ColorName { name: "RED" }), :back(3)])
  tidy = artist.drawing.without_retraces()
  expect outline(tidy) == ["Red 0,0 2,0", "Blue 2,0 3,0", "RED 3,0 2,0"]

  plot = tidy.arranged(first: [ColorName { name: "blue" }])
  expect outline(plot) == ["Blue 2,0 3,0", "Red 3,0 2,0 0,0"]
  expect plot.cost() == Cost { lines: 2, pen_changes: 1, travel: 2.0 }
}

test "a drawing at the limit of travel can be arranged, again and again" {
  half = max_travel / 2
  heading = each(0..30)
  drawing = drawn(30, [:left(heading), :save, :back(half), :restore, :left(7), :forward(half)])
  again = drawing.arranged().without_retraces().arranged()
  expect shapes(again) == ["red 2 open"] and again.bounds() == drawing.bounds()
}
