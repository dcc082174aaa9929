// Checks arranged drawings against the rules, by slow searches that see only the polylines. The
// figures are small, so two of their points are equal exactly when they're the same place.

import random
import ./figures { Color, random_commands, random_figures, scaled, scattered }
import ./helpers { after_starting_in }
import ./turtle { Command, Drawing, Point, Polyline, max_travel }

data Stitch { pen: Color, from: Point, to: Point }

fn stitches(lines: [Polyline<Color>]) -> List<Stitch> {
  lines.flat_map(line => List.filled_by(line.points.size - 1, at => {
    Stitch { pen: line.pen, from: line.points[at], to: line.points[at + 1] }
  }))
}

fn expect_same_moves(before: [Stitch], after: [Stitch], keep_direction: Bool) {
  var left = copy before
  for stitch in after {
    backward = Stitch { pen: stitch.pen, from: stitch.to, to: stitch.from }
    at = left.find_where(other => other == stitch or (not keep_direction and other == backward))
    _ = left.remove(at else panic("a move was added"))
  }

  expect left.is_empty()
}

// Moves that hang together need a line, and one for every two ends that have no partner.
fn fewest_lines(moves: [Stitch], keep_direction: Bool) -> Int {
  var left = copy moves, lines = 0
  while left.first() is some(seed) {
    var points: List<Point> = [seed.from]
    while left.find_where(move => points.has(move.from) or points.has(move.to)) is some(at) {
      move = left.remove(at)
      points.push_unique(move.from)
      points.push_unique(move.to)
    }

    unpaired = points.sum(point => {
      leaving = moves.count(move => move.from == point)
      arriving = moves.count(move => move.to == point)
      if keep_direction { (leaving - arriving).abs() } else { (leaving + arriving) % 2 }
    })

    lines += max(1, unpaired / 2)
  }

  lines
}

fn gap(a: Point, b: Point) -> F64 { (a.x - b.x).hypot(a.y - b.y) }

fn possible_starts(line: Polyline<Color>, keep_direction: Bool) -> List<Point> {
  if line.is_closed { return line.points }
  if keep_direction {
    [line.points[0]]
  } else {
    [line.points[0], line.points[line.points.size - 1]]
  }
}

// Returns the travel. `gap` rounds in its own way, so it may see a tie as a difference in the last
// digits.
fn expect_nearest_first(lines: [Polyline<Color>], keep_direction: Bool) -> F64 {
  var machine = Point { x: 0.0, y: 0.0 }, travel = 0.0
  for at, line in lines {
    trip = gap(machine, line.points[0])
    for other in lines[at..].filter(other => other.pen == line.pen) {
      for start in possible_starts(other, keep_direction) {
        expect trip <= gap(machine, start) * (1.0 + 1e-15)
      }
    }

    travel += trip
    machine = line.points[line.points.size - 1]
  }

  travel
}

fn expect_arranged(drawing: Drawing<Color>, first: [Color], keep_direction: Bool) {
  arranged = drawing.arranged(first, keep_direction)
  (before, lines) = (stitches(drawing.polylines()), arranged.polylines())
  expect_same_moves(before, stitches(lines), keep_direction)
  expect arranged.bounds() == drawing.bounds()
  expect drawing.arranged(first, keep_direction).polylines() == lines
  for line in lines {
    expect line.is_closed == (line.points[0] == line.points.last())
  }

  var pens = List<Color>()
  for pen in first + before.map(stitch => stitch.pen) {
    if before.any(stitch => stitch.pen == pen) { pens.push_unique(pen) }
  }

  expect lines.map(line => line.pen) == pens.flat_map(pen => {
    List.filled(fewest_lines(before.filter(stitch => stitch.pen == pen), keep_direction), pen)
  })

  cost = arranged.cost()
  expect cost.lines == lines.size and cost.pen_changes == max(pens.size - 1, 0)
  expect (cost.travel - expect_nearest_first(lines, keep_direction)).abs() < 1e-9
}

// With these saves, no restore in a random figure can fail.
const saves: List<Command<Color>> = [:repeat(1000, [:save])]

fn figure_drawing(divisions: Int, figure: [Command<Color>]) -> Drawing<Color> {
  after_starting_in(Color.red, divisions, saves + figure).drawing
}

test "random figures are arranged by the rules, with and without retraces" (
  seed: u32,
  first: List<Color>,
  keep_direction: Bool,
) {
  var rng = random.new(seed)
  for divisions in [1, 2, 3, 4, 5, 6, 8, 12, 105, 360] {
    drawing = figure_drawing(
      divisions,
      if divisions > 8 {
        random_figures(edit rng, divisions)
      } else {
        random_commands(edit rng, divisions, 2)
      },
    )
    expect_arranged(drawing, first, keep_direction)
    expect_arranged(drawing.without_retraces(), first, keep_direction)
    expect_arranged(drawing.without_retraces(longest_gap: 3), first, keep_direction)
    expect_arranged(drawing.arranged(), first, keep_direction)
  }
}

test "scattered lines are arranged by the rules" (seed: u32, keep_direction: Bool) {
  var rng = random.new(seed)
  for divisions in [3, 4, 5] {
    expect_arranged(figure_drawing(divisions, scattered(edit rng, divisions)), [], keep_direction)
  }
}

// For each pen, its open lines, its closed lines and its moves.
fn totals(drawing: Drawing<Color>) -> List<(Int, Int, Int)> {
  Color.all.map(pen => {
    lines = drawing.polylines().filter(line => line.pen == pen)
    closed = lines.count(line => line.is_closed)
    (lines.size - closed, Int(closed), lines.sum(line => line.points.size - 1))
  })
}

// That far out, a small figure's points all round to a few floats.
test "a figure of any size is joined the same way far from the origin" (
  seed: u32,
  keep_direction: Bool,
) {
  var rng = random.new(seed), away: List<Command<Color>> = [:pen_up]
  for _ in 0..360 {
    away.extend([:forward(rng.below(max_travel / 720)), :left(1)])
  }

  figure = saves + random_figures(edit rng, 360)
  expected = totals(figure_drawing(360, figure).arranged([], keep_direction))
  for scale in [1, max_travel / 2000] {
    far = figure_drawing(360, away + [:pen_down] + scaled(figure, scale))
    expect totals(far.arranged([], keep_direction)) == expected
  }
}
