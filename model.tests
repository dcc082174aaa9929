// Compares the package with the slow turtle in slow_turtle.tests.

import random
import ./cyclotomic { Ring }
import ./figures { Color, random_commands, random_dashes, random_figures, scaled }
import ./helpers { shapes }
import ./slow_turtle { Model, Step, first_drawings, unbroken_lines, with_crossings }
import ./turtle { Bounds, Command, Drawing, Point, Turtle, max_travel }

// Puts in a point after each step of a long move.
fn single_steps(points: [Point]) -> List<Point> {
  var all: List<Point> = [points[0]]
  for at in 1..points.size {
    (from, to) = (points[at - 1], points[at])
    count = (to.x - from.x).hypot(to.y - from.y).round().to_int() else panic("not a length")
    for step in 1..=count {
      part = F64(step) / F64(count)
      all.push(Point { x: from.x + (to.x - from.x) * part, y: from.y + (to.y - from.y) * part })
    }
  }

  all
}

fn expect_steps(drawing: Drawing<Color>, steps: [Step]) {
  polylines = drawing.polylines()
  lines = unbroken_lines(steps)
  expect polylines.size == lines.size
  expect (drawing.bounds() is none) == steps.is_empty()
  for at, line in lines {
    polyline = polylines[at]
    points = single_steps(polyline.points)
    expect polyline.pen == line[0].color
    expect polyline.is_closed == (line[0].from.exact == line[line.size - 1].to.exact)
    expect points.size == line.size + 1 and line[0].from.is_near(points[0])
    for i, step in line { expect step.to.is_near(points[i + 1]) }
    expect polyline.points.all(point => polyline.bounds.contains(point))
    expect drawing.bounds() is some(bounds) and bounds.union(polyline.bounds) == bounds
    expect polyline.bounds == tightest(polyline.points)
  }

  if drawing.bounds() is some(bounds) { expect bounds == tightest(all_points(drawing)) }
}

fn all_points(drawing: Drawing<Color>) -> List<Point> {
  drawing.polylines().flat_map(line => line.points)
}

fn tightest(points: [Point]) -> Bounds {
  (xs, ys) = (points.map(point => point.x).sorted(), points.map(point => point.y).sorted())
  Bounds {
    min: Point { x: xs[0], y: ys[0] },
    max: Point { x: xs[xs.size - 1], y: ys[ys.size - 1] },
  }
}

// Gives the commands one to a run, and then to another turtle all in one run.
fn expect_agreement(ring: Ring, commands: [Command<Color>]) {
  expect_runs_agree(ring, commands.map(command => List.filled(1, command)))
  expect_runs_agree(ring, [copy commands])
}

fn expect_runs_agree(ring: Ring, runs: [List<Command<Color>>]) {
  var model = Model.new(ring), real = Turtle<Color>.new(ring.n, :red)
  for commands in runs {
    if model.obey(commands) {
      real.run(commands)
    } else {
      expect real.run(commands) fails :nothing_saved
    }

    expect model.pose.place.is_near(real.point())
    expect real.is_closed() == (model.pose.place.exact == ring.zero())
    expect real.state.heading == model.pose.heading.floor_mod(ring.n)
    expect real.state.pen == model.pose.color and real.state.is_pen_down == model.pose.is_down
  }

  expect_steps(real.drawing, model.steps)
  (tidy, kept) = (real.drawing.without_retraces(), first_drawings(model.steps))
  expect_steps(tidy, kept)
  for longest_gap in [1, 3, Int.max_value()] {
    joined = real.drawing.without_retraces(longest_gap)
    expect_steps(joined, with_crossings(ring, kept, longest_gap))

    // No move is cut or merged, and a crossing has no point but its two ends.
    expect all_points(joined) == all_points(tidy)
  }
}

test "the turtle draws what the model draws, with and without retraces" (seed: u32) {
  var rng = random.new(seed)
  for divisions in [1, 2, 3, 4, 5, 6, 8, 9, 12, 30] {
    expect_agreement(Ring.new(divisions), random_commands(edit rng, divisions, 2))
  }
}

const degrees = Ring.new(360)

test "in degrees, the turtle draws what the model draws" (seed: u32) {
  var rng = random.new(seed)
  expect_agreement(degrees, random_figures(edit rng, 360))
  expect_agreement(degrees, random_commands(edit rng, 360, 2))
}

// 210 has four prime factors, 256 has only one, and 400 is for gradians.
const fine_circles: List<Ring> = [72, 100, 105, 210, 256, 400, 720].map(n => Ring.new(n))

test "on other fine circles, the turtle draws what the model draws" (seed: u32) {
  var rng = random.new(seed)
  ring = fine_circles[rng.below(fine_circles.size)]
  expect_agreement(ring, random_figures(edit rng, ring.n))
}

test "most of the random figures have a retrace, and many have a closed line" {
  var rng = random.new(1), retraced = 0, closed = 0
  for _ in 0..20 {
    var model = Model.new(degrees)
    _ = model.obey(random_figures(edit rng, 360))
    kept = first_drawings(model.steps)
    if kept.size < model.steps.size { retraced += 1 }
    if unbroken_lines(kept).any(line => line[0].from.exact == line[line.size - 1].to.exact) {
      closed += 1
    }
  }

  expect retraced >= 15 and closed >= 5
}

test "dashes that are drawn over are filled in as the model fills them" (seed: u32) {
  var rng = random.new(seed)
  divisions = 1 + rng.below(15)
  expect_agreement(Ring.new(divisions), random_dashes(edit rng, divisions))
}

test "many random dashes have a gap that's crossed, and most have one that their pen never drew" {
  var rng = random.new(1), crossed = 0, undrawn = 0
  for _ in 0..20 {
    var model = Model.new(Ring.new(6))
    _ = model.obey(random_dashes(edit rng, 6))
    kept = first_drawings(model.steps)
    steps = with_crossings(model.ring, kept, Int.max_value())
    if steps.size > kept.size { crossed += 1 }

    // The dashes are all on one line, so each gap after the first is a single move.
    colors = unbroken_lines(steps)[1..].map(line => line[0].color)
    if colors.chunks_by(color => color).any(run => run.size > 1) { undrawn += 1 }
  }

  expect crossed >= 10 and undrawn >= 15
}

test "a square that's retraced backward is found at every tilt in degrees" {
  for tilt in 0..360 {
    there: Command<Color> = :repeat(4, [:forward(1), :left(90)])
    back: Command<Color> = :repeat(4, [:forward(1), :right(90)])
    expect_runs_agree(degrees, [[:left(tilt), there, :left(90), back]])
  }
}

// The model is too slow to go far, but a figure's size and place can't change what it retraces.
test "a huge figure that's far away in every direction loses the same retraces" (seed: u32) {
  var rng = random.new(seed)
  for divisions in [30, 105, 360] {
    // With these saves, no restore can fail.
    figure = [Command<Color>.repeat(40, [:save])] + random_figures(edit rng, divisions)
    var near = Turtle<Color>.new(divisions, :red), far = Turtle<Color>.new(divisions, :red)
    near.run(figure)

    far.run([:pen_up])
    for _ in 0..divisions {
      far.run([:forward(rng.below(max_travel / 2 / divisions)), :left(1)])
    }

    far.run([:pen_down])
    far.run(scaled(figure, max_travel / 2000))
    expect shapes(far.drawing) == shapes(near.drawing)
    expect shapes(far.drawing.without_retraces()) == shapes(near.drawing.without_retraces())
    expect shapes(far.drawing.without_retraces(2 * (max_travel / 2000)))
      == shapes(near.drawing.without_retraces(2))
  }
}

test "a motif with branches comes back when the model's does, wherever it starts" (seed: u32) {
  var rng = random.new(seed)
  for ring in [Ring.new(1 + rng.below(12)), degrees] {
    lead_in: List<Command<Color>> = [:left(rng.below(ring.n)), :forward(2), :save, :left(1)]
    var model = Model.new(ring), real = Turtle<Color>.new(ring.n, :red)
    _ = model.obey(lead_in)
    real.run(lead_in)

    // Half of the motifs end by facing the way that they began, and so they close or drift.
    var motif = random_commands(edit rng, ring.n, 1), scout = Model.new(ring)
    if not scout.obey(motif) {
      expect real.repetitions_to_close(motif) fails :nothing_saved
      continue
    }

    if rng.below(2) == 0 { motif.push(:right(scout.pose.heading)) }
    expect real.repetitions_to_close(motif) == model.repetitions_to_close(motif)
  }
}
