// Compares the package with a slow turtle that's written from the spec. That one takes a single
// step at a time, and keeps its place both as a polynomial and as floats.

import math { tau }
import random
import ./cyclotomic { Polynomial, Ring }
import ./helpers { shapes }
import ./turtle { Bounds, Command, Drawing, Point, Turtle, max_travel }

pub type Color = red | blue

data Place { exact: Polynomial, x: F64, y: F64 }
data Step { color: Color, from: Place, to: Place }
data Pose { place: Place, heading: Int, color: Color, is_down: Bool }
data Model { ring: Ring, pose: Pose, stack: List<Pose> = [], steps: List<Step> = [] }

// Returns false if there's nothing to restore.
fn Model.obey(edit self, commands: [Command<Color>]) -> Bool {
  for command in commands {
    match command {
      :forward(steps) => @walk(steps)
      :back(steps) => @walk(-steps)
      :left(turn) => @pose.heading += turn
      :right(turn) => @pose.heading -= turn
      :pen_up => @pose.is_down = false
      :pen_down => @pose.is_down = true
      :pen(color) => @pose.color = color
      :save => @stack.push(@pose)
      :restore => @pose = @stack.pop() else return false
      :repeat(times, body) => {
        for _ in 0..times {
          if not @obey(body) { return false }
        }
      }
    }
  }

  true
}

fn Model.walk(edit self, steps: Int) {
  angle = tau * F64(@pose.heading) / F64(@ring.n)
  for _ in 0..steps.abs() {
    from = @pose.place
    @pose.place = Place {
      exact: @ring.moved(from.exact, @pose.heading, steps.sign()),
      x: from.x + F64(steps.sign()) * angle.cos(),
      y: from.y + F64(steps.sign()) * angle.sin(),
    }

    if @pose.is_down {
      @steps.push(Step { color: @pose.color, from, to: @pose.place })
    }
  }
}

fn Step.lies_on(self, other: Step) -> Bool {
  (@from.exact == other.from.exact and @to.exact == other.to.exact)
    or (@from.exact == other.to.exact and @to.exact == other.from.exact)
}

fn Step.retraces(self, other: Step) -> Bool { @color == other.color and @lies_on(other) }

fn Step.hides(self, other: Step) -> Bool { @color != other.color and @lies_on(other) }

fn first_drawings(steps: [Step]) -> List<Step> {
  var kept = List<Step>()
  for step in steps {
    if not kept.any(earlier => step.retraces(earlier)) { kept.push(step) }
  }

  kept
}

fn unbroken_lines(steps: [Step]) -> List<List<Step>> {
  var lines = List<List<Step>>()
  for at, step in steps {
    joins =
      at > 0 and steps[at - 1].color == step.color and steps[at - 1].to.exact == step.from.exact
    if not joins { lines.push([]) }
    lines[lines.size - 1].push(step)
  }

  lines
}

// The steps of the one move that leads from the end of one step to the start of another, if any
// does. Floats rule out most of the directions, which would be slow to walk in.
fn way_between(ring: Ring, last: Step, next: Step) -> List<Step>? {
  (from, to) = (last.to, next.from)
  length = (to.x - from.x).hypot(to.y - from.y).round().to_int() else panic("not a length")
  for heading in 0..ring.n {
    angle = tau * F64(heading) / F64(ring.n)
    for steps in [length, -length] {
      end = Point { x: from.x + F64(steps) * angle.cos(), y: from.y + F64(steps) * angle.sin() }
      if not to.is_near(end) { continue }
      var scout = Model {
        ring,
        pose: Pose { place: from, heading, color: last.color, is_down: true },
      }

      scout.walk(steps)
      if scout.pose.place.exact == to.exact { return scout.steps }
    }
  }

  none
}

fn with_crossings(ring: Ring, kept: [Step], longest_gap: Int) -> List<Step> {
  var steps = List<Step>(), earlier = List<Step>()
  for line in unbroken_lines(kept) {
    if steps.last() is some(last)
        and last.color == line[0].color
        and way_between(ring, last, line[0]) is some(way)
        and way.size <= longest_gap
        and way.all(step => kept.any(drawn => step.retraces(drawn)))
        and not way.any(step => earlier.any(drawn => step.hides(drawn))) {
      steps.extend(way)
    }

    steps.extend(line)
    earlier.extend(line)
  }

  steps
}

// Puts in a point after each step of a long move.
fn single_steps(points: [Point]) -> List<Point> {
  var all: List<Point> = [points[0]]
  for at in 1..points.size {
    (from, to) = (points[at - 1], points[at])
    count = (to.x - from.x).hypot(to.y - from.y).round().to_int() else panic("not a length")
    for step in 1..=count {
      part = F64(step) / F64(count)
      all.push(Point { x: from.x + (to.x - from.x) * part, y: from.y + (to.y - from.y) * part })
    }
  }

  all
}

fn Place.is_near(self, point: Point) -> Bool { (@x - point.x).hypot(@y - point.y) < 1e-9 }

fn expect_steps(drawing: Drawing<Color>, steps: [Step]) {
  polylines = drawing.polylines()
  lines = unbroken_lines(steps)
  expect polylines.size == lines.size
  expect (drawing.bounds() is none) == steps.is_empty()
  for at, line in lines {
    polyline = polylines[at]
    points = single_steps(polyline.points)
    expect polyline.pen == line[0].color
    expect polyline.is_closed == (line[0].from.exact == line[line.size - 1].to.exact)
    expect points.size == line.size + 1 and line[0].from.is_near(points[0])
    for i, step in line { expect step.to.is_near(points[i + 1]) }
    expect polyline.points.all(point => polyline.bounds.contains(point))
    expect drawing.bounds() is some(bounds) and bounds.union(polyline.bounds) == bounds
    expect polyline.bounds == tightest(polyline.points)
  }

  if drawing.bounds() is some(bounds) { expect bounds == tightest(all_points(drawing)) }
}

fn all_points(drawing: Drawing<Color>) -> List<Point> {
  drawing.polylines().flat_map(line => line.points)
}

fn tightest(points: [Point]) -> Bounds {
  (xs, ys) = (points.map(point => point.x).sorted(), points.map(point => point.y).sorted())
  Bounds {
    min: Point { x: xs[0], y: ys[0] },
    max: Point { x: xs[xs.size - 1], y: ys[ys.size - 1] },
  }
}

// With short moves and few directions, paths often close and run over themselves.
pub fn random_commands(edit rng: random.Rng, divisions: Int, depth: Int) -> List<Command<Color>> {
  List.filled_by(rng.below(4 + 4 * depth), _ => match rng.below(if depth > 0 { 20 } else { 16 }) {
    0..=3 => Command<Color>.forward(rng.below(7) - 2)
    4..=5 => :back(rng.below(4))
    6..=7 => :left(rng.below(2 * divisions))
    8 => :right(divisions / (1 + rng.below(5)))
    9 => :pen_up
    10..=11 => :pen_down
    12 => :pen(Color.all[rng.below(2)])
    13..=14 => :save
    15 => :restore
    else => :repeat(rng.below(6), random_commands(edit rng, divisions, depth - 1))
  })
}

// On a fine circle, random turns almost never close or retrace. So these are figures that do, each
// at its own tilt: polygons and stars, some a side short or over, and moves there and back.
pub fn random_figures(edit rng: random.Rng, divisions: Int) -> List<Command<Color>> {
  side_counts = List.filled_by(11, i => i + 2).filter(sides => divisions % sides == 0)
  var commands = List<Command<Color>>()
  for _ in 0..8 {
    sides = side_counts[rng.below(side_counts.size)]
    turn = divisions / sides * (1 + rng.below(sides - 1))
    polygon: Command<Color> =
      :repeat(sides + [0, 0, -1, 2][rng.below(4)], [:forward(1 + rng.below(2)), :right(turn)])
    if rng.below(2) == 0 { commands.push(:left(rng.below(divisions))) }
    match rng.below(6) {
      0..=1 => commands.push(polygon)
      2 => commands.extend([:save, polygon, :restore, :pen(Color.all[rng.below(2)]), polygon])
      3 => commands.extend([:forward(2), :left(divisions / 2), :forward(rng.below(5))])
      4 => commands.extend([:pen_up, :back(rng.below(3)), :pen_down, :forward(3)])
      else => commands.append(random_commands(edit rng, divisions, 0))
    }
  }

  commands
}

fn Model.new(ring: Ring) -> Model {
  origin = Place { exact: ring.zero(), x: 0.0, y: 0.0 }
  Model { ring, pose: Pose { place: origin, heading: 0, color: :red, is_down: true } }
}

// Gives the commands one to a run, and then to another turtle all in one run.
fn expect_agreement(ring: Ring, commands: [Command<Color>]) {
  expect_runs_agree(ring, commands.map(command => List.filled(1, command)))
  expect_runs_agree(ring, [copy commands])
}

fn expect_runs_agree(ring: Ring, runs: [List<Command<Color>>]) {
  var model = Model.new(ring), real = Turtle<Color>.new(ring.n, :red)
  for commands in runs {
    if model.obey(commands) {
      real.run(commands)
    } else {
      expect real.run(commands) fails :nothing_saved
    }

    expect model.pose.place.is_near(real.point())
    expect real.is_closed() == (model.pose.place.exact == ring.zero())
    expect real.state.heading == model.pose.heading.floor_mod(ring.n)
    expect real.state.pen == model.pose.color and real.state.is_pen_down == model.pose.is_down
  }

  expect_steps(real.drawing, model.steps)
  (tidy, kept) = (real.drawing.without_retraces(), first_drawings(model.steps))
  expect_steps(tidy, kept)
  for longest_gap in [1, 3, Int.max_value()] {
    joined = real.drawing.without_retraces(longest_gap)
    expect_steps(joined, with_crossings(ring, kept, longest_gap))

    // No move is cut or merged, and a crossing has no point but its two ends.
    expect all_points(joined) == all_points(tidy)
  }
}

test "the turtle draws what the model draws, with and without retraces" (seed: u32) {
  var rng = random.new(seed)
  for divisions in [1, 2, 3, 4, 5, 6, 8, 9, 12, 30] {
    expect_agreement(Ring.new(divisions), random_commands(edit rng, divisions, 2))
  }
}

const degrees = Ring.new(360)

test "in degrees, the turtle draws what the model draws" (seed: u32) {
  var rng = random.new(seed)
  expect_agreement(degrees, random_figures(edit rng, 360))
  expect_agreement(degrees, random_commands(edit rng, 360, 2))
}

// 210 has four prime factors, 256 has only one, and 400 is for gradians.
const fine_circles: List<Ring> = [72, 100, 105, 210, 256, 400, 720].map(n => Ring.new(n))

test "on other fine circles, the turtle draws what the model draws" (seed: u32) {
  var rng = random.new(seed)
  ring = fine_circles[rng.below(fine_circles.size)]
  expect_agreement(ring, random_figures(edit rng, ring.n))
}

test "most of the random figures have a retrace, and many have a closed line" {
  var rng = random.new(1), retraced = 0, closed = 0
  for _ in 0..20 {
    var model = Model.new(degrees)
    _ = model.obey(random_figures(edit rng, 360))
    kept = first_drawings(model.steps)
    if kept.size < model.steps.size { retraced += 1 }
    if unbroken_lines(kept).any(line => line[0].from.exact == line[line.size - 1].to.exact) {
      closed += 1
    }
  }

  expect retraced >= 15 and closed >= 5
}

fn random_dashes(edit rng: random.Rng, divisions: Int) -> List<Command<Color>> {
  var commands: List<Command<Color>> = [:forward(3), :left(rng.below(divisions))]
  for _ in 0..12 {
    commands.extend([:save, :pen_up, :forward(rng.below(20)), :pen_down])
    commands.push(:pen(if rng.below(4) == 0 { :blue } else { :red }))
    if divisions % 2 == 0 and rng.below(2) == 0 { commands.push(:left(divisions / 2)) }
    commands.extend([:forward(if rng.below(3) == 0 { rng.below(31) - 15 } else { 1 }), :restore])
  }

  commands
}

test "dashes that are drawn over are filled in as the model fills them" (seed: u32) {
  var rng = random.new(seed)
  divisions = 1 + rng.below(15)
  expect_agreement(Ring.new(divisions), random_dashes(edit rng, divisions))
}

test "many random dashes have a gap that's crossed, and most have one that their pen never drew" {
  var rng = random.new(1), crossed = 0, undrawn = 0
  for _ in 0..20 {
    var model = Model.new(Ring.new(6))
    _ = model.obey(random_dashes(edit rng, 6))
    kept = first_drawings(model.steps)
    steps = with_crossings(model.ring, kept, Int.max_value())
    if steps.size > kept.size { crossed += 1 }

    // The dashes are all on one line, so each gap after the first is a single move.
    colors = unbroken_lines(steps)[1..].map(line => line[0].color)
    if colors.chunks_by(color => color).any(run => run.size > 1) { undrawn += 1 }
  }

  expect crossed >= 10 and undrawn >= 15
}

test "a square that's retraced backward is found at every tilt in degrees" {
  for tilt in 0..360 {
    there: Command<Color> = :repeat(4, [:forward(1), :left(90)])
    back: Command<Color> = :repeat(4, [:forward(1), :right(90)])
    expect_runs_agree(degrees, [[:left(tilt), there, :left(90), back]])
  }
}

pub fn scaled(commands: [Command<Color>], scale: Int) -> List<Command<Color>> {
  commands.map(command => match command {
    :forward(steps) => Command<Color>.forward(steps * scale)
    :back(steps) => :back(steps * scale)
    :repeat(times, body) => :repeat(times, scaled(body, scale))
    else => command
  })
}

// The model is too slow to go far, but a figure's size and place can't change what it retraces.
test "a huge figure that's far away in every direction loses the same retraces" (seed: u32) {
  var rng = random.new(seed)
  for divisions in [30, 105, 360] {
    // With these saves, no restore can fail.
    figure = [Command<Color>.repeat(40, [:save])] + random_figures(edit rng, divisions)
    var near = Turtle<Color>.new(divisions, :red), far = Turtle<Color>.new(divisions, :red)
    near.run(figure)

    far.run([:pen_up])
    for _ in 0..divisions {
      far.run([:forward(rng.below(max_travel / 2 / divisions)), :left(1)])
    }

    far.run([:pen_down])
    far.run(scaled(figure, max_travel / 2000))
    expect shapes(far.drawing) == shapes(near.drawing)
    expect shapes(far.drawing.without_retraces()) == shapes(near.drawing.without_retraces())
    expect shapes(far.drawing.without_retraces(2 * (max_travel / 2000)))
      == shapes(near.drawing.without_retraces(2))
  }
}

// It's enough to try once for each division, since every heading has come back by then.
fn Model.repetitions_to_close(take self, motif: [Command<Color>]) -> Int? {
  start = @pose
  @pose.is_down = false
  for count in 1..=@ring.n {
    _ = @obey(motif)
    @steps.clear()
    is_facing_back = (@pose.heading - start.heading) % @ring.n == 0
    if is_facing_back and @pose.place.exact == start.place.exact { return count }
  }

  none
}

test "a motif with branches comes back when the model's does, wherever it starts" (seed: u32) {
  var rng = random.new(seed)
  for ring in [Ring.new(1 + rng.below(12)), degrees] {
    lead_in: List<Command<Color>> = [:left(rng.below(ring.n)), :forward(2), :save, :left(1)]
    var model = Model.new(ring), real = Turtle<Color>.new(ring.n, :red)
    _ = model.obey(lead_in)
    real.run(lead_in)

    // Half of the motifs end by facing the way that they began, and so they close or drift.
    var motif = random_commands(edit rng, ring.n, 1), scout = Model.new(ring)
    if not scout.obey(motif) {
      expect real.repetitions_to_close(motif) fails :nothing_saved
      continue
    }

    if rng.below(2) == 0 { motif.push(:right(scout.pose.heading)) }
    expect real.repetitions_to_close(motif) == model.repetitions_to_close(motif)
  }
}
