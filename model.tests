// Compares the package with a slow turtle that's written from the spec. That one takes a single
// step at a time, and keeps its place both as a polynomial and as floats.

import math { tau }
import random
import ./cyclotomic { Polynomial, Ring }
import ./turtle { Command, Drawing, Point, Turtle }

type Color = red | blue

data Place { exact: Polynomial, x: F64, y: F64 }
data Step { color: Color, from: Place, to: Place }
data Pose { place: Place, heading: Int, color: Color, is_down: Bool }
data Model { ring: Ring, pose: Pose, stack: List<Pose> = [], steps: List<Step> = [] }

// Returns false if there's nothing to restore.
fn Model.obey(edit self, commands: [Command<Color>]) -> Bool {
  for command in commands {
    match command {
      :forward(steps) => @walk(steps)
      :back(steps) => @walk(-steps)
      :left(turn) => @pose.heading += turn
      :right(turn) => @pose.heading -= turn
      :pen_up => @pose.is_down = false
      :pen_down => @pose.is_down = true
      :pen(color) => @pose.color = color
      :save => @stack.push(@pose)
      :restore => @pose = @stack.pop() else return false
      :repeat(times, body) => {
        for _ in 0..times {
          if not @obey(body) { return false }
        }
      }
    }
  }

  true
}

fn Model.walk(edit self, steps: Int) {
  angle = tau * F64(@pose.heading) / F64(@ring.n)
  for _ in 0..steps.abs() {
    from = @pose.place
    @pose.place = Place {
      exact: @ring.moved(from.exact, @pose.heading, steps.sign()),
      x: from.x + F64(steps.sign()) * angle.cos(),
      y: from.y + F64(steps.sign()) * angle.sin(),
    }

    if @pose.is_down {
      @steps.push(Step { color: @pose.color, from, to: @pose.place })
    }
  }
}

fn Step.retraces(self, other: Step) -> Bool {
  ends = (@from.exact, @to.exact)
  @color == other.color
    and (ends == (other.from.exact, other.to.exact) or ends == (other.to.exact, other.from.exact))
}

fn first_drawings(steps: [Step]) -> List<Step> {
  var kept = List<Step>()
  for step in steps {
    if not kept.any(earlier => step.retraces(earlier)) { kept.push(step) }
  }

  kept
}

fn unbroken_lines(steps: [Step]) -> List<List<Step>> {
  var lines = List<List<Step>>()
  for at, step in steps {
    joins =
      at > 0 and steps[at - 1].color == step.color and steps[at - 1].to.exact == step.from.exact
    if not joins { lines.push([]) }
    lines[lines.size - 1].push(step)
  }

  lines
}

// Puts in a point after each step of a long move.
fn single_steps(points: [Point]) -> List<Point> {
  var all: List<Point> = [points[0]]
  for at in 1..points.size {
    (from, to) = (points[at - 1], points[at])
    count = (to.x - from.x).hypot(to.y - from.y).round().to_int() else panic("not a length")
    for step in 1..=count {
      part = F64(step) / F64(count)
      all.push(Point { x: from.x + (to.x - from.x) * part, y: from.y + (to.y - from.y) * part })
    }
  }

  all
}

fn Place.is_near(self, point: Point) -> Bool { (@x - point.x).hypot(@y - point.y) < 1e-9 }

fn expect_steps(drawing: Drawing<Color>, steps: [Step]) {
  polylines = drawing.polylines()
  lines = unbroken_lines(steps)
  expect polylines.size == lines.size
  expect (drawing.bounds() is none) == steps.is_empty()
  for at, line in lines {
    polyline = polylines[at]
    points = single_steps(polyline.points)
    expect polyline.pen == line[0].color
    expect polyline.is_closed == (line[0].from.exact == line[line.size - 1].to.exact)
    expect points.size == line.size + 1 and line[0].from.is_near(points[0])
    for i, step in line { expect step.to.is_near(points[i + 1]) }
    expect polyline.points.all(point => polyline.bounds.contains(point))
    expect drawing.bounds() is some(bounds) and bounds.union(polyline.bounds) == bounds
  }
}

// With short moves and few directions, paths often close and run over themselves.
fn random_commands(edit rng: random.Rng, divisions: Int, depth: Int) -> List<Command<Color>> {
  List.filled_by(rng.below(4 + 4 * depth), _ => match rng.below(if depth > 0 { 20 } else { 16 }) {
    0..=3 => Command<Color>.forward(rng.below(7) - 2)
    4..=5 => :back(rng.below(4))
    6..=7 => :left(rng.below(2 * divisions))
    8 => :right(divisions / (1 + rng.below(5)))
    9 => :pen_up
    10..=11 => :pen_down
    12 => :pen(Color.all[rng.below(2)])
    13..=14 => :save
    15 => :restore
    else => :repeat(rng.below(6), random_commands(edit rng, divisions, depth - 1))
  })
}

fn expect_agreement(divisions: turtle.Divisions, commands: [Command<Color>]) {
  ring = Ring.new(divisions)
  origin = Place { exact: ring.zero(), x: 0.0, y: 0.0 }
  var model = Model { ring, pose: Pose { place: origin, heading: 0, color: :red, is_down: true } }
  var real = Turtle<Color>.new(divisions, :red)
  for command in commands {
    if model.obey([command]) {
      real.run([command])
    } else {
      expect real.run([command]) fails :nothing_saved
    }

    expect model.pose.place.is_near(real.point())
    expect real.is_closed() == (model.pose.place.exact == origin.exact)
    expect real.state.heading == model.pose.heading.floor_mod(divisions)
    expect real.state.pen == model.pose.color and real.state.is_pen_down == model.pose.is_down
  }

  expect_steps(real.drawing, model.steps)
  expect_steps(real.drawing.without_retraces(), first_drawings(model.steps))
}

test "the turtle draws what the model draws, with and without retraces" (seed: u32) {
  var rng = random.new(seed)
  for divisions in [1, 2, 3, 4, 5, 6, 8, 9, 12, 30] {
    expect_agreement(divisions, random_commands(edit rng, divisions, 2))
  }
}

test "dashes that are drawn over are filled in as the model fills them" (seed: u32) {
  var rng = random.new(seed), commands = List<Command<Color>>()
  divisions = 1 + rng.below(15)
  commands.extend([:forward(3), :left(rng.below(divisions))])
  for _ in 0..12 {
    commands.extend([:save, :pen_up, :forward(rng.below(20)), :pen_down])
    commands.push(:pen(if rng.below(4) == 0 { :blue } else { :red }))
    if divisions % 2 == 0 and rng.below(2) == 0 { commands.push(:left(divisions / 2)) }
    commands.extend([:forward(if rng.below(3) == 0 { rng.below(31) - 15 } else { 1 }), :restore])
  }

  expect_agreement(divisions, commands)
}
