// A slow turtle that's written from the spec, and shares no code with the package. It takes a
// single step at a time, and keeps its place both as a polynomial and as floats.

import math { tau }
import ./cyclotomic { Polynomial, Ring }
import ./figures { Color }
import ./turtle { Command, Point }

pub data Place { exact: Polynomial, x: F64, y: F64 }
pub data Step { color: Color, from: Place, to: Place }
pub data Pose { place: Place, heading: Int, color: Color, is_down: Bool }
pub data Model { ring: Ring, pose: Pose, stack: List<Pose> = [], steps: List<Step> = [] }

pub fn Model.new(ring: Ring) -> Model {
  origin = Place { exact: ring.zero(), x: 0.0, y: 0.0 }
  Model { ring, pose: Pose { place: origin, heading: 0, color: :red, is_down: true } }
}

// Returns false if there's nothing to restore.
pub fn Model.obey(edit self, commands: [Command<Color>]) -> Bool {
  for command in commands {
    match command {
      :forward(steps) => @walk(steps)
      :back(steps) => @walk(-steps)
      :left(turn) => @pose.heading += turn
      :right(turn) => @pose.heading -= turn
      :pen_up => @pose.is_down = false
      :pen_down => @pose.is_down = true
      :pen(color) => @pose.color = color
      :save => @stack.push(@pose)
      :restore => @pose = @stack.pop() else return false
      :repeat(times, body) => {
        for _ in 0..times {
          if not @obey(body) { return false }
        }
      }
    }
  }

  true
}

fn Model.walk(edit self, steps: Int) {
  angle = tau * F64(@pose.heading) / F64(@ring.n)
  for _ in 0..steps.abs() {
    from = @pose.place
    @pose.place = Place {
      exact: @ring.moved(from.exact, @pose.heading, steps.sign()),
      x: from.x + F64(steps.sign()) * angle.cos(),
      y: from.y + F64(steps.sign()) * angle.sin(),
    }

    if @pose.is_down {
      @steps.push(Step { color: @pose.color, from, to: @pose.place })
    }
  }
}

// It's enough to try once for each division, since every heading has come back by then.
pub fn Model.repetitions_to_close(take self, motif: [Command<Color>]) -> Int? {
  start = @pose
  @pose.is_down = false
  for count in 1..=@ring.n {
    _ = @obey(motif)
    @steps.clear()
    is_facing_back = (@pose.heading - start.heading) % @ring.n == 0
    if is_facing_back and @pose.place.exact == start.place.exact { return count }
  }

  none
}

pub fn Place.is_near(self, point: Point) -> Bool { (@x - point.x).hypot(@y - point.y) < 1e-9 }

fn Step.lies_on(self, other: Step) -> Bool {
  (@from.exact == other.from.exact and @to.exact == other.to.exact)
    or (@from.exact == other.to.exact and @to.exact == other.from.exact)
}

fn Step.retraces(self, other: Step) -> Bool { @color == other.color and @lies_on(other) }

fn Step.hides(self, other: Step) -> Bool { @color != other.color and @lies_on(other) }

pub fn first_drawings(steps: [Step]) -> List<Step> {
  var kept = List<Step>()
  for step in steps {
    if not kept.any(earlier => step.retraces(earlier)) { kept.push(step) }
  }

  kept
}

pub fn unbroken_lines(steps: [Step]) -> List<List<Step>> {
  var lines = List<List<Step>>()
  for at, step in steps {
    joins =
      at > 0 and steps[at - 1].color == step.color and steps[at - 1].to.exact == step.from.exact
    if not joins { lines.push([]) }
    lines[lines.size - 1].push(step)
  }

  lines
}

// The steps of the one move that leads from the end of one step to the start of another, if any
// does. Floats rule out most of the directions, which would be slow to walk in.
fn way_between(ring: Ring, last: Step, next: Step) -> List<Step>? {
  (from, to) = (last.to, next.from)
  length = (to.x - from.x).hypot(to.y - from.y).round().to_int() else panic("not a length")
  for heading in 0..ring.n {
    angle = tau * F64(heading) / F64(ring.n)
    for steps in [length, -length] {
      end = Point { x: from.x + F64(steps) * angle.cos(), y: from.y + F64(steps) * angle.sin() }
      if not to.is_near(end) { continue }
      var scout = Model {
        ring,
        pose: Pose { place: from, heading, color: last.color, is_down: true },
      }

      scout.walk(steps)
      if scout.pose.place.exact == to.exact { return scout.steps }
    }
  }

  none
}

pub fn with_crossings(ring: Ring, kept: [Step], longest_gap: Int) -> List<Step> {
  var steps = List<Step>(), earlier = List<Step>()
  for line in unbroken_lines(kept) {
    if steps.last() is some(last)
        and last.color == line[0].color
        and way_between(ring, last, line[0]) is some(way)
        and way.size <= longest_gap
        and way.all(step => kept.any(drawn => step.retraces(drawn)))
        and not way.any(step => earlier.any(drawn => step.hides(drawn))) {
      steps.extend(way)
    }

    steps.extend(line)
    earlier.extend(line)
  }

  steps
}
