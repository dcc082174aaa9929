// Rounds a drawing's strokes to polylines, and measures those: their bounds and their cost.

part of turtle

// An unbroken line in one pen. It has at least two points, and one for the end of each move.
pub data Polyline<Pen: Owned> {
  pen: Pen,
  points: List<Point>,
  bounds: Bounds,
  is_closed: Bool,  // Whether it ends exactly where it starts. If so, the last point is the first.
}

// Whether the line's bounds hold its points, and a closed one ends on the very floats that it began
// with.
spec fn Polyline.is_well_rounded(self) -> Bool {
  @points.size >= 2
    and (not are_numbers(@points) or @bounds.holds(@points))
    and (not @is_closed or identical(@points[@points.size - 1], @points[0]))
}

// Returns the lines in the order that they were drawn.
pub fn Drawing.polylines(self) -> List<Polyline<Pen>> {
  claim result.size == @strokes.size
  claim every line in result { line.is_well_rounded() }
  claim every at in 0..result.size {
    result[at].is_closed == truly_closes(@strokes[at].moves, @circle.divisions)
  }

  claim every ruler: List<Int>, chosen: Pen {
    if is_ruler(ruler, @divisions()) { are_lines_of(result, chosen, @trail(ruler, chosen)) }
  }

  var projector = Projector.new(@circle.divisions), position = Position.origin()
  var lines = List<Polyline<Pen>>()
  for done, stroke in @strokes {
    invariant every ruler: List<Int>, chosen: Pen {
      if is_ruler(ruler, @divisions()) {
        are_lines_of(lines, chosen, trail_of(ruler, chosen, @strokes[..done]))
      }
    }

    lines.push(stroke.polyline(@circle, edit position, edit projector))
  }

  lines
}

// Takes `position` from the end of the stroke before this one to the end of this one.
fn Stroke.polyline<Pen: Owned + Copy + Equal>(
  self,
  circle: Circle,
  edit position: Position,
  edit projector: Projector,
) -> Polyline<Pen> {
  proved require @is_on(circle) and circle.is_standard(position.terms)
  claim circle.is_standard(position.terms)
  claim result.is_closed == truly_closes(@moves, circle.divisions)
  claim identical(result.pen, @pen) and result.points.size == @moves.size + 1
  claim result.is_well_rounded()

  start = position.plus(@jump, 1)
  position = start
  var points: List<Point> = [projector.point(start)]
  for done, move in @moves {
    invariant every ruler: List<Int> {
      if is_ruler(ruler, circle.divisions) {
        measure(ruler, position.terms)
          == measure(ruler, start.terms) + measure(ruler, @moves[..done])
      }
    }

    position = circle.moved(position, move)
    points.push(projector.point(position))
  }

  proof equal_if_same_place(circle, position.terms, start.terms)
  bounds = bounds_of(points)
  Polyline { pen: @pen, points, bounds, is_closed: position == start }
}

// The smallest rectangle that holds all the lines, or none if nothing is drawn. It doesn't allow
// for the width of a pen.
pub fn Drawing.bounds(self) -> Bounds? {
  claim (result is none) == @strokes.is_empty()
  claim if @polylines() returns lines and result is some(bounds) { holds_lines(bounds, lines) }

  lines = @polylines()
  var total: Bounds? = none
  for done, line in lines {
    invariant if total is some(bounds) {
      done > 0 and holds_lines(bounds, lines[..done])
    } else {
      done == 0
    }

    total = (total else line.bounds).union(line.bounds)
  }

  total
}

spec fn holds_lines<Pen: Owned>(bounds: Bounds, lines: [Polyline<Pen>]) -> Bool {
  if lines.all(line => are_numbers(line.points)) {
    every line in lines { bounds.holds(line.points) }
  }
}

// What it takes a machine to plot a drawing's lines in their order.
pub data Cost {
  lines: Int,
  pen_changes: Int,  // Picking up the first pen isn't one.
  travel: F64,  // In steps, with the pen up: from (0, 0) to the first line, and between the lines.
}

pub fn Drawing.cost(self) -> Cost {
  lines = @polylines()
  var pen_changes = 0, travel = 0.0, machine = Point { x: 0.0, y: 0.0 }
  for at, line in lines {
    if at > 0 and line.pen != lines[at - 1].pen { pen_changes += 1 }
    travel += distance(machine, line.points[0])
    machine = line.points[line.points.size - 1]
  }

  Cost { lines: lines.size, pen_changes, travel }
}
