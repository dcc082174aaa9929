// The trail that a turtle leaves. It's kept as exact moves, and only rounded on the way out.

import ./exact { Circle, Move, Position }
import ./ink { Ink }
import ./plane { Bounds, Point, Projector }
import ./track { Run }

// An unbroken line in one pen. It has at least two points, and one for the end of each move.
pub data Polyline<Pen: Owned> {
  pen: Pen,
  points: List<Point>,
  bounds: Bounds,
  is_closed: Bool,  // Whether it ends exactly where it starts. If so, the last point is the first.
}

// A polyline before it's rounded. A position can be large, so only those at the ends are stored.
type Stroke<Pen: Owned> { pen: Pen, start: Position, moves: List<Move>, end: Position }

pub type Drawing<Pen: Owned + Copy + Equal> { circle: Circle, strokes: List<Stroke<Pen>> }

internal fn Drawing.new(circle: Circle) -> Drawing<Pen> { Drawing { circle, strokes: [] } }

// Draws a move. It continues the last stroke if that ends at `start` and has the same pen.
internal fn Drawing.add(edit self, pen: Pen, start: Position, move: Move) {
  if move.steps == 0 { return }
  end = @circle.moved(start, move)
  if edit @strokes.last() is some(last) and last.end == start and last.pen == pen {
    last.moves.push(move)
    last.end = end
  } else {
    @strokes.push(Stroke { pen, start, moves: [move], end })
  }
}

// Returns the lines in the order that they were drawn.
pub fn Drawing.polylines(self) -> List<Polyline<Pen>> {
  var projector = Projector.new(@circle.divisions)
  @strokes.map(stroke => stroke.polyline(@circle, edit projector))
}

// The smallest rectangle that holds all the lines, or none if nothing is drawn. It doesn't allow
// for the width of a pen.
pub fn Drawing.bounds(self) -> Bounds? {
  var projector = Projector.new(@circle.divisions), total: Bounds? = none
  for stroke in @strokes {
    bounds = plane.bounds_of(stroke.points(@circle, edit projector))
    total = (total else bounds).union(bounds)
  }

  total
}

// The same drawing, less each step that an equal pen had already drawn, in either direction. A move
// that's partly retraced is cut down to its new parts. What's left keeps its order and direction.
pub fn Drawing.without_retraces(self) -> Drawing<Pen> {
  var ink = Ink<Pen>.new(), kept = Drawing<Pen>.new(@circle)
  for stroke in @strokes {
    var position = stroke.start
    for move in stroke.moves {
      run = Run.of(@circle, position, move)
      fresh = ink.draw(run.track, stroke.pen, run.span())
      for (start, part) in run.moves_over(@circle, fresh) { kept.add(stroke.pen, start, part) }
      position = @circle.moved(position, move)
    }
  }

  kept
}

fn Stroke.polyline<Pen: Owned + Copy>(
  self,
  circle: Circle,
  edit projector: Projector,
) -> Polyline<Pen> {
  points = @points(circle, edit projector)
  bounds = plane.bounds_of(points)
  Polyline { pen: @pen, points, bounds, is_closed: @end == @start }
}

fn Stroke.points(self, circle: Circle, edit projector: Projector) -> List<Point> {
  var position = @start, points: List<Point> = [projector.point(@start)]
  for move in @moves {
    position = circle.moved(position, move)
    points.push(projector.point(position))
  }

  points
}
