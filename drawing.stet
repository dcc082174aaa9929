// The trail that a turtle leaves. It's kept as exact moves, and only rounded on the way out.
//
// This is a part of turtle.stet so that `Drawing.add` can be private, and so are the files that
// work on a drawing. If a `pub` or `internal` function had a `proved require`, each user's release
// would have to prove it again, and most of the package's claims with it, for that user's type of
// pen.

part of turtle

// A polyline before it's rounded. A position can be large, and the way to a nearby one is usually
// small. So a stroke stores only the jump to its start, from where the stroke before it ended.
type Stroke<Pen: Owned> { pen: Pen, jump: Position, moves: List<Move> }
  claim @moves.size >= 1 and every move in @moves { move.steps != 0 }

spec fn Stroke.is_on(self, circle: Circle) -> Bool {
  circle.is_standard(@jump.terms) and every move in @moves { move.direction < circle.divisions }
}

pub type Drawing<Pen: Owned + Copy + Equal> {
  circle: Circle,
  strokes: List<Stroke<Pen>>,
  end: Position,  // Where the last stroke ends, or the origin.
}
  claim @circle.is_standard(@end.terms) and every stroke in @strokes { stroke.is_on(@circle) }
  claim every ruler: List<Int> {
    if is_ruler(ruler, @circle.divisions) { measure(ruler, @end.terms) == reach(ruler, @strokes) }
  }

// Where the last of the strokes ends.
spec fn reach<Pen: Owned>(ruler: [Int], strokes: [Stroke<Pen>]) -> Int {
  strokes.sum(stroke => measure(ruler, stroke.jump.terms) + measure(ruler, stroke.moves))
}

spec fn trail_of<Pen: Owned + Equal>(
  ruler: [Int],
  pen: Pen,
  strokes: [Stroke<Pen>],
) -> List<Segment> {
  last = strokes.last() else return []
  earlier = strokes[..strokes.size - 1]
  from = reach(ruler, earlier) + measure(ruler, last.jump.terms)
  trail_of(ruler, pen, earlier) + segments_of(ruler, is_same_pen(last.pen, pen), from, last.moves)
}

internal spec fn Drawing.trail(self, ruler: [Int], pen: Pen) -> List<Segment> {
  trail_of(ruler, pen, @strokes)
}

internal spec fn Drawing.divisions(self) -> Int { @circle.divisions }

spec fn Drawing.is_on(self, circle: Circle) -> Bool { @circle == circle }

fn Drawing.new(circle: Circle) -> Drawing<Pen> {
  Drawing { circle, strokes: [], end: Position.origin() }
}

// Draws a move. It continues the last stroke if that ends at `start` and has the same pen.
fn Drawing.add(edit self, pen: Pen, start: Position, move: Move) {
  proved require @circle.can_make(start, move)
  claim @circle == old @circle
  claim if move.steps == 0 { identical(self, old self) }
  claim every ruler: List<Int>, chosen: Pen {
    if move.steps != 0 and is_ruler(ruler, @divisions()) {
      added = segment_of(ruler, is_same_pen(pen, chosen), measure(ruler, start.terms), move)
      @trail(ruler, chosen) == (old self).trail(ruler, chosen) + [added]
    }
  }

  if move.steps == 0 { return }
  if start == @end and edit @strokes.last() is some(last) and last.pen == pen {
    last.moves.push(move)
  } else {
    @strokes.push(Stroke { pen, jump: start.minus(@end), moves: [move] })
  }

  @end = @circle.moved(start, move)
}
