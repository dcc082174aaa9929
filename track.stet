// Sorts moves by the straight line that they lie on, so that overlaps can be found exactly.

import leb128
import ./coverage { Span }
import ./exact { Circle, Direction, Move, Position }

// The positions that are a whole number of steps from `anchor`, along `axis`. Two moves get equal
// tracks exactly when they're parallel, and one's start is a whole number of steps along the line
// from the other's.
pub data Track { anchor: Position, axis: Direction }

// Stands for the track in a few bytes for each term. Different tracks have different keys.
pub fn Track.key(self) -> List<u8> {
  var key = List<u8>()
  leb128.put_zigzag(edit key, @axis)
  for term in @anchor.terms {
    leb128.put_zigzag(edit key, term.direction)
    leb128.put_zigzag(edit key, term.steps)
  }

  key
}

// A move, as the numbers on its track that it goes from and to.
pub data Run { track: Track, from: Int, to: Int } where from != to

pub fn Run.of(circle: Circle, start: Position, move: Move) -> Run {
  require move.steps != 0

  along = on_axis(circle, move)
  unit = circle.unit(along.direction)

  // Each step changes the unit's first term by one, so that term can number the track. The anchor
  // is the one position on it where the term is zero.
  pivot = unit.terms[0]
  from = start.steps_in(pivot.direction) * pivot.steps
  track = Track { anchor: start.plus(unit, -from), axis: along.direction }
  Run { track, from, to: from + along.steps }
}

// Opposite directions share an axis. An odd circle has none that are opposite.
fn on_axis(circle: Circle, move: Move) -> Move {
  half = circle.divisions / 2
  if circle.divisions % 2 == 1 or move.direction < half { return move }
  Move { direction: move.direction - half, steps: -move.steps }
}

pub fn Run.span(self) -> Span { Span { low: min(@from, @to), high: max(@from, @to) } }

// Turns some ascending parts of the run's span back into moves, each with its start. They go the
// same way as the run, and come in the order that it reaches them.
pub fn Run.moves_over(self, circle: Circle, parts: [Span]) -> List<(Position, Move)> {
  ends = if @from < @to {
    parts.map(part => (part.low, part.high))
  } else {
    parts.reversed().map(part => (part.high, part.low))
  }

  ends.map(((from, to)) => {
    start = circle.moved(@track.anchor, Move { direction: @track.axis, steps: from })
    (start, Move { direction: @track.axis, steps: to - from })
  })
}
