// Sorts moves by the straight line that they lie on, so that overlaps can be found exactly.

part proofs/keys

import leb128
import ./coverage { Span }
import ./exact { Circle, Direction, Move, Position }
import ./packing { bytes_of, bytes_of_terms, put_terms }
import ./proofs/rulers { is_ruler, measure, opposites_cancel, reading }
import ./proofs/trail { Step, counted_backward, counted_from_base, is_among, step_at }

// The positions that are a whole number of steps from `anchor`, along `axis`. Two moves get equal
// tracks exactly when they're parallel, and one's start is a whole number of steps along the line
// from the other's.
pub data Track { anchor: Position, axis: Direction }

// Stands for the track in a few bytes for each term. Different tracks have different keys.
pub fn Track.key(self) -> List<u8> {
  claim result == key_of(self)

  var key = List<u8>()
  leb128.put_zigzag(edit key, @axis)
  put_terms(edit key, @anchor.terms)
  key
}

pub spec fn Track.is_on(self, circle: Circle) -> Bool {
  circle.is_standard(@anchor.terms) and @axis < circle.divisions
}

pub spec fn Track.place(self, ruler: [Int], number: Int) -> Int {
  measure(ruler, @anchor.terms) + number * reading(ruler, @axis)
}

pub spec fn Track.step(self, ruler: [Int], number: Int) -> Step {
  step_at(measure(ruler, @anchor.terms), reading(ruler, @axis), number)
}

pub spec fn Track.has(self, ruler: [Int], span: Span, step: Step) -> Bool {
  any number in span.low..span.high { step == @step(ruler, number) }
}

// Whether a move from this start makes the step.
pub spec fn makes(ruler: [Int], start: Position, move: Move, step: Step) -> Bool {
  is_among(step, measure(ruler, start.terms), reading(ruler, move.direction), 0, move.steps)
}

// A move, as the numbers on its track that it goes from and to.
pub data Run { track: Track, from: Int, to: Int } where from != to

pub fn Run.of(circle: Circle, start: Position, move: Move) -> Run {
  require move.steps != 0
  claim if circle.can_make(start, move) { result.track.is_on(circle) }
  claim every ruler: List<Int>, step: Step {
    if is_ruler(ruler, circle.divisions) {
      result.track.has(ruler, result.span(), step) == makes(ruler, start, move, step)
    }
  }

  along = on_axis(circle, move)
  unit = circle.unit(along.direction)

  // Each step changes the unit's first term by one, so that term can number the track. The anchor
  // is the one position on it where the term is zero.
  pivot = unit.terms[0]
  from = start.steps_in(pivot.direction) * pivot.steps
  track = Track { anchor: start.plus(unit, -from), axis: along.direction }
  prove every ruler: List<Int>, step: Step {
    if is_ruler(ruler, circle.divisions) {
      is_among(step, track.place(ruler, 0), reading(ruler, track.axis), from, from + along.steps)
        == makes(ruler, start, along, step)
    }
  } by {
    counted_from_base(
      step,
      track.place(ruler, 0),
      reading(ruler, track.axis),
      from,
      from + along.steps,
    )
  }

  Run { track, from, to: from + along.steps }
}

// Opposite directions share an axis. An odd circle has none that are opposite.
fn on_axis(circle: Circle, move: Move) -> Move {
  claim every ruler: List<Int>, start: Position, step: Step {
    if is_ruler(ruler, circle.divisions) {
      makes(ruler, start, result, step) == makes(ruler, start, move, step)
    }
  } by {
    if is_ruler(ruler, circle.divisions) and circle.divisions % 2 == 0 {
      opposites_cancel(ruler, result.direction)
      counted_backward(
        step,
        measure(ruler, start.terms),
        reading(ruler, move.direction),
        move.steps,
      )
    }
  }

  half = circle.divisions / 2
  if circle.divisions % 2 == 1 or move.direction < half { return move }
  Move { direction: move.direction - half, steps: -move.steps }
}

pub fn Run.span(self) -> Span { Span { low: min(@from, @to), high: max(@from, @to) } }

// Turns some ascending parts of the run's span back into moves, each with its start. They go the
// same way as the run, and come in the order that it reaches them.
pub fn Run.moves_over(self, circle: Circle, parts: [Span]) -> List<(Position, Move)> {
  claim if @track.is_on(circle) {
    every piece in result { circle.can_make(piece.0, piece.1) }
  }

  claim every ruler: List<Int>, step: Step {
    if is_ruler(ruler, circle.divisions) {
      (any piece in result { makes(ruler, piece.0, piece.1, step) })
        == (any part in parts { @track.has(ruler, part, step) })
    }
  }

  if @from < @to {
    parts.map(part => @track.move_between(circle, part.low, part.high))
  } else {
    parts.reversed().map(part => @track.move_between(circle, part.high, part.low))
  }
}

fn Track.move_between(self, circle: Circle, from: Int, to: Int) -> (Position, Move) {
  claim every ruler: List<Int>, step: Step {
    if is_ruler(ruler, circle.divisions) {
      makes(ruler, result.0, result.1, step)
        == is_among(step, @place(ruler, 0), reading(ruler, @axis), from, to)
    }
  } by {
    counted_from_base(step, @place(ruler, 0), reading(ruler, @axis), from, to)
  }

  start = circle.moved(@anchor, Move { direction: @axis, steps: from })
  (start, Move { direction: @axis, steps: to - from })
}

pub spec fn key_of(track: Track) -> List<u8> {
  bytes_of(track.axis) + bytes_of_terms(track.anchor.terms)
}
