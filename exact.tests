import ./cyclotomic { Ring }
import ./helpers { walk }

test "every regular polygon closes, at any angle, and not before its last side" {
  divisions = each(2, 3, 4, 7, 12, 30, 49, 60)
  for sides in 2..=divisions {
    if divisions % sides != 0 { continue }
    for tilt in 0..divisions {
      moves = List.filled_by(sides, side => (tilt + side * divisions / sides, 7))
      expect walk(divisions, moves) == Position.origin()
      expect walk(divisions, moves[1..]) != Position.origin()
    }
  }
}

test "a walk closes even if it can't be split into regular polygons" {
  // This is a pentagon less a triangle that shares a side with it.
  moves = [(6, 1), (12, 1), (18, 1), (24, 1), (25, 1), (5, 1)]
  expect walk(30, moves) == Position.origin()
}

test "a gap that's too small for a float is still a gap" {
  // The diagonals go 1,311,738,121 * sqrt(2) to the right, which is 3e-10 from the way back.
  moves = [(1, 1_311_738_121), (-1, 1_311_738_121), (4, 1_855_077_841)]
  expect walk(8, moves) != Position.origin()
}

test "the finest circles work" {
  expect walk(max_divisions, [(-1, 5), (max_divisions / 2 - 1, 5)]) == Position.origin()
  expect walk(1_296_000, [(1, 5), (432_001, 5), (864_001, 5)]) == Position.origin()
}

// Together, these say that positions are written in a basis. So they're equal when they should be.
test "each direction is the sum of its terms, and no more directions are used than are needed" {
  divisions =
    each(1, 2, 3, 4, 5, 6, 8, 9, 10, 12, 15, 16, 18, 24, 25, 27, 30, 36, 97, 105, 210, 360)
  circle = Circle.new(divisions)
  ring = Ring.new(divisions)
  var used = Set<Int>()
  for direction in 0..divisions {
    var sum = ring.zero()
    for term in circle.unit(direction).terms {
      sum = ring.moved(sum, term.direction, term.steps)
      used.add(term.direction)
    }

    expect sum == ring.moved(ring.zero(), direction, 1)
  }

  expect used.size == ring.zero().size
}

type SmallDivisions = Int where 1 <= it <= 36
type FewSteps = Int where -2 <= it <= 2

test "two places on a walk are equal exactly when their polynomials are" (
  divisions: SmallDivisions,
  moves: List<(u8, FewSteps)>,
) {
  circle = Circle.new(divisions)
  ring = Ring.new(divisions)
  var position = Position.origin(), polynomial = ring.zero()
  var visited = List<(Position, List<Int>)>()
  for (direction, steps) in moves {
    visited.push((position, polynomial))
    position = position.plus(circle.unit(circle.turned(0, direction)), steps)
    polynomial = ring.moved(polynomial, direction, steps)
    for earlier in visited { expect (position == earlier.0) == (polynomial == earlier.1) }
    expect position.terms.map(term => term.direction).is_sorted()
  }
}

test "the move to a place is found in every direction, forward and back, however long" {
  divisions = each(1, 2, 3, 4, 5, 6, 8, 9, 12, 15, 18, 25, 30, 97, 105, 210, 360)
  circle = Circle.new(divisions)
  for direction in 0..divisions {
    for steps in [1, -1, 7, -1_000_000_000_000_000_000] {
      found = circle.move_to(walk(divisions, [(direction, steps)])) else panic("no move")
      opposite = Move { direction: circle.turned(direction, divisions / 2), steps: -steps }
      expect found == Move { direction, steps } or (divisions % 2 == 0 and found == opposite)
    }
  }
}

test "the move to a place is found on the finest circles" {
  divisions = each(max_divisions, 1_296_000, 510_510, 100_003)
  for direction in [1, divisions / 3, divisions - 1] {
    target = walk(divisions, [(direction, 5)])
    expect Circle.new(divisions).move_to(target) is some(move)
      and walk(divisions, [(move.direction, move.steps)]) == target
  }
}

test "no move leads to the origin, or to a place that it only nearly reaches" {
  expect Circle.new(4).move_to(Position.origin()) is none
  expect Circle.new(4).move_to(walk(4, [(0, 3), (1, 4)])) is none

  // This is on the x axis, and 3e-10 from a whole number of steps.
  expect Circle.new(8).move_to(walk(8, [(1, 1_311_738_121), (-1, 1_311_738_121)])) is none
}

test "a move to a place is found exactly when trying them all finds one" (
  divisions: SmallDivisions,
  moves: List<(u8, FewSteps)>,
) {
  circle = Circle.new(divisions)
  ring = Ring.new(divisions)
  reached = Set.of(List.filled_by(divisions, direction => direction).flat_map(direction => {
    List.filled_by(13, i => ring.moved(ring.zero(), direction, i - 6))
  }))

  // Three moves go no more than 6 steps.
  for some_moves in moves.chunks(3) {
    var position = Position.origin(), polynomial = ring.zero()
    for (direction, steps) in some_moves {
      position = position.plus(circle.unit(circle.turned(0, direction)), steps)
      polynomial = ring.moved(polynomial, direction, steps)
      if circle.move_to(position) is some(move) {
        expect move.steps != 0 and ring.moved(ring.zero(), move.direction, move.steps) == polynomial
      } else {
        expect polynomial == ring.zero() or not reached.has(polynomial)
      }
    }
  }
}
