import ./cyclotomic { Ring }

fn walk(divisions: Divisions, moves: [(Int, Int)]) -> Position {
  circle = Circle.new(divisions)
  var position = Position.origin()
  for (direction, steps) in moves {
    position = position.plus(circle.unit(circle.turned(0, direction)), steps)
  }

  position
}

test "every regular polygon closes, at any angle, and not before its last side" {
  divisions = each(2, 3, 4, 7, 12, 30, 49, 60)
  for sides in 2..=divisions {
    if divisions % sides != 0 { continue }
    for tilt in 0..divisions {
      moves = List.filled_by(sides, side => (tilt + side * divisions / sides, 7))
      expect walk(divisions, moves) == Position.origin()
      expect walk(divisions, moves[1..]) != Position.origin()
    }
  }
}

test "a walk closes even if it can't be split into regular polygons" {
  // This is a pentagon less a triangle that shares a side with it.
  moves = [(6, 1), (12, 1), (18, 1), (24, 1), (25, 1), (5, 1)]
  expect walk(30, moves) == Position.origin()
}

test "a gap that's too small for a float is still a gap" {
  // The diagonals go 1,311,738,121 * sqrt(2) to the right, which is 3e-10 from the way back.
  moves = [(1, 1_311_738_121), (-1, 1_311_738_121), (4, 1_855_077_841)]
  expect walk(8, moves) != Position.origin()
}

test "the finest circles work" {
  expect walk(max_divisions, [(-1, 5), (max_divisions / 2 - 1, 5)]) == Position.origin()
  expect walk(1_296_000, [(1, 5), (432_001, 5), (864_001, 5)]) == Position.origin()
}

// Together, these say that positions are written in a basis. So they're equal when they should be.
test "each direction is the sum of its terms, and no more directions are used than are needed" {
  divisions =
    each(1, 2, 3, 4, 5, 6, 8, 9, 10, 12, 15, 16, 18, 24, 25, 27, 30, 36, 97, 105, 210, 360)
  circle = Circle.new(divisions)
  ring = Ring.new(divisions)
  var used = Set<Int>()
  for direction in 0..divisions {
    var sum = ring.zero()
    for term in circle.unit(direction).terms {
      sum = ring.moved(sum, term.direction, term.steps)
      used.add(term.direction)
    }

    expect sum == ring.moved(ring.zero(), direction, 1)
  }

  expect used.size == ring.zero().size
}

type SmallDivisions = Int where 1 <= it <= 36
type FewSteps = Int where -2 <= it <= 2

test "two places on a walk are equal exactly when their polynomials are" (
  divisions: SmallDivisions,
  moves: List<(u8, FewSteps)>,
) {
  circle = Circle.new(divisions)
  ring = Ring.new(divisions)
  var position = Position.origin(), polynomial = ring.zero()
  var visited = List<(Position, List<Int>)>()
  for (direction, steps) in moves {
    visited.push((position, polynomial))
    position = position.plus(circle.unit(circle.turned(0, direction)), steps)
    polynomial = ring.moved(polynomial, direction, steps)
    for earlier in visited { expect (position == earlier.0) == (polynomial == earlier.1) }
    expect position.terms.map(term => term.direction).is_sorted()
  }
}
