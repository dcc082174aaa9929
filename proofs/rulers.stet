// What a list of moves means, for the proofs. Nothing here is built.
//
// Sines and cosines aren't whole numbers, so the claims measure with *rulers* instead. A ruler
// gives each direction a whole number, in any way that makes every regular polygon add up to zero.
// A walk that measures zero by every ruler is, up to a factor, a sum of regular polygons. So it
// truly closes.

import ../exact { Direction, Move, max_divisions }

pub spec fn reading(ruler: [Int], direction: Int) -> Int {
  opaque
  if ruler.size == 0 { 0 } else { ruler[direction.floor_mod(ruler.size)] }
}

// The total of a regular polygon's sides, of which one goes in the direction `first`.
pub spec fn polygon(ruler: [Int], first: Int, sides: Int) -> Int {
  range_list(0, sides).sum(side => reading(ruler, first + side * (ruler.size / max(sides, 1))))
}

pub spec fn is_ruler(ruler: [Int], divisions: Int) -> Bool {
  ruler.size == divisions and every first: Int, sides: Int {
    if sides >= 2 and divisions % sides == 0 { polygon(ruler, first, sides) == 0 }
  }
}

// A claim about every ruler only covers those whose readings fit in 64 bits.
pub spec fn fits(ruler: [Int]) -> Bool {
  every each in ruler { Int.min_value() <= each <= Int.max_value() }
}

pub spec fn readings(ruler: [Int], directions: [Direction]) -> Int {
  directions.sum(direction => reading(ruler, direction))
}

pub spec fn measure(ruler: [Int], moves: [Move]) -> Int {
  moves.sum(move => move.steps * reading(ruler, move.direction))
}

pub spec fn truly_closes(moves: [Move], divisions: Int) -> Bool {
  every ruler: List<Int> {
    if is_ruler(ruler, divisions) { measure(ruler, moves) == 0 }
  }
}

pub spec fn is_same_place(a: [Move], b: [Move], divisions: Int) -> Bool {
  every ruler: List<Int> {
    if is_ruler(ruler, divisions) { measure(ruler, a) == measure(ruler, b) }
  }
}

// The other sides of a regular polygon add up to a step back along the first.
pub proof fn other_sides_cancel(ruler: [Int], first: Direction, others: [Direction]) {
  spec sides = others.size + 1

  require is_ruler(ruler, ruler.size), 1 <= ruler.size <= max_divisions
  require sides >= 2, ruler.size % sides == 0
  require every i in 0..others.size {
    others[i] == (first + (i + 1) * (ruler.size / sides)).floor_mod(ruler.size)
  }

  claim readings(ruler, others) == -reading(ruler, first)

  prove polygon(ruler, first, sides) == 0
  sides_so_far(ruler, first, ruler.size / sides, others)
}

proof fn sides_so_far(ruler: [Int], first: Int, turn: Int, others: [Direction]) {
  require ruler.size > 0
  require every i in 0..others.size { others[i] == (first + (i + 1) * turn).floor_mod(ruler.size) }
  claim reading(ruler, first) + readings(ruler, others)
    == range_list(0, others.size + 1).sum(side => reading(ruler, first + side * turn))

  if others.size > 0 {
    sides_so_far(ruler, first, turn, others[..others.size - 1])
    prove reading(ruler, others[others.size - 1]) == reading(ruler, first + others.size * turn)
  }
}

// A step there and a step back make a polygon with two sides.
pub proof fn opposites_cancel(ruler: [Int], direction: Direction) {
  require is_ruler(ruler, ruler.size), ruler.size % 2 == 0
  claim reading(ruler, direction + ruler.size / 2) == -reading(ruler, direction)

  prove polygon(ruler, direction, 2) == 0
}
