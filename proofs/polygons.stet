// What going round a polygon with a prime number of sides does to a direction's remainders.

part of exact

// The turn between two sides of the factor's polygon.
spec fn Factor.turn(self, divisions: Int) -> Int { divisions / @prime }

// Each side of the polygon has a different remainder by the factor's own power.
proof fn own_remainder_changes(factor: Factor, divisions: Int, a: Int, b: Int) {
  spec (power, prime) = (factor.power, factor.prime)
  spec turn = factor.turn(divisions)

  require divisions >= 1, factor.is_factor_of(divisions), 0 <= a < b < a + divisions
  require turn >= 1, (b - a) % turn == 0

  claim a % power != b % power

  spec (sides, unit, rest) = ((b - a) / turn, power / prime, divisions / power)
  turn_is_a_product(factor, divisions)
  prove 1 <= sides < prime
  if a % power == b % power { power_divides_other(power, prime, rest, sides * unit) }
}

proof fn turn_is_a_product(factor: Factor, divisions: Int) {
  spec (unit, rest) = (factor.power / factor.prime, divisions / factor.power)

  require divisions >= 1, factor.is_factor_of(divisions)

  claim unit >= 1 and rest >= 1 and factor.power == unit * factor.prime
  claim factor.turn(divisions) == unit * rest and divisions == factor.turn(divisions) * factor.prime
  claim factor.turn(divisions) % unit == 0
}

// The polygon's turn is a multiple of every other factor's power.
proof fn other_power_divides_turn(factors: [Factor], divisions: Int, own: Int, other: Int) {
  require are_factors_of(factors, divisions), product(factors) == divisions
  require 0 <= own < factors.size, 0 <= other < factors.size, own != other
  claim factors[own].turn(divisions) % factors[other].power == 0

  spec both = factors[own].power * factors[other].power
  two_divide_product(factors, min(own, other), max(own, other))
  turn_is_a_product(factors[own], divisions)
  prove divisions / factors[own].power == divisions / both * factors[other].power
}

proof fn two_divide_product(factors: [Factor], first: Int, second: Int) {
  require 0 <= first < second < factors.size
  claim product(factors) % (factors[first].power * factors[second].power) == 0

  earlier = factors[..factors.size - 1]
  if second < earlier.size { two_divide_product(earlier, first, second) }
}

// Directions that differ by a multiple of a number have the same remainder by each of its divisors.
proof fn same_remainder(a: Int, b: Int, number: Int, divisor: Int) {
  require a >= 0, b >= 0, number >= 1, divisor >= 1, number % divisor == 0, a % number == b % number
  claim a % divisor == b % divisor
}

// Whether two directions are different sides of a regular polygon that has this turn.
spec fn is_other_side(side: Int, first: Int, turn: Int) -> Bool {
  turn >= 1 and side != first and side % turn == first % turn
}

proof fn only_one_side_is_redundant(
  factor: Factor,
  divisions: Int,
  first: Direction,
  side: Direction,
) {
  require factor.is_factor_of(divisions), first < divisions, side < divisions
  require is_other_side(side, first, factor.turn(divisions))
  claim side % factor.power != first % factor.power
  claim not (factor.is_redundant(first) and factor.is_redundant(side))

  spec (power, unit, turn) = (factor.power, factor.power / factor.prime, factor.turn(divisions))
  turn_is_a_product(factor, divisions)
  prove (max(first, side) - min(first, side)) % turn == 0
  own_remainder_changes(factor, divisions, min(first, side), max(first, side))
  same_remainder(first, side, turn, unit)
  same_remainder(first, first % power, power, unit)
  same_remainder(side, side % power, power, unit)
}

// Whether no direction is repeated, the first `done` factors find none redundant, and the others
// see each as they see `first`.
spec fn Circle.is_reduced(self, directions: [Direction], first: Direction, done: Int) -> Bool {
  directions.all_distinct(each => each) and every each in directions {
    each < @divisions and every at, factor in @factors {
      if at < done {
        not factor.is_redundant(each)
      } else {
        each % factor.power == first % factor.power
      }
    }
  }
}

// Whether no two of the directions are sides of one polygon that has this turn.
spec fn are_on_different_polygons(directions: [Direction], turn: Int) -> Bool {
  turn >= 1 and directions.all_distinct(each => each % turn)
}

spec fn are_other_sides(
  sides: [Direction],
  firsts: [Direction],
  divisions: Int,
  turn: Int,
) -> Bool {
  sides.all_distinct(side => side) and every side in sides {
    side < divisions and any first in firsts { is_other_side(side, first, turn) }
  }
}

proof fn reduced_are_apart(circle: Circle, directions: [Direction], first: Direction, done: Int) {
  require 0 <= done < circle.factors.size, circle.is_reduced(directions, first, done)
  claim are_on_different_polygons(directions, circle.factors[done].turn(circle.divisions))

  spec factor = circle.factors[done]
  prove every a in directions {
    every b in directions { not is_other_side(b, a, factor.turn(circle.divisions)) }
  } by {
    only_one_side_is_redundant(factor, circle.divisions, a, b)
  }
}

proof fn other_sides_are_reduced(
  circle: Circle,
  directions: [Direction],
  sides: [Direction],
  first: Direction,
  done: Int,
) {
  require 0 <= done < circle.factors.size, circle.is_reduced(directions, first, done)
  require circle.factors[done].is_redundant(first)
  require are_other_sides(
    sides,
    directions,
    circle.divisions,
    circle.factors[done].turn(circle.divisions),
  )
  claim circle.is_reduced(sides, first, done + 1)

  spec factor = circle.factors[done]
  spec turn = factor.turn(circle.divisions)
  prove every side in sides {
    every each in directions {
      if is_other_side(side, each, turn) { not factor.is_redundant(side) }
    }
  } by {
    only_one_side_is_redundant(factor, circle.divisions, each, side)
  }

  prove every side in sides {
    every each in directions {
      every at, other in circle.factors {
        if at != done and is_other_side(side, each, turn) {
          side % other.power == each % other.power
        }
      }
    }
  } by {
    other_power_divides_turn(circle.factors, circle.divisions, done, at)
    same_remainder(side, each, turn, other.power)
  }
}
