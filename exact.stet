// Exact positions in the plane, as whole numbers of steps in the directions of a divided circle.
//
// Counting the steps in each direction isn't enough to compare two positions, since the sides of a
// triangle add up to nothing. But all such coincidences come from regular polygons with a prime
// number of sides (Rédei, de Bruijn and Schoenberg). So one side of each of those polygons is
// *redundant*, and a step along it is counted as a step back along each of the others. The
// directions that remain are independent, and so a position can be written in only one way.

part proofs/factoring, proofs/polygons, proofs/uniqueness, proofs/weights

import ./proofs/equal_turns { closes_if_parts_do, each_once, full_turns_change_nothing }
import ./proofs/primes {
  divides_in_turn, divides_past_power, divisor_has_none_below, has_no_divisor_below, is_power_of,
  is_prime, least_divisor_is_prime, next_power, power_divides_other, prime_if_none_to_root,
}
import ./proofs/rulers {
  fits, is_ruler, is_same_place, measure, other_sides_cancel, polygon, reading, readings,
}

// A position may need almost one number for each direction, so memory sets a limit. This one has
// room for seconds of arc.
pub const max_divisions = 1 << 21

// How many equal parts a full turn has: 4 for right angles, or 360 for degrees.
pub type Divisions = Int where 1 <= it <= max_divisions

// A direction counts divisions, counterclockwise from the x axis.
pub type Direction = Int where 0 <= it < max_divisions

// Some steps in one direction. Negative steps go backward.
pub data Move { direction: Direction, steps: Int }

// The sum of some steps from the origin. The terms are in order of direction, and none of them has
// a redundant direction or zero steps. So two positions on one circle are == exactly when they're
// the same place.
pub type Position { pub readonly terms: List<Move> }

pub Position is Equal

// A prime that divides the number of divisions, and the highest power of it that does.
type Factor { prime: Divisions, power: Divisions }

pub type Circle { pub readonly divisions: Divisions, factors: List<Factor> }
  claim every factor in @factors { factor.prime >= 2 and @divisions % factor.prime == 0 }
  claim are_factors_of(@factors, @divisions) and product(@factors) == @divisions

pub fn Circle.new(divisions: Divisions) -> Circle {
  claim result.divisions == divisions

  var factors = List<Factor>(), rest: Int = divisions, candidate = 2
  while rest > 1 {
    invariant are_factors_of(factors, divisions) and product(factors) * rest == divisions

    // This is why a candidate that divides the rest is a prime.
    invariant has_no_divisor_below(rest, candidate)

    prime = if candidate * candidate > rest { rest } else { candidate }
    spec whole = rest
    prove if rest % prime == 0 { is_prime(prime) } by {
      if candidate * candidate > rest {
        prime_if_none_to_root(rest, candidate)
      } else {
        least_divisor_is_prime(rest, candidate)
      }
    }

    var power = 1
    while rest % prime == 0 {
      invariant rest >= 1 and power >= 1 and power * rest == whole and is_power_of(power, prime)

      proof next_power(power, prime)
      rest /= prime
      power *= prime
    }

    proof divisor_has_none_below(whole, rest, candidate)

    proof if power > 1 {
      divides_in_turn(prime, power, whole)
      is_next_factor(factors, divisions, prime, power, rest)
    }

    if power > 1 { factors.push(Factor { prime, power }) }
    candidate += 1
  }

  Circle { divisions, factors }
}

// Whether the terms are in order of direction, and none has a redundant direction or zero steps.
pub spec fn Circle.is_standard(self, terms: [Move]) -> Bool {
  is_ascending(terms) and every term in terms { term.steps != 0 and @is_basic(term.direction) }
}

pub spec fn Circle.can_make(self, start: Position, move: Move) -> Bool {
  @is_standard(start.terms) and move.direction < @divisions
}

spec fn is_ascending(terms: [Move]) -> Bool {
  every later in 0..terms.size {
    every at in 0..later { terms[at].direction < terms[later].direction }
  }
}

spec fn all_precede(earlier: [Move], later: [Move]) -> Bool {
  later.is_empty() or every term in earlier { term.direction < later[0].direction }
}

spec fn Circle.is_basic(self, direction: Direction) -> Bool {
  direction < @divisions and every factor in @factors { not factor.is_redundant(direction) }
}

// Turns counterclockwise by any number of divisions.
pub fn Circle.turned(self, direction: Direction, turn: Int) -> Direction {
  claim result == (direction + turn).floor_mod(@divisions)

  (direction + turn.floor_mod(@divisions)) % @divisions
}

// The fewest times that a turn has to be made to add up to a whole number of full turns.
pub fn Circle.turns_to_come_round(self, turn: Direction) -> Int {
  claim result >= 1 and result * turn % @divisions == 0 and @divisions % result == 0
  claim every fewer in 1..result { fewer * turn % @divisions != 0 } by {
    if fewer * turn % @divisions == 0 { comes_round_no_sooner(@divisions, turn, fewer) }
  }

  @divisions / Int(@divisions).gcd(turn)
}

// The position that's one step from the origin. Each of its terms has 1 or -1 steps.
pub fn Circle.unit(self, direction: Direction) -> Position {
  claim every ruler: List<Int> {
    if is_ruler(ruler, @divisions) { measure(ruler, result.terms) == reading(ruler, direction) }
  }

  claim if direction < @divisions { @is_standard(result.terms) }

  var directions: List<Direction> = [direction], steps = 1
  for done, factor in @factors {
    invariant steps != 0 and (direction >= @divisions or @is_reduced(directions, direction, done))
    invariant every ruler: List<Int> {
      if is_ruler(ruler, @divisions) {
        steps * readings(ruler, directions) == reading(ruler, direction)
      }
    }

    if factor.is_redundant(direction) {
      spec before = directions
      directions = @ways_round(directions, factor.prime)
      proof if direction < @divisions {
        reduced_are_apart(self, before, direction, done)
        other_sides_are_reduced(self, before, directions, direction, done)
      }

      steps = -steps
    }
  }

  directions.sort()
  Position { terms: directions.map(each => Move { direction: each, steps }) }
}

// Going round a polygon with `prime` sides takes the leading digit of `direction % power`, in base
// `prime`, through all of its values. So this picks exactly one side. It also leaves the remainders
// by the other factors alone, so replacing one redundant side never brings in another.
fn Factor.is_redundant(self, direction: Direction) -> Bool {
  direction % @power >= @power - @power / @prime
}

// Replaces each direction by the other sides of its polygon.
fn Circle.ways_round(self, directions: [Direction], sides: Divisions) -> List<Direction> {
  proved require sides >= 2 and @divisions % sides == 0
  claim every ruler: List<Int> {
    if is_ruler(ruler, @divisions) { readings(ruler, result) == -readings(ruler, directions) }
  }

  claim if directions.all(each => each < @divisions)
      and are_on_different_polygons(directions, @divisions / sides) {
    are_other_sides(result, directions, @divisions, @divisions / sides)
  }

  var all = List<Direction>()
  for direction in directions { all.append(@other_sides(direction, sides)) }

  all
}

// The directions that make a regular polygon together with this one.
fn Circle.other_sides(self, direction: Direction, sides: Divisions) -> List<Direction> {
  proved require sides >= 2 and @divisions % sides == 0
  claim every ruler: List<Int> {
    if is_ruler(ruler, @divisions) { readings(ruler, result) == -reading(ruler, direction) }
  } by {
    if is_ruler(ruler, @divisions) { other_sides_cancel(ruler, direction, result) }
  }

  claim if direction < @divisions {
    are_other_sides(result, [direction], @divisions, @divisions / sides)
  }

  List.filled_by(sides - 1, i => @turned(direction, (i + 1) * (@divisions / sides)))
}

pub fn Circle.moved(self, start: Position, move: Move) -> Position {
  claim every ruler: List<Int> {
    if is_ruler(ruler, @divisions) {
      measure(ruler, result.terms)
        == measure(ruler, start.terms) + move.steps * reading(ruler, move.direction)
    }
  }

  claim if @can_make(start, move) { @is_standard(result.terms) }

  start.plus(@unit(move.direction), move.steps)
}

// The one move that leads from the origin exactly to this position, or none if no move does. It
// takes time by the position's terms, however many steps and divisions there are.
pub fn Circle.move_to(self, target: Position) -> Move? {
  claim if result is some(move) and @is_standard(target.terms) {
    move.direction < @divisions and move.steps != 0
  }

  claim every ruler: List<Int> {
    if result is some(move) and is_ruler(ruler, @divisions) {
      move.steps * reading(ruler, move.direction) == measure(ruler, target.terms)
    }
  }

  first = try target.terms.first()
  if target.terms.size == 1 { return first }

  // A step's terms differ by just the factors that find its direction redundant, and each of those
  // multiplies their number. A factor of 2 only flips their sign, which going backward does too.
  var move = first, count = 1
  for factor in @factors {
    remainder = first.direction % factor.power
    if target.terms.all(term => term.direction % factor.power == remainder) { continue }
    count *= factor.prime - 1
    if count > target.terms.size { return none }
    sides = @other_sides(move.direction, factor.prime)
    direction = try sides.first_where(side => factor.is_redundant(side))
    move = Move { direction, steps: -move.steps }
  }

  // That's the only move that could lead there.
  if @moved(Position.origin(), move) == target { move } else { none }
}

pub fn Position.origin() -> Position { Position { terms: [] } }

// The terms have to be those of a position.
internal fn Position.of_terms(take terms: List<Move>) -> Position { Position { terms } }

internal fn Position.steps_in(self, direction: Direction) -> Int {
  @terms.first_where(term => term.direction == direction)?.steps else 0
}

// Adds a multiple of another position. The caller has to keep the steps within an Int.
internal fn Position.plus(self, other: Position, times: Int) -> Position {
  claim every ruler: List<Int> {
    measure(ruler, result.terms) == measure(ruler, @terms) + times * measure(ruler, other.terms)
  }

  claim every circle: Circle {
    if circle.is_standard(@terms) and circle.is_standard(other.terms) {
      circle.is_standard(result.terms)
    }
  }

  var terms = List<Move>(), at = 0
  terms.reserve(@terms.size + other.terms.size)
  for done, added in other.terms {
    invariant at <= @terms.size and every ruler: List<Int> {
      measure(ruler, terms)
        == measure(ruler, @terms[..at]) + times * measure(ruler, other.terms[..done])
    }

    while at < @terms.size and @terms[at].direction < added.direction {
      invariant at <= @terms.size and every ruler: List<Int> {
        measure(ruler, terms)
          == measure(ruler, @terms[..at]) + times * measure(ruler, other.terms[..done])
      }

      invariant every circle: Circle {
        if circle.is_standard(@terms) and circle.is_standard(other.terms) {
          circle.is_standard(terms)
            and all_precede(terms, @terms[at..])
            and all_precede(terms, other.terms[done..])
        }
      }

      terms.push(@terms[at])
      at += 1
    }

    var steps = added.steps * times
    if at < @terms.size and @terms[at].direction == added.direction {
      steps += @terms[at].steps
      at += 1
    }

    if steps != 0 { terms.push(Move { direction: added.direction, steps }) }
  }

  terms.extend(@terms[at..])
  Position { terms }
}

// The way from another position to this one, with no spare memory, since it's made to be stored.
internal fn Position.minus(self, other: Position) -> Position {
  var difference = @plus(other, -1)
  difference.terms.shrink_to_fit()
  difference
}

proof fn comes_round_no_sooner(divisions: Int, turn: Int, times: Int) {
  require 1 <= times <= divisions <= max_divisions, 0 <= turn <= max_divisions
  require times * turn % divisions == 0
  claim times * divisions.gcd(turn) >= divisions

  // `divisions` divides both products, and their greatest common divisor is `times` times a
  // divisor of both `divisions` and `turn`.
  spec common = (times * divisions).gcd(times * turn)
  spec part = common / times
  prove part >= 1 and common == times * part
  prove turn == part * (times * turn / common)
  prove divisions % part == 0 and turn % part == 0
  prove divisions.gcd(turn) >= part  // So `times * gcd` is at least `common`.
}
