// Exact positions in the plane, as whole numbers of steps in the directions of a divided circle.
//
// Counting the steps in each direction isn't enough to compare two positions, since the sides of a
// triangle add up to nothing. But all such coincidences come from regular polygons with a prime
// number of sides (Rédei, de Bruijn and Schoenberg). So one side of each of those polygons is
// *redundant*, and a step along it is counted as a step back along each of the others. The
// directions that remain are independent, and so a position can be written in only one way.

// A position may need almost one number for each direction, so memory sets a limit. This one has
// room for seconds of arc.
pub const max_divisions = 1 << 21

// How many equal parts a full turn has: 4 for right angles, or 360 for degrees.
pub type Divisions = Int where 1 <= it <= max_divisions

// A direction counts divisions, counterclockwise from the x axis.
pub type Direction = Int where 0 <= it < max_divisions

// Some steps in one direction. Negative steps go backward.
pub data Move { direction: Direction, steps: Int }

// The sum of some steps from the origin. The terms are in order of direction, and none of them has
// a redundant direction or zero steps. So two positions on one circle are == exactly when they're
// the same place.
pub type Position { pub readonly terms: List<Move> }

pub Position is Equal

// A prime that divides the number of divisions, and the highest power of it that does.
type Factor { prime: Divisions, power: Divisions }

pub type Circle { pub readonly divisions: Divisions, factors: List<Factor> }

pub fn Circle.new(divisions: Divisions) -> Circle {
  var factors = List<Factor>(), rest: Int = divisions, candidate = 2
  while rest > 1 {
    prime = if candidate * candidate > rest { rest } else { candidate }
    var power = 1
    while rest % prime == 0 {
      rest /= prime
      power *= prime
    }

    if power > 1 { factors.push(Factor { prime, power }) }
    candidate += 1
  }

  Circle { divisions, factors }
}

// Turns counterclockwise by any number of divisions.
pub fn Circle.turned(self, direction: Direction, turn: Int) -> Direction {
  (direction + turn.floor_mod(@divisions)) % @divisions
}

// The fewest times that a turn has to be made to add up to a whole number of full turns.
pub fn Circle.turns_to_come_round(self, turn: Direction) -> Int {
  @divisions / Int(@divisions).gcd(turn)
}

// The position that's one step from the origin. Each of its terms has 1 or -1 steps.
pub fn Circle.unit(self, direction: Direction) -> Position {
  var directions: List<Direction> = [direction], steps = 1
  for factor in @factors {
    if factor.is_redundant(direction) {
      directions = directions.flat_map(side => @other_sides(side, factor.prime))
      steps = -steps
    }
  }

  directions.sort()
  Position { terms: directions.map(each => Move { direction: each, steps }) }
}

// Going round a polygon with `prime` sides takes the leading digit of `direction % power`, in base
// `prime`, through all of its values. So this picks exactly one side. It also leaves the remainders
// by the other factors alone, so replacing one redundant side never brings in another.
fn Factor.is_redundant(self, direction: Direction) -> Bool {
  direction % @power >= @power - @power / @prime
}

// The directions that make a regular polygon together with this one.
fn Circle.other_sides(self, direction: Direction, sides: Divisions) -> List<Direction> {
  List.filled_by(sides - 1, i => @turned(direction, (i + 1) * (@divisions / sides)))
}

pub fn Circle.moved(self, start: Position, move: Move) -> Position {
  start.plus(@unit(move.direction), move.steps)
}

pub fn Position.origin() -> Position { Position { terms: [] } }

internal fn Position.steps_in(self, direction: Direction) -> Int {
  @terms.first_where(term => term.direction == direction)?.steps else 0
}

// Adds a multiple of another position. The caller has to keep the steps within an Int.
internal fn Position.plus(self, other: Position, times: Int) -> Position {
  var terms = List<Move>(), at = 0
  terms.reserve(@terms.size + other.terms.size)
  for added in other.terms {
    while at < @terms.size and @terms[at].direction < added.direction {
      terms.push(@terms[at])
      at += 1
    }

    var steps = added.steps * times
    if at < @terms.size and @terms[at].direction == added.direction {
      steps += @terms[at].steps
      at += 1
    }

    if steps != 0 { terms.push(Move { direction: added.direction, steps }) }
  }

  terms.extend(@terms[at..])
  Position { terms }
}

// The way from another position to this one, with no spare memory, since it's made to be stored.
internal fn Position.minus(self, other: Position) -> Position {
  var difference = @plus(other, -1)
  difference.terms.shrink_to_fit()
  difference
}
