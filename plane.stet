// Floating-point coordinates, for output and for telling which line is nearest. Whether two places
// are the same is never decided by comparing them.

import math { tau }
import ./exact { Direction, Divisions, Move, Position }

// One step is one unit. x grows to the right, and y grows upward.
pub data Point { x: F64, y: F64 }

// The straight distance between two points.
pub fn distance(a: Point, b: Point) -> F64 {
  (across, up) = (a.x - b.x, a.y - b.y)
  (across * across + up * up).sqrt()
}

// A rectangle, by its lower left and upper right corners.
pub data Bounds { min: Point, max: Point }

pub fn Bounds.width(self) -> F64 { @max.x - @min.x }

pub fn Bounds.height(self) -> F64 { @max.y - @min.y }

// A point on the edge counts as inside.
pub fn Bounds.contains(self, point: Point) -> Bool {
  @min.x <= point.x <= @max.x and @min.y <= point.y <= @max.y
}

// The distance to the nearest point of the rectangle, which is 0 from inside it.
internal fn Bounds.distance_from(self, from: Point) -> F64 {
  distance(from, Point { x: from.x.clamp(@min.x, @max.x), y: from.y.clamp(@min.y, @max.y) })
}

// The smallest rectangle that holds both.
pub fn Bounds.union(self, other: Bounds) -> Bounds {
  Bounds {
    min: Point { x: min(@min.x, other.min.x), y: min(@min.y, other.min.y) },
    max: Point { x: max(@max.x, other.max.x), y: max(@max.y, other.max.y) },
  }
}

pub spec fn are_numbers(points: [Point]) -> Bool {
  every point in points { not point.x.is_nan() and not point.y.is_nan() }
}

pub spec fn Bounds.holds(self, points: [Point]) -> Bool {
  every point in points { @min.x <= point.x <= @max.x and @min.y <= point.y <= @max.y }
}

// The smallest rectangle that holds all the points.
pub fn bounds_of(points: [Point]) -> Bounds {
  require points.size > 0
  claim if are_numbers(points) { result.holds(points) }

  var bounds = Bounds { min: points[0], max: points[0] }
  for point in points { bounds = bounds.union(Bounds { min: point, max: point }) }
  bounds
}

// Rounds exact positions to points, and remembers the sines and cosines that it has worked out.
pub type Projector { pub readonly divisions: Divisions, units: Map<Direction, Point> }
  claim every direction, unit in @units { identical(unit, unit_point(direction, @divisions)) }

pub spec fn point_of(terms: [Move], divisions: Divisions) -> Point {
  last = terms.last() else return Point { x: 0.0, y: 0.0 }
  before = point_of(terms[..terms.size - 1], divisions)
  unit = unit_point(last.direction, divisions)
  Point { x: before.x + F64(last.steps) * unit.x, y: before.y + F64(last.steps) * unit.y }
}

pub fn Projector.new(divisions: Divisions) -> Projector { Projector { divisions, units: Map() } }

// The point depends only on the position, and not on the route there. So rounding errors don't
// build up along a path, and a path that comes back to a place gets the very same floats.
pub fn Projector.point(edit self, position: Position) -> Point {
  claim @divisions == old @divisions and identical(result, point_of(position.terms, @divisions))

  divisions = @divisions
  var x = 0.0, y = 0.0
  for done, term in position.terms {
    invariant identical(Point { x, y }, point_of(position.terms[..done], divisions))

    unit = @units.get_or_insert_by(term.direction, () => unit_point(term.direction, divisions))
    x += F64(term.steps) * unit.x
    y += F64(term.steps) * unit.y
  }

  Point { x, y }
}

fn unit_point(direction: Direction, divisions: Divisions) -> Point {
  // In quarters of a division, a right angle is a whole number.
  angle = 4 * direction
  Point { x: sine(angle + divisions, divisions), y: sine(angle, divisions) }
}

// The angle is first folded into a right angle, in whole numbers. That keeps the axes exact, and
// gives mirror images the same digits.
fn sine(angle: Int, right_angle: Divisions) -> F64 {
  within_half = angle % (2 * right_angle)
  folded = min(within_half, 2 * right_angle - within_half)

  // Apart from 0 and 1, the sine of 30 degrees is the only one that a float can hold exactly.
  size = if 3 * folded == right_angle {
    0.5
  } else {
    (tau / 4.0 * (F64(folded) / F64(right_angle))).sin()
  }

  if angle % (4 * right_angle) > 2 * right_angle { -size } else { size }
}
