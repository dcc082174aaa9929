// Floating-point coordinates, which are only for output. Nothing is decided by comparing them.

import math { tau }
import ./exact { Direction, Divisions, Position }

// One step is one unit. x grows to the right, and y grows upward.
pub data Point { x: F64, y: F64 }

// A rectangle, by its lower left and upper right corners.
pub data Bounds { min: Point, max: Point }

pub fn Bounds.width(self) -> F64 { @max.x - @min.x }

pub fn Bounds.height(self) -> F64 { @max.y - @min.y }

// A point on the edge counts as inside.
pub fn Bounds.contains(self, point: Point) -> Bool {
  @min.x <= point.x <= @max.x and @min.y <= point.y <= @max.y
}

// The smallest rectangle that holds both.
pub fn Bounds.union(self, other: Bounds) -> Bounds {
  Bounds {
    min: Point { x: min(@min.x, other.min.x), y: min(@min.y, other.min.y) },
    max: Point { x: max(@max.x, other.max.x), y: max(@max.y, other.max.y) },
  }
}

// The smallest rectangle that holds all the points.
pub fn bounds_of(points: [Point]) -> Bounds {
  require points.size > 0
  claim if points.all(point => not point.x.is_nan() and not point.y.is_nan()) {
    every point in points { result.contains(point) }
  }

  var bounds = Bounds { min: points[0], max: points[0] }
  for point in points { bounds = bounds.union(Bounds { min: point, max: point }) }
  bounds
}

// Rounds exact positions to points, and remembers the sines and cosines that it has worked out.
pub type Projector { divisions: Divisions, units: Map<Direction, Point> }

pub fn Projector.new(divisions: Divisions) -> Projector { Projector { divisions, units: Map() } }

// The point depends only on the position, and not on the route there. So rounding errors don't
// build up along a path, and a path that comes back to a place gets the very same floats.
pub fn Projector.point(edit self, position: Position) -> Point {
  divisions = @divisions
  var x = 0.0, y = 0.0
  for term in position.terms {
    unit = @units.get_or_insert_by(term.direction, () => unit_point(term.direction, divisions))
    x += F64(term.steps) * unit.x
    y += F64(term.steps) * unit.y
  }

  Point { x, y }
}

fn unit_point(direction: Direction, divisions: Divisions) -> Point {
  // In quarters of a division, a right angle is a whole number.
  angle = 4 * direction
  Point { x: sine(angle + divisions, divisions), y: sine(angle, divisions) }
}

// The angle is first folded into a right angle, in whole numbers. That keeps the axes exact, and
// gives mirror images the same digits.
fn sine(angle: Int, right_angle: Divisions) -> F64 {
  within_half = angle % (2 * right_angle)
  folded = min(within_half, 2 * right_angle - within_half)

  // Apart from 0 and 1, the sine of 30 degrees is the only one that a float can hold exactly.
  size = if 3 * folded == right_angle {
    0.5
  } else {
    (tau / 4.0 * (F64(folded) / F64(right_angle))).sin()
  }

  if angle % (4 * right_angle) > 2 * right_angle { -size } else { size }
}
