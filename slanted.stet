// A rectangle at any slant around some points. An upright one around a slanted row has corners that
// seem nearer than any of the points, so a search from far off couldn't rule much of the row out.

import ./plane { Bounds, Point, distance }

// `bounds` is measured along `axis` and across it. The axis is one step long.
pub type Slanted { axis: Point, bounds: Bounds }

// The axis runs between two different points, and the fit is best if they're far apart.
pub fn Slanted.around(points: [Point], from: Point, to: Point) -> Slanted {
  length = distance(from, to)
  axis = Point { x: (to.x - from.x) / length, y: (to.y - from.y) / length }
  first = turned(points[0], axis)
  var bounds = Bounds { min: first, max: first }
  for point in points {
    corner = turned(point, axis)
    bounds = bounds.union(Bounds { min: corner, max: corner })
  }

  Slanted { axis, bounds }
}

// None of the points is nearer than this. Turning rounds them by a few parts in 10^16 of their
// distance from (0, 0), so it allows for several times that.
pub fn Slanted.least_distance(self, from: Point) -> F64 {
  gap = @bounds.distance_from(turned(from, @axis))
  gap - 1e-14 * (gap + from.x.abs() + from.y.abs())
}

fn turned(point: Point, axis: Point) -> Point {
  Point { x: point.x * axis.x + point.y * axis.y, y: point.y * axis.x - point.x * axis.y }
}
