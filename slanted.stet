// A rectangle at any slant around some points. An upright one around a slanted row has corners that
// seem nearer than any of the points, so a search from far off couldn't rule much of the row out.

import ./plane { Bounds, Point, distance }

// `bounds` is measured along `axis` and across it. The axis is one step long.
pub type Slanted { axis: Point, pub readonly bounds: Bounds }

// The axis runs between two different points, and the fit is best if they're far apart.
pub fn Slanted.around(points: [Point], from: Point, to: Point) -> Slanted {
  length = distance(from, to)
  axis = Point { x: (to.x - from.x) / length, y: (to.y - from.y) / length }
  first = turned(points[0], axis)
  var bounds = Bounds { min: first, max: first }
  for point in points {
    corner = turned(point, axis)
    bounds = bounds.union(Bounds { min: corner, max: corner })
  }

  Slanted { axis, bounds }
}

// None of the points is nearer than this. Turning rounds them by a few parts in 10^16 of their
// distance from (0, 0), so it allows for several times that.
pub fn Slanted.least_distance(self, from: Point) -> F64 {
  gap = @bounds.distance_from(turned(from, @axis))
  gap - 1e-14 * (gap + from.x.abs() + from.y.abs())
}

// If none of the points is nearer to `from` than `at_least`, none is nearer to `to` than this. An
// arc bulges out of any straight edge, so from near its center this is the only bound that's close.
//
// By the law of cosines, a move of `way` changes a point's squared distance by way² - 2 way·offset,
// where the offset is the point's from `from`. That product is largest at one of the corners.
pub fn Slanted.least_distance_after_move(self, from: Point, at_least: F64, to: Point) -> F64 {
  (start, way) = (turned(from, @axis), turned(Point { x: to.x - from.x, y: to.y - from.y }, @axis))
  product = max(way.x * (@bounds.min.x - start.x), way.x * (@bounds.max.x - start.x))
    + max(way.y * (@bounds.min.y - start.y), way.y * (@bounds.max.y - start.y))
  squared = at_least * at_least + way.x * way.x + way.y * way.y - 2.0 * product

  // This allows for rounding, in the squares and in turning the points.
  moved = way.x.abs() + way.y.abs()
  rounding = 1e-14 * ((at_least + moved).powi(2) + moved * (from.x.abs() + from.y.abs()))
  max(squared - rounding, 0.0).sqrt()
}

fn turned(point: Point, axis: Point) -> Point {
  Point { x: point.x * axis.x + point.y * axis.y, y: point.y * axis.x - point.x * axis.y }
}
