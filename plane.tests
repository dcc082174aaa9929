import ./exact { Circle }

fn point_after(divisions: Divisions, direction: Direction, steps: Int) -> Point {
  var projector = Projector.new(divisions)
  projector.point(Position.origin().plus(Circle.new(divisions).unit(direction), steps))
}

test "a step in any direction lands where the sine and cosine say" {
  divisions = each(1, 2, 3, 5, 8, 12, 17, 105, 360)
  for direction in 0..divisions {
    point = point_after(divisions, direction, 100)
    angle = tau * F64(direction) / F64(divisions)
    expect (point.x - 100.0 * angle.cos()).abs() < 1e-11
    expect (point.y - 100.0 * angle.sin()).abs() < 1e-11
  }
}

test "a unit is never NaN, and is right on circles of any size" (
  divisions: Divisions,
  turn: Direction,
) {
  direction = turn % divisions
  unit = unit_point(direction, divisions)
  angle = tau * F64(direction) / F64(divisions)
  expect (unit.x - angle.cos()).abs() < 1e-14 and (unit.y - angle.sin()).abs() < 1e-14
}

// A step just below the x axis has the most terms, and so the most rounding: 8 in seconds of arc,
// 92,160 on the circle with the most prime factors, and two million on the largest prime.
test "a step lands near its place on the finest circles" {
  (divisions, tolerance) = each((1_296_000, 1e-14), (2_042_040, 1e-9), (2_097_143, 1e-7))
  point = point_after(divisions, divisions - 1, 1_000_000)
  angle = -tau / F64(divisions)
  expect (point.x / 1e6 - angle.cos()).hypot(point.y / 1e6 - angle.sin()) < tolerance
}

test "steps along the axes give whole numbers" {
  quarter = each(1, 2, 3, 5, 15, 90, 324_000)
  expect point_after(4 * quarter, 0, 7) == Point { x: 7.0, y: 0.0 }
  expect point_after(4 * quarter, quarter, 7) == Point { x: 0.0, y: 7.0 }
  expect point_after(4 * quarter, 2 * quarter, 7) == Point { x: -7.0, y: 0.0 }
  expect point_after(4 * quarter, 3 * quarter, 7) == Point { x: 0.0, y: -7.0 }
}

expect point_after(6, 1, 10).x == 5.0
expect point_after(360, 30, 10).y == 5.0

test "bounds hold every point, and touch one on each side" (first: (i16, i16), rest: [(i16, i16)]) {
  points = ([first] + rest).map(((x, y)) => Point { x: F64(x), y: F64(y) })
  bounds = bounds_of(points)
  expect points.all(point => bounds.contains(point))
  expect points.any(point => point.x == bounds.min.x)
    and points.any(point => point.x == bounds.max.x)
  expect points.any(point => point.y == bounds.min.y)
    and points.any(point => point.y == bounds.max.y)
}

test "bounds have a size, and an outside" {
  bounds = bounds_of([Point { x: -1.0, y: 5.0 }, Point { x: 2.0, y: 1.0 }])
  expect bounds.width() == 3.0 and bounds.height() == 4.0
  (x, y) = each((-1.5, 2.0), (2.5, 2.0), (0.0, 0.5), (0.0, 5.5))
  expect not bounds.contains(Point { x, y })
}
