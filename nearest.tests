import random
import ./plane { distance }

// Asks from each place in turn until no point is left, and compares with a search of them all.
fn expect_nearest(points: [Point], places: [Point]) {
  var finder = Finder.new(points), left = List.filled_by(points.size, number => number)
  for turn in 0..points.size {
    from = places[turn % places.size]
    number = finder.take_nearest(from) else panic("a point is left")
    expect left.all(other => distance(from, points[number]) <= distance(from, points[other]))
    _ = left.remove(left.find(number) else panic("a point is taken only once"))
  }

  expect finder.take_nearest(places[0]) is none
}

fn random_points(edit rng: random.Rng, count: Int, side: Int) -> List<Point> {
  List.filled_by(count, _ => {
    Point { x: F64(rng.below(side) - side / 2), y: F64(rng.below(side) - side / 2) }
  })
}

test "the nearest point is taken, among many that tie or are equal" (seed: u32) {
  var rng = random.new(seed)
  for side in [1, 3, 12, 1_000_000] {
    points = random_points(edit rng, rng.below(100), side)

    // With few places, it often asks again from the same one.
    places = random_points(edit rng, 1 + rng.below(4), 2 * side)
    expect_nearest(points, List.filled_by(20, _ => places[rng.below(places.size)]))
    expect_nearest(points, random_points(edit rng, 100, 2 * side))
  }
}

test "points that are one float apart are told apart" {
  first = each(1.0, 1.0 + F64.epsilon(), -3.0, 1e18)
  points = List.filled_by(5, i => Point { x: F64.from_bits(first.bits() + u64(i)), y: 0.0 })
  expect_nearest(points, [points[2], points[4], points[0]])
}

test "points of every size are found" {
  points = List.filled_by(240, i => {
    size = 2.0.powi(i / 2 - 60)
    if i % 2 == 0 { Point { x: size, y: -0.0 } } else { Point { x: 0.0, y: size } }
  })

  expect_nearest(points, [Point { x: 0.0, y: 0.0 }, Point { x: 1e18, y: -1.0 }])
}

// From there, the nearest few differ only in their last digits, if at all.
test "the nearest point of a slanted row is found from far away" (seed: u32) {
  var rng = random.new(seed)
  (angle, offset) = (7.0 * rng.float(), 10.0.powi(rng.below(15)))
  at = List.filled_by(80, i => offset + F64(i))
  away = 10.0.powi(rng.below(12))
  row = at.map(place => Point { x: place * angle.cos(), y: place * angle.sin() })
  var places =
    row.map(point => Point { x: point.x + away * angle.sin(), y: point.y - away * angle.cos() })
  rng.shuffle(edit places)
  expect_nearest(row, places)
}

// The larger the ring, the more of its points differ only in the last digits of their distances.
test "the nearest point of a ring is found from places near its center" (seed: u32) {
  var rng = random.new(seed)
  (radius, away) = (10.0.powi(rng.below(16)), 10.0.powi(rng.below(16)))
  center = Point { x: away * (rng.float() - 0.5), y: away * (rng.float() - 0.5) }
  (arc, rim, hub) = (7.0 * rng.float(), F64(rng.below(3)), 10.0.powi(rng.below(6) - 3))
  var ring = List<Point>(), places = List<Point>()
  for i in 0..200 {
    angle = arc * F64(i) / 200.0
    length = radius + rim * rng.float()
    ring.push(Point { x: center.x + length * angle.cos(), y: center.y + length * angle.sin() })
    places.push(Point { x: center.x + hub * angle.cos(), y: center.y + hub * angle.sin() })
  }

  expect_nearest(ring, places)
  rng.shuffle(edit places)
  expect_nearest(ring, places)
}
