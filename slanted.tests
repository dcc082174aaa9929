import random

test "a slanted row fits closely" {
  row = List.filled_by(11, i => Point { x: 4.0 * F64(i), y: 3.0 * F64(i) })
  least = Slanted.around(row, row[0], row[10]).least_distance(Point { x: 50.0, y: -25.0 })
  expect 50.0 - 1e-9 < least <= 50.0
}

test "rounding never makes a point nearer than the least distance" (seed: u32) {
  var rng = random.new(seed)
  for _ in 0..100 {
    sizes = List.filled_by(3, _ => 10.0.powi(rng.below(22) - 3))
    [center, step, away] = sizes.map(size => {
      Point { x: size * (rng.float() - 0.5), y: size * (rng.float() - 0.5) }
    }) else panic("there are three sizes")

    ends = [center, Point { x: center.x + step.x, y: center.y + step.y }]
    if ends[0] == ends[1] { continue }
    from = Point { x: center.x + away.x, y: center.y + away.y }
    least = Slanted.around(ends, ends[0], ends[1]).least_distance(from)
    expect ends.all(end => least <= distance(from, end))
  }
}

test "after a short move, a distant arc is known to be almost as far as it is" {
  arc = List.filled_by(11, i => {
    Point { x: 1e6 * (F64(i) / 100.0).cos(), y: 1e6 * (F64(i) / 100.0).sin() }
  })

  (slanted, to) = (Slanted.around(arc, arc[0], arc[10]), Point { x: 1.0, y: 0.0 })
  least = slanted.least_distance_after_move(Point { x: 0.0, y: 0.0 }, 1e6 - 1e-9, to)
  expect 999_999.0 - 0.01 < least <= 999_999.0 and slanted.least_distance(to) < 999_000.0
}

test "rounding never makes a point nearer than the least distance after a move" (seed: u32) {
  var rng = random.new(seed)
  for _ in 0..100 {
    sizes = List.filled_by(4, _ => 10.0.powi(rng.below(22) - 3))
    [center, step, away, way] = sizes.map(size => {
      Point { x: size * (rng.float() - 0.5), y: size * (rng.float() - 0.5) }
    }) else panic("there are four sizes")

    ends = [center, Point { x: center.x + step.x, y: center.y + step.y }]
    if ends[0] == ends[1] { continue }
    from = Point { x: center.x + away.x, y: center.y + away.y }
    to = Point { x: from.x + way.x, y: from.y + way.y }
    at_least = min(distance(from, ends[0]), distance(from, ends[1]))
    least = Slanted.around(ends, ends[0], ends[1]).least_distance_after_move(from, at_least, to)
    expect ends.all(end => least <= distance(to, end))
  }
}
