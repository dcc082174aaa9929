import random

test "a slanted row fits closely" {
  row = List.filled_by(11, i => Point { x: 4.0 * F64(i), y: 3.0 * F64(i) })
  least = Slanted.around(row, row[0], row[10]).least_distance(Point { x: 50.0, y: -25.0 })
  expect 50.0 - 1e-9 < least <= 50.0
}

test "rounding never makes a point nearer than the least distance" (seed: u32) {
  var rng = random.new(seed)
  for _ in 0..100 {
    sizes = List.filled_by(3, _ => 10.0.powi(rng.below(22) - 3))
    [center, step, away] = sizes.map(size => {
      Point { x: size * (rng.float() - 0.5), y: size * (rng.float() - 0.5) }
    }) else panic("there are three sizes")

    ends = [center, Point { x: center.x + step.x, y: center.y + step.y }]
    if ends[0] == ends[1] { continue }
    from = Point { x: center.x + away.x, y: center.y + away.y }
    least = Slanted.around(ends, ends[0], ends[1]).least_distance(from)
    expect ends.all(end => least <= distance(from, end))
  }
}
