import ./helpers { walk }

test "a move and the way back over it share a track and a span, in any direction" {
  divisions = each(2, 4, 6, 10, 12, 30)
  circle = Circle.new(divisions)
  for direction in 0..divisions {
    start = walk(divisions, [(1, 3), (-2, 5)])
    move = Move { direction, steps: 4 }
    there = Run.of(circle, start, move)
    opposite = Move { direction: circle.turned(direction, divisions / 2), steps: 4 }
    back = Run.of(circle, circle.moved(start, move), opposite)
    expect back == Run { track: there.track, from: there.to, to: there.from }
  }
}

test "parallel lines and crossing lines have different tracks" {
  circle = Circle.new(5)
  run = Run.of(circle, Position.origin(), Move { direction: 4, steps: 1 })
  expect run.track == Run.of(circle, walk(5, [(4, -9)]), Move { direction: 4, steps: 1 }).track
  expect run.track != Run.of(circle, walk(5, [(0, 1)]), Move { direction: 4, steps: 1 }).track
  expect run.track != Run.of(circle, Position.origin(), Move { direction: 2, steps: 1 }).track
}

test "the parts of a backward run come out backward" {
  circle = Circle.new(4)
  run = Run.of(circle, walk(4, [(0, 9), (1, 1)]), Move { direction: 2, steps: 9 })
  moves = run.moves_over(circle, [Span { low: 0, high: 2 }, Span { low: 5, high: 8 }])
  expect moves == [
    (walk(4, [(0, 8), (1, 1)]), Move { direction: 0, steps: -3 }),
    (walk(4, [(0, 2), (1, 1)]), Move { direction: 0, steps: -2 }),
  ]
}

test "a track can be read back from its key, so no two share one" (track: Track) {
  key = track.key()
  var numbers = List<Int>(), at = 0
  while leb128.read(key, edit at) is some(number) { numbers.push(leb128.from_zigzag(number)) }
  expect numbers
    == [Int(track.axis)] + track.anchor.terms.flat_map(term => [Int(term.direction), term.steps])
}
