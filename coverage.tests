fn Coverage.add(edit self, low: Int, high: Int) -> List<(Int, Int)> {
  @cover(Span { low, high }).map(span => (span.low, span.high))
}

test "a span over several others gives the gaps between them" {
  var coverage = Coverage.new()
  expect coverage.add(5, 7) == [(5, 7)]
  expect coverage.add(-2, 2) == [(-2, 2)]
  expect coverage.add(2, 3) == [(2, 3)]
  expect coverage.add(0, 10) == [(3, 5), (7, 10)]
  expect coverage.add(-2, 10).is_empty()
  expect coverage.spans.size == 1
}

type Place = Int where -12 <= it <= 12
type Length = Int where 1 <= it <= 8

test "each step is fresh just the first time that it's covered" (spans: [(Place, Length)]) {
  var coverage = Coverage.new(), seen = Set<Int>()
  for (low, length) in spans {
    fresh = coverage.add(low, low + length)
    steps = fresh.flat_map(((from, to)) => List.filled_by(to - from, i => from + i))
    expect steps == List.filled_by(length, i => low + i).filter(step => not seen.has(step))
    for i in 1..fresh.size { expect fresh[i - 1].1 < fresh[i].0 }
    seen.extend(steps)
  }
}

test "a span is covered just when each of its steps is" (spans: [(Place, Length)]) {
  var coverage = Coverage.new(), seen = Set<Int>()
  for (low, length) in spans {
    steps = List.filled_by(length, i => low + i)
    expect coverage.has_all(Span { low, high: low + length }) == steps.all(step => seen.has(step))
    expect coverage.has_any(Span { low, high: low + length }) == steps.any(step => seen.has(step))
    _ = coverage.add(low, low + length)
    seen.extend(steps)
  }
}
