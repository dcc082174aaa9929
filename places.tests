import ./exact { Circle, Move }

test "a place keeps its number by any route, and the number gives it back" {
  circle = Circle.new(360)
  var places = Places.new(), position = Position.origin(), numbers = List<Size>()
  for side in 0..7 {
    numbers.push(places.number(position))
    expect places.position(numbers[side]) == position
    position = circle.moved(position, Move { direction: (7 + 72 * side) % 360, steps: 1 << 50 })
  }

  expect numbers == [0, 1, 2, 3, 4, 0, 1] and places.count() == 5
  expect places.position(0) == Position.origin()
}
