// Examples of removing retraces, through the calls that a user makes.

import random
import ./helpers { after, drawn, outline }

fn tidied(divisions: Divisions, commands: List<Command<Text>>) -> List<Text> {
  outline(drawn(divisions, commands).without_retraces())
}

test "a step is dropped when it's drawn again, in either direction" {
  expect tidied(4, [:forward(5), :back(5)]) == ["red 0,0 5,0"]
  expect tidied(4, [:forward(5), :left(2), :forward(5)]) == ["red 0,0 5,0"]
  expect tidied(4, [:repeat(9, [:forward(1), :left(1)])]) == ["red 0,0 1,0 1,1 0,1 0,0 closed"]
}

test "a move that's partly retraced keeps its new parts" {
  expect tidied(4, [:forward(5), :back(7)]) == ["red 0,0 5,0", "red 0,0 -2,0"]
  expect tidied(4, [:forward(5), :back(2), :forward(4)]) == ["red 0,0 5,0 7,0"]
  expect tidied(4, [:forward(1), :pen_up, :forward(2), :pen_down, :back(5)])
    == ["red 0,0 1,0", "red 3,0 1,0", "red 0,0 -2,0"]
}

test "another pen's step isn't a retrace, and nor is a move with the pen up" {
  expect tidied(4, [:forward(2), :pen("blue"), :back(2), :pen("red"), :forward(3)])
    == ["red 0,0 2,0", "blue 2,0 0,0", "red 2,0 3,0"]
  expect tidied(4, [:pen_up, :forward(2), :pen_down, :back(2)]) == ["red 2,0 0,0"]
}

test "a star that's drawn three times is one closed line again" {
  star: List<Command<Text>> = [:forward(100), :right(144)]
  lines = after(360, [:repeat(15, star)]).drawing.without_retraces().polylines()
  expect lines == after(360, [:repeat(5, star)]).drawing.polylines() and lines[0].is_closed
}

test "lines that are too close for floats to tell apart are both kept" {
  side = 1_311_738_121
  var turtle = after(8, [:forward(1), :back(1), :pen_up, :left(1), :forward(side), :left(2)])
  turtle.run([:forward(side), :right(1), :back(1_855_077_841), :right(2), :pen_down, :forward(1)])
  [first, second] = turtle.drawing.without_retraces().polylines() else panic("expected two lines")
  expect first.points.size == 2 and second.points.size == 2 and second.points[0].y.abs() < 1e-6
}

test "moves that overlap, but whose steps don't line up, are both kept whole" {
  // The second move starts sqrt(2) along the first.
  var turtle = after(8, [:save, :forward(5), :restore, :pen_up, :left(1), :forward(1)])
  turtle.run([:right(2), :forward(1), :left(1), :pen_down, :forward(2)])
  expect turtle.drawing.without_retraces().polylines() == turtle.drawing.polylines()
}

test "a pen that isn't equal to itself loses nothing" {
  var turtle = Turtle.new(4, 0.0 / 0.0)
  turtle.run([:forward(1), :back(1)])
  expect turtle.drawing.without_retraces().polylines().size == 2
}

test "retraces are found at the limit of travel" {
  far = max_travel - 20
  turn = each(1, 7, 14)
  for heading in 0..30 {
    turtle = after(30, [:left(heading), :forward(far), :left(turn), :forward(10), :back(10)])
    expect turtle.drawing.without_retraces().polylines().map(line => line.points.size) == [3]
  }
}

test "retraces are told apart among hundreds of pens on one line, in any order" (seed: u32) {
  var rng = random.new(seed), turtle = Turtle<Int>.new(4, 0), firsts = List<Int>()
  round = List.filled_by(600, _ => rng.below(1000))
  for pen in round + round.reversed() + round + List.filled_by(300, _ => rng.below(1000)) {
    turtle.run([:pen(pen), :save, :forward(1), :restore])
    firsts.push_unique(pen)
  }

  expect turtle.drawing.without_retraces().polylines().map(line => line.pen) == firsts
}
