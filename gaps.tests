// Examples of keeping the pen down over short gaps, through the calls that a user makes.

import random
import ./helpers { Commands, drawn, outline, shapes }

test "a ring of ten stars is one line again" {
  star: Command<Text> = :repeat(5, [:forward(100), :right(144)])
  ring = drawn(360, [:repeat(10, [star, :forward(100), :left(36)])])
  for tidy in [ring.without_retraces(), ring.without_retraces(0), ring.without_retraces(99)] {
    expect shapes(tidy) == List.filled(10, "red 5 closed")
  }

  joined = ring.without_retraces(longest_gap: 100)
  expect shapes(joined) == ["red 59 open"] and joined.bounds() == ring.bounds()
  expect outline(joined)[0].starts_with("red 0,0 ")
  expect outline(joined)[0].ends_with(" -80.902,58.779")
  expect shapes(ring) == ["red 60 closed"]
}

test "a joined line is closed if it ends at its start" {
  squares = drawn(4, [
    :repeat(4, [:forward(2), :left(1)]),
    :forward(2),
    :right(1),
    :repeat(3, [:forward(2), :right(1)]),
  ])
  expect shapes(squares.without_retraces(1)) == ["red 4 closed", "red 3 open"]
  expect outline(squares.without_retraces(2))
    == ["red 0,0 2,0 2,2 0,2 0,0 2,0 2,-2 0,-2 0,0 closed"]
}

test "both ends of a crossing stay as points" {
  drawing = drawn(4, [
    :pen_up,
    :forward(4),
    :pen_down,
    :forward(2),
    :pen_up,
    :back(6),
    :pen_down,
    :forward(10),
  ])
  expect outline(drawing.without_retraces(1)) == ["red 4,0 6,0", "red 0,0 4,0", "red 6,0 10,0"]
  expect outline(drawing.without_retraces(2)) == ["red 4,0 6,0", "red 0,0 4,0 6,0 10,0"]
}

test "the jump back from a branch is crossed, and the result can be arranged" {
  spokes = drawn(360, [:repeat(4, [:save, :forward(10), :restore, :left(90)])])
  expect shapes(spokes.without_retraces(9)) == List.filled(4, "red 1 open")
  joined = spokes.without_retraces(10)
  expect outline(joined) == ["red 0,0 10,0 0,0 0,10 0,0 -10,0 0,0 0,-10"]
  expect joined.cost() == Cost { lines: 1, pen_changes: 0, travel: 0.0 }
  expect shapes(joined.arranged()) == ["red 7 open"]
}

test "a crossing can go backward, on a circle that has no opposite directions" {
  drawing = drawn(3, [:forward(4), :back(4), :left(1), :forward(1)])
  expect outline(drawing.without_retraces(4)) == ["red 0,0 4,0 0,0 -0.500,0.866"]
}

test "the pen lifts between lines in different pens" {
  drawing = drawn(4, [:pen("red"), :forward(5), :back(5), :pen("blue"), :left(1), :forward(3)])
  expect outline(drawing.without_retraces(5)) == ["red 0,0 5,0", "blue 0,0 0,3"]
}

test "the pen lifts over a gap that's in none of the turtle's directions" {
  there: Commands = [:forward(3), :left(1), :forward(4)]
  drawing = drawn(4, there + [:back(4), :right(1), :back(3), :right(1), :forward(2)])
  expect outline(drawing.without_retraces(9)) == ["red 0,0 3,0 3,4", "red 0,0 0,-2"]
}

test "nothing comes before the first line or after the last" {
  drawing = drawn(4, [:pen_up, :forward(2), :pen_down, :back(2), :forward(2)])
  expect outline(drawing.without_retraces(9)) == ["red 2,0 0,0"]
  expect drawn(4, []).without_retraces(9).bounds() is none
}

const dashes: Commands = [
  :save,
  :forward(1),
  :pen_up,
  :forward(2),
  :pen_down,
  :forward(1),
  :restore,
]

test "a crossing adds no step, so a dashed line stays dashed" {
  expect outline(drawn(4, dashes).without_retraces(9)) == ["red 0,0 1,0", "red 3,0 4,0"]

  // One of the gap's two steps is drawn.
  partly = drawn(4, dashes + [:forward(2)])
  expect outline(partly.without_retraces(9)) == ["red 0,0 1,0", "red 3,0 4,0", "red 1,0 2,0"]
}

test "a crossing goes over steps that its pen draws later, but not over another pen's" {
  expect outline(drawn(4, dashes + [:forward(4)]).without_retraces(2))
    == ["red 0,0 1,0 3,0 4,0", "red 1,0 3,0"]
  expect outline(drawn(4, dashes + [:pen("blue"), :forward(4)]).without_retraces(2))
    == ["red 0,0 1,0", "red 3,0 4,0", "blue 0,0 4,0"]
}

test "the pen lifts where a crossing would hide another color" {
  start: Commands = [:forward(2), :pen("blue"), :back(2), :pen("red"), :back(1)]
  drawing = drawn(4, start + [each(:pen_up, :pen_down), :forward(3), :pen_down, :forward(1)])
  expect outline(drawing.without_retraces(each(0, 3)))
    == ["red 0,0 2,0", "blue 2,0 0,0", "red 0,0 -1,0", "red 2,0 3,0"]
}

test "a pen that draws there only later doesn't stop a crossing" {
  red: Commands = [:forward(2), :back(3), :pen_up, :forward(3), :pen_down, :forward(1)]
  expect outline(drawn(4, red + [:pen("blue"), :back(3)]).without_retraces(3))
    == ["red 0,0 2,0 0,0 -1,0 2,0 3,0", "blue 3,0 0,0"]
}

fn red_lines_after(blue: Commands) -> List<Text> {
  red: Commands = [:restore, :forward(3), :back(3), :left(1), :forward(1)]
  outline(drawn(4, [Command<Text>.save, :pen("blue")] + blue + red).without_retraces(3))[1..]
}

test "another pen's step stops a crossing, even if it has since been covered" {
  expect red_lines_after([:forward(1)]) == ["red 0,0 3,0", "red 0,0 0,1"]
}

test "a pen that only meets a crossing doesn't stop it" {
  across: Commands = [:pen_up, :forward(1), :left(1), :back(1), :pen_down, :forward(2)]
  expect red_lines_after(across) == ["red 0,0 3,0 0,0 0,1"]
  expect red_lines_after([:back(2)]) == ["red 0,0 3,0 0,0 0,1"]
}

test "a pen that overlaps a crossing, but shares no whole step, doesn't stop it" {
  // Blue starts sqrt(2) along the x axis.
  detour: Commands = [:save, :pen_up, :left(1), :forward(1), :right(2), :forward(1), :left(1)]
  blue: Commands = [:pen_down, :pen("blue"), :forward(1), :restore]
  drawing = drawn(8, detour + blue + [:forward(3), :back(3), :left(2), :forward(1)])
  expect outline(drawing.without_retraces(3)) == ["blue 1.414,0 2.414,0", "red 0,0 3,0 0,0 0,1"]
}

test "another pen's crossing doesn't stop one, if both draw there only later" {
  blue: Commands = [:pen("blue")] + dashes
  drawing = drawn(4, dashes + blue + [:pen("red"), :forward(4), :pen("blue"), :back(4)])
  expect outline(drawing.without_retraces(2))
    == ["red 0,0 1,0 3,0 4,0", "blue 0,0 1,0 3,0 4,0", "red 1,0 3,0", "blue 3,0 1,0"]
}

test "each piece of a backward move is joined or not by what lies under its own gap" {
  dash: Commands = [:pen_up, :forward(1), :pen_down, :forward(1)]
  blue: Commands = [:pen("blue"), :back(1)]
  sweep: Commands = [:pen("red"), :pen_up, :forward(2), :pen_down, :back(5)]
  drawing = drawn(4, dash + dash + blue + sweep)
  expect outline(drawing.without_retraces(1))
    == ["red 1,0 2,0 3,0 4,0", "blue 4,0 3,0", "red 5,0 4,0", "red 3,0 2,0 1,0 0,0"]
  expect drawing.without_retraces().cost().lines == 6
}

test "a gap is crossed on a straight line that hundreds of pens share" {
  var artist = Turtle<Int>.new(4, 0)
  for pen in 0..300 { artist.run([:pen(pen), :forward(1)]) }
  artist.run([:back(1), :left(1), :forward(1)])
  expect artist.drawing.without_retraces().cost().lines == 301
  joined = outline(artist.drawing.without_retraces(1))
  expect joined.size == 300 and joined[299] == "299 299,0 300,0 299,0 299,1"
}

test "a crossing is a move like any other when retraces are removed again" {
  drawing = drawn(4, [:forward(1), :pen_up, :forward(2), :pen_down, :forward(1), :back(4)])
  joined = drawing.without_retraces(2)
  expect outline(joined) == ["red 0,0 1,0 3,0 4,0 3,0 1,0"]
  expect outline(joined.without_retraces()) == ["red 0,0 1,0 3,0 4,0"]
}

test "a pen that isn't equal to itself stops a crossing, and an equal pen doesn't" {
  (earlier, lines) = each((0.0 / 0.0, 4), (-0.0, 1))
  var artist = Turtle<F64>.new(4, earlier)
  artist.run([:forward(1), :pen(0.0), :back(1), :forward(3), :back(3), :left(1), :forward(1)])
  expect artist.drawing.without_retraces(3).cost().lines == lines
}

test "equal pens are joined under the first, and a pen that isn't equal to itself never is" {
  var artist = Turtle.new(4, 0.0)
  for pen in [-0.0, 0.0, 0.0 / 0.0, 0.0 / 0.0] {
    artist.run([:pen(pen), :save, :forward(1), :restore, :left(1)])
  }

  lines = artist.drawing.without_retraces(1).polylines()
  expect lines.map(line => line.points.size) == [4, 2, 2] and 1.0 / lines[0].pen < 0.0
}

test "the longest gap is exact at the limit of travel" {
  far = max_travel - 1
  heading = each(0..30)
  drawing = drawn(30, [:left(heading), :save, :forward(far), :restore, :left(7), :forward(1)])
  expect shapes(drawing.without_retraces(far - 1)) == ["red 1 open", "red 1 open"]
  for gap in [far, Int.max_value()] {
    expect shapes(drawing.without_retraces(gap)) == ["red 3 open"]
    expect shapes(drawing.without_retraces(gap).arranged().without_retraces(gap)).size == 1
  }
}

test "a gap can't be negative" { expect Gap.of(-1) is none }

// The pen that shows on each step of a drawing with 4 divisions, by the sum of the step's two ends.
fn picture(drawing: Drawing<Text>) -> Map<(Int, Int), Text> {
  var on_top = Map<(Int, Int), Text>()
  for line in drawing.polylines() {
    corners = line.points.map(point => (whole(point.x), whole(point.y)))
    var at = corners[0]
    for corner in corners {
      while at != corner {
        next = (at.0 + (corner.0 - at.0).sign(), at.1 + (corner.1 - at.1).sign())
        on_top[(at.0 + next.0, at.1 + next.1)] = line.pen
        at = next
      }
    }
  }

  on_top
}

fn whole(number: F64) -> Int {
  number.to_int() else panic("right angles give whole numbers")
}

test "each step has the same pen on top with a longest gap as with none" (seed: u32) {
  var rng = random.new(seed), commands = Commands()
  for _ in 0..20 {
    if rng.below(3) == 0 { commands.push(:pen(["red", "blue", "gold"][rng.below(3)])) }
    commands.extend([:save, :left(rng.below(4)), :pen_up, :forward(rng.below(8)), :pen_down])
    commands.extend([:forward(rng.below(9) - 4), :left(1), :forward(rng.below(2)), :restore])
    drawing = drawn(4, commands)
    for gap in [2, Int.max_value()] {
      expect picture(drawing.without_retraces(gap)) == picture(drawing.without_retraces())
    }
  }
}
