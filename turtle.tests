import random
import ./helpers { after, outline }

test "left is counterclockwise, and negative numbers go the other way" {
  turtle =
    after(360, [:forward(3), :left(90), :forward(2), :right(90), :back(1), :left(-450), :back(-7)])
  expect outline(turtle.drawing) == ["red 0,0 3,0 3,2 2,2 2,-5"]
  expect turtle.state.heading == 270 and turtle.point() == Point { x: 2.0, y: -5.0 }
}

test "a raised pen leaves a gap, even if it's changed" {
  turtle = after(4, [:forward(1), :pen_up, :pen("blue"), :forward(1), :pen_down, :forward(1)])
  expect outline(turtle.drawing) == ["red 0,0 1,0", "blue 2,0 3,0"]
}

test "a line isn't broken by commands that change nothing" {
  turtle = after(4, [:forward(1), :pen_up, :pen_down, :pen("blue"), :pen("red"), :forward(1)])
  expect outline(turtle.drawing) == ["red 0,0 1,0 2,0"]
}

test "a polygon closes with its last side, to the last bit" {
  sides = each(2, 3, 5, 7, 17, 360, 1001)
  var turtle = after(sides, [:repeat(sides - 1, [:forward(100), :left(1)])])
  expect not turtle.is_closed() and not turtle.drawing.polylines()[0].is_closed
  turtle.run([:forward(100)])
  [line] = turtle.drawing.polylines() else panic("a polygon is one line")
  expect turtle.is_closed() and line.is_closed
  expect line.points.size == sides + 1 and line.points[0] == line.points[sides]
}

test "a path that misses by less than a float can show isn't closed" {
  side = 1_311_738_121
  turtle =
    after(8, [:left(1), :forward(side), :right(2), :forward(side), :left(1), :back(1_855_077_841)])
  expect turtle.point().x.abs() < 1e-6 and turtle.point().y == 0.0
  expect not turtle.is_closed() and not turtle.drawing.polylines()[0].is_closed
}

test "repeats nest, and may run no times" {
  turtle = after(4, [:repeat(2, [:repeat(2, [:forward(1)]), :repeat(0, [:back(9)]), :left(1)])])
  expect outline(turtle.drawing) == ["red 0,0 1,0 2,0 2,1 2,2"]
}

data Thread { color: Text, width: F64 }

test "a pen can be a record with a float in it" {
  var turtle = Turtle.new(4, Thread { color: "red", width: 0.5 })
  turtle.run([:forward(1), :pen(Thread { color: "red", width: 1.5 }), :forward(1)])
  expect turtle.drawing.polylines().map(line => line.pen.width) == [0.5, 1.5]
}

test "any Int is a turn" {
  turn = each(Int.min_value(), Int.max_value())
  expect after(7, [:left(turn)]).state.heading == turn.floor_mod(7)
  expect after(7, [:left(turn), :right(turn)]).state.heading == 0
}

test "a move that goes too far is refused, and what came before it stays" {
  var turtle = after(4, [:forward(max_travel - 2)])
  steps = each(2, -2, Int.max_value(), Int.min_value())
  expect turtle.run([:back(1), :back(steps), :left(1)]) fails :too_far
  expect turtle.state == after(4, [:forward(max_travel - 3)]).state
  expect turtle.drawing.polylines()[0].points.size == 3
  expect turtle.run([:forward(1)]) succeeds
}

test "repeats that are nested too deeply are refused" {
  var commands: List<Command<Text>> = [:forward(1)]
  for _ in 0..max_nesting { commands = [:repeat(1, commands)] }
  expect after(4, commands).point().x == 1.0
  expect after(4, [:repeat(1, commands)]) fails :too_deep
}

test "a run stops at max_commands, even in a repeat that does nothing" {
  var turtle = after(4, [])
  square: List<Command<Text>> = [:repeat(4, [:forward(1), :left(1)])]
  expect turtle.run(square, max_commands: 13) succeeds
  expect turtle.run(square, max_commands: 12) fails :too_many_commands
  expect turtle.is_closed() and turtle.state.heading == 3
  endless: List<Command<Text>> = [:repeat(1 << 50, [])]
  expect turtle.run(endless, max_commands: 1000) fails :too_many_commands
  expect turtle.repetitions_to_close(endless, max_commands: 1000) fails :too_many_commands
}

test "a repeat of no times counts as one command, and what it holds is never reached" {
  var nested: List<Command<Text>> = [:restore]
  for _ in 0..200 { nested = [:repeat(1, nested)] }
  commands: List<Command<Text>> = [:repeat(0, nested), :forward(1)]
  var allowed = after(4, []), stopped = after(4, [])
  expect allowed.run(commands, max_commands: 2) succeeds
  expect allowed.point() == Point { x: 1.0, y: 0.0 }
  expect stopped.run(commands, max_commands: 1) fails :too_many_commands
  expect stopped.point() == Point { x: 0.0, y: 0.0 }
}

test "a problem names the limit that was reached" {
  expect "{Problem.too_far}".contains("1,000,000,000,000,000,000 steps")
  expect "{Problem.too_deep}".contains("128 deep")
  expect "{Problem.too_many_commands}".contains("max_commands")
}

test "restoring brings back the position, the heading and the pen, up or down" {
  lift = each(Command<Text>.pen_up, :pen_down)
  var turtle = after(7, [:left(2), :forward(3), :left(1), lift, :save])
  before = turtle.state
  turtle.run([:forward(5), :right(6), :pen("blue"), each(:pen_up, :pen_down), :restore])
  expect turtle.state == before
}

test "restoring works in the middle of a list, at every depth of repeats" {
  lift = each(Command<Text>.pen_up, :pen_down)
  start: List<Command<Text>> = [:left(2), :forward(3), lift]
  detour: List<Command<Text>> = [:forward(5), :right(6), :pen("blue"), each(:pen_up, :pen_down)]
  var commands = start + [:save] + detour + [:restore, :forward(1)]
  for _ in 0..=max_nesting {
    expect after(7, commands).state == after(7, start + [:forward(1)]).state
    commands = [:repeat(1, commands)]
  }
}

test "branches nest, and nothing is drawn on the way back from one" {
  twig: List<Command<Text>> = [:save, :pen("green"), :right(1), :forward(1), :restore]
  branch = [Command<Text>.save, :left(1), :forward(2)] + twig + [:forward(1), :restore]
  turtle = after(4, [Command<Text>.forward(5)] + branch + [:forward(5)])
  expect outline(turtle.drawing)
    == ["red 0,0 5,0 5,2", "green 5,2 6,2", "red 5,2 5,3", "red 5,0 10,0"]
}

test "a state can be saved in one repeat, and restored in another" {
  turtle = after(4, [:repeat(3, [:save, :forward(1)]), :repeat(2, [:restore])])
  expect turtle.point().x == 1.0
}

test "each restore brings back its own save, as deep branches grow and shrink" (seed: u32) {
  var rng = random.new(seed), saved = List<State<Text>>()
  var turtle = after([1, 7, 30, 360, 1_296_000][rng.below(5)], [])
  for _ in 0..8 {
    for _ in 0..rng.below(3 * most_unpacked) {
      saved.push(turtle.state)
      turtle.run([
        :save,
        :pen("{rng.below(3)}"),
        if rng.below(2) == 0 { :pen_up } else { :pen_down },
      ])
      turtle.run([:repeat(rng.below(3), [:forward(rng.below(7) - 3), :left(rng.below(1 << 21))])])
    }

    for _ in 0..rng.below(saved.size + 1) {
      turtle.run([:restore])
      expect turtle.state == saved.pop()
    }
  }
}

test "packed saves are restored at the limit of travel" {
  var turtle = after(30, [:left(each(0..30)), :forward(max_travel / 3)])
  before = turtle.state
  turtle.run([:save, :back(max_travel / 3 * 2), :repeat(2 * most_unpacked, [:save])])
  turtle.run([:repeat(2 * most_unpacked + 1, [:restore])])
  expect turtle.state == before
}

test "a copy of a turtle has saves of its own, even those that are packed" {
  var turtle = after(4, [:repeat(20, [:save, :forward(1)])])
  var twin = copy turtle
  twin.run([:repeat(20, [:restore])])
  expect twin.is_closed()
  expect twin.run([:restore]) fails :nothing_saved
  expect turtle.point() == Point { x: 20.0, y: 0.0 }
  turtle.run([:repeat(15, [:restore])])
  expect turtle.point() == Point { x: 5.0, y: 0.0 }
}

test "a state can be restored only once" {
  var turtle = after(4, [:save, :restore, :forward(1)])
  before = turtle.state
  expect turtle.run([:restore]) fails :nothing_saved
  expect turtle.state == before
}

fn repetitions(divisions: Divisions, motif: List<Command<Text>>) -> Int? {
  after(divisions, []).repetitions_to_close(motif)
}

test repetitions {
  360, [:forward(1), :right(144)]               => 5
  360, [:forward(1), :left(7)]                  => 360
  360, [:forward(1), :left(180)]                => 2
  360, [:left(90)]                              => 4
  360, []                                       => 1
  360, [:repeat(4, [:forward(1), :left(90)])]   => 1
  360, [:save, :forward(1), :left(1), :restore] => 1
  360, [:save, :forward(1), :left(90)]          => 4
  360, [:forward(1), :left(90), :forward(1), :right(90)] => none
  1, [:forward(1), :left(1)]                    => none
  3, [:forward(1), :left(1), :forward(1), :left(1), :forward(1)] => 3
}

test "repetitions don't depend on where the turtle is, or on what it has saved" {
  turtle = after(6, [:forward(2), :left(1), :save])
  expect turtle.repetitions_to_close([:forward(1), :left(2)]) == 3
  expect turtle.repetitions_to_close([:forward(1), :back(1)]) == 1
  expect turtle.repetitions_to_close([:restore]) fails :nothing_saved
}

type FewDivisions = Int where 1 <= it <= 30

test "a motif first comes back after the repetitions that it's said to need" (
  divisions: FewDivisions,
  sides: [(i8, i8)],
) {
  motif = sides.flat_map(((steps, turn)) => [Command<Text>.forward(steps), :left(turn)])
  var turtle = after(divisions, []), first_return: Int? = none
  for count in 1..=2 * divisions {
    turtle.run(motif)
    if turtle.is_closed() and turtle.state.heading == 0 {
      first_return = count
      break
    }
  }

  expect repetitions(divisions, motif) == first_return
}
