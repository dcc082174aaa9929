// What several test files share: short ways to make a turtle or a position, and to read a drawing.

import ./exact { Circle, Move, Position }
import ./turtle { Command, Divisions, Drawing, Turtle }

pub type Commands = List<Command<Text>>

// A turtle that has started in this pen, and carried out the commands.
pub fn after_starting_in<Pen: Owned + Copy + Equal>(
  pen: Pen,
  divisions: Divisions,
  commands: [Command<Pen>],
) -> Turtle<Pen> {
  var artist = Turtle<Pen>.new(divisions, pen)
  artist.run(commands)
  artist
}

pub fn after(divisions: Divisions, commands: [Command<Text>]) -> Turtle<Text> {
  after_starting_in<Text>("red", divisions, commands)
}

pub fn drawn(divisions: Divisions, commands: [Command<Text>]) -> Drawing<Text> {
  after(divisions, commands).drawing
}

// Where some moves lead from the origin. Each is given as its direction and its steps.
pub fn walk(divisions: Divisions, moves: [(Int, Int)]) -> Position {
  circle = Circle.new(divisions)
  var position = Position.origin()
  for (direction, steps) in moves {
    position = circle.moved(position, Move { direction: circle.turned(0, direction), steps })
  }

  position
}

// Each line's pen and points, and whether it's closed, as in "red 0,0 2,0 0,0 closed".
pub fn outline<Pen: Owned + Copy + Equal + Shown>(drawing: Drawing<Pen>) -> List<Text> {
  drawing.polylines().map(line => {
    points = line.points.map(point => "{coordinate(point.x)},{coordinate(point.y)}").join(" ")
    "{line.pen} {points}{if line.is_closed { " closed" } else { "" }}"
  })
}

// Only a number that's exactly whole has no decimals, so one that's a little off can't pass for it.
fn coordinate(number: F64) -> Text {
  if number == number.round() { "{number}" } else { number.to_fixed(3) }
}

// Each line's pen, its number of moves, and whether it's closed, as in "red 4 open". That leaves
// out the floats, which are coarse far from the origin.
pub fn shapes<Pen: Owned + Copy + Equal + Shown>(drawing: Drawing<Pen>) -> List<Text> {
  drawing.polylines().map(line => {
    "{line.pen} {line.points.size - 1} {if line.is_closed { "closed" } else { "open" }}"
  })
}
