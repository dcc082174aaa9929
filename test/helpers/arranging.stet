// Draws a million moves in degrees, arranges them, and checks the totals.

import turtle { Command, Turtle }
import ./common { WrongAnswer, million }

// `draw` gives the commands for each move. `expected` is the lines and the pen changes afterward.
pub fn check_million(
  figure: Str,
  keep_direction: Bool,
  expected: (Int, Int),
  draw: fn(Int) -> List<Command<F64>>,
) {
  var artist = Turtle<F64>.new(360, 0.0)
  for number in 0..million { artist.run(draw(number)) }

  arranged = artist.drawing.arranged(keep_direction: keep_direction)
  cost = arranged.cost()
  moves = arranged.polylines().sum(line => line.points.size - 1)
  if (cost.lines, cost.pen_changes) != expected or moves != million { fail WrongAnswer { figure } }
}
