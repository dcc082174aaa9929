// Runs drawings of a real size, in the shapes that would be slow under a simpler design.

import turtle { Command, Drawing, Turtle }
import ./helpers/common { WrongAnswer }

fn count_moves(drawing: Drawing<Int>) -> Int {
  drawing.polylines().sum(line => line.points.size - 1)
}

// `expected` says whether the turtle comes back, and how many moves are left without retraces.
fn check(
  figure: Str,
  divisions: turtle.Divisions,
  commands: [Command<Int>],
  expected: (Bool, Int),
) {
  var artist = Turtle<Int>.new(divisions, 0)
  artist.run(commands)
  found = (artist.is_closed(), count_moves(artist.drawing.without_retraces()))
  if found != expected { fail WrongAnswer { figure } }

  bounds = artist.drawing.bounds() else fail WrongAnswer { figure }
  if not bounds.contains(artist.point()) { fail WrongAnswer { figure } }
}

fn main() {
  check("many laps", 360, [:repeat(360 * 1000, [:forward(1), :left(1)])], (true, 360))
  check("a large prime", 1009, [:repeat(1009, [:forward(1), :right(1)])], (true, 1009))
  check("seconds of arc", 1_296_000, [:repeat(1296, [:forward(1), :left(1000)])], (true, 1296))

  rosette: List<Command<Int>> = [:repeat(100_000, [:forward(1), :left(6)]), :left(7)]
  if Turtle<Int>.new(360, 0).repetitions_to_close(rosette) != 360 {
    fail WrongAnswer { figure: "a long motif" }
  }

  // The dashes go down the line, and then one move fills all the gaps.
  dashes: Command<Int> = :repeat(200_000, [:pen_down, :back(1), :pen_up, :back(1)])
  check("dashes", 4, [dashes, :pen_down, :forward(400_000)], (true, 400_000))

  // Each sweep goes over all the earlier ones, and adds a step.
  sweeps =
    List.filled_by(200_000, i => Command<Int>.forward(if i % 2 == 0 { i + 1 } else { -i - 1 }))
  check("sweeps", 4, sweeps, (false, 200_000))
}
