// Crosses gaps in drawings of a real size, in the shapes that would take hours if the steps or the
// directions were tried one by one.

import turtle { Command, Turtle }
import ./helpers/common { WrongAnswer, million }

// `expected` is the lines and the moves that are left, when no gap is too long.
fn check(figure: Str, divisions: turtle.Divisions, commands: [Command<Int>], expected: (Int, Int)) {
  var artist = Turtle<Int>.new(divisions, 0)
  artist.run(commands)
  lines = artist.drawing.without_retraces(longest_gap: Int.max_value()).polylines()
  if (lines.size, lines.sum(line => line.points.size - 1)) != expected {
    fail WrongAnswer { figure }
  }
}

fn main() {
  spoke: List<Command<Int>> = [:save, :forward(million * 100_000), :restore, :left(1)]
  check("long spokes", 1 << 21, [:repeat(million, spoke)], (1, 2 * million - 1))

  // No gap is in a direction of this circle, where a step can have a million terms.
  tooth: List<Command<Int>> = [:save, :left(1), :forward(1), :restore, :pen_up, :forward(1)]
  check("a comb", 1_000_003, [:repeat(100_000, tooth + [:pen_down])], (100_000, 100_000))

  dash: List<Command<Int>> = [:forward(1), :pen_up, :forward(million), :pen_down]
  check("dashes", 360, [:left(7), :repeat(million / 2, dash)], (million / 2, million / 2))

  // One move fills in all the gaps, so the dashes can be joined, and then so can the fillings.
  filled: List<Command<Int>> = [:repeat(100_000, dash), :back(100_000 * (million + 1))]
  check("filled dashes", 360, filled, (1, 2 * 200_000 - 1))
}
