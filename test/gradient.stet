// Goes round 50,000 pens twenty times, which should add little to the time for going round once.

import turtle { Drawing, Turtle }
import ./helpers/common { WrongAnswer, million }
import ./helpers/timing { limited, time_of }

fn staircase(moves: Int, pens: Int) -> Drawing<Int> {
  var artist = Turtle<Int>.new(360, 0)
  for number in 0..moves {
    artist.run([:pen(number % pens), :forward(1), :left(if number % 2 == 0 { 90 } else { -90 })])
  }

  artist.drawing
}

fn main() {
  (one_round, few_pens) = (staircase(50_000, 50_000), staircase(million, 10))
  usual = time_of(() => { _ = (one_round.arranged(), few_pens.arranged().cost()) })

  gradient = staircase(million, 50_000)
  cost = limited("a gradient", usual * 4, () => gradient.arranged().cost())
  if (cost.lines, cost.pen_changes) != (million, 49_999) {
    fail WrongAnswer { figure: "a gradient" }
  }
}
