// Arranges long spokes with their direction kept. Each ends near the center, and from there all the
// starts that are left are almost equally far away.

import turtle { Command, Turtle }
import ./helpers/arranging { WrongAnswer, million }
import ./helpers/timing { limited, time_of }

const spokes = 100_000

fn check_ring() {
  var artist = Turtle<Int>.new(spokes, 0)
  spoke: List<Command<Int>> = [
    :save,
    :pen_up,
    :forward(million),
    :pen_down,
    :back(million - 1),
    :restore,
    :left(1),
  ]
  artist.run([:repeat(spokes, spoke)])

  usual = time_of(() => { _ = artist.drawing.arranged().cost() })
  cost = limited("a ring", usual * 20, () => artist.drawing.arranged(keep_direction: true).cost())
  if (cost.lines, cost.pen_changes) != (spokes, 0)
      or (cost.travel - 99_999_900_001.0).abs() > 0.01 {
    fail WrongAnswer { figure: "a ring" }
  }
}

fn main() { check_ring() }
