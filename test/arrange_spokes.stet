// Arranges spokes, which would take hours under a simpler search for the nearest line.

import random
import turtle { Command, Drawing, Turtle }
import ./helpers/arranging { check_million }
import ./helpers/common { WrongAnswer, million }
import ./helpers/timing { limited, time_of }

fn check_spokes_in_degrees() {
  check_million("spokes", false, (million / 2, 0), number => {
    [:save, :forward(1 + number), :restore, :left(1)]
  })

  check_million("equal spokes", true, (million, 0), _ => [:save, :forward(100), :restore, :left(1)])

  // After each of these, the machine is as near to 360 starts as to one.
  check_million("inward spokes", true, (million, 0), number => {
    length = million + number / 360
    [:pen_up, :forward(length), :pen_down, :back(length), :left(1)]
  })
}

const spokes = 100_000

// Each of these long spokes ends near the center. With direction kept, all the starts that are left
// are almost equally far from there.
fn check_ring() {
  var artist = Turtle<Int>.new(spokes, 0)
  spoke: List<Command<Int>> = [
    :save,
    :pen_up,
    :forward(million),
    :pen_down,
    :back(million - 1),
    :restore,
    :left(1),
  ]
  artist.run([:repeat(spokes, spoke)])

  usual = time_of(() => { _ = artist.drawing.arranged().cost() })
  cost = limited("a ring", usual * 20, () => artist.drawing.arranged(keep_direction: true).cost())
  if (cost.lines, cost.pen_changes) != (spokes, 0)
      or (cost.travel - 99_999_900_001.0).abs() > 0.01 {
    fail WrongAnswer { figure: "a ring" }
  }
}

// A wheel anywhere, of any size, whose rim may be ragged. Its spokes stop short of the center or go
// past it, by the same distance or by different ones, and may end in a hook.
fn random_wheel(edit rng: random.Rng, count: Int) -> Drawing<Int> {
  var artist = Turtle<Int>.new(count, 0)
  artist.run([:pen_up, :left(rng.below(count)), :forward(rng.below(100 * million))])
  radius = million * 10.pow(rng.below(4))
  (rim, hub, hook) = ([1, 3, 1000][rng.below(3)], [1, 10][rng.below(2)], [0, 0, 3][rng.below(3)])
  miss = [-20, -1, 1, 20][rng.below(4)]
  for _ in 0..count {
    length = radius + rng.below(rim)
    artist.run([:save, :forward(length), :pen_down, :back(length - miss * (1 + rng.below(hub)))])
    artist.run([:left(rng.below(count)), :forward(hook), :restore, :left(1)])
  }

  artist.drawing
}

fn check_wheel(seed: Int) {
  var rng = random.new(seed)
  count = 1 << 16
  wheel = random_wheel(edit rng, count)
  usual = time_of(() => { _ = wheel.arranged().cost() })
  cost = limited("wheel {seed}", usual * 20, () => wheel.arranged(keep_direction: true).cost())
  if cost.lines != count { fail WrongAnswer { figure: "wheel {seed}" } }
}

fn main() {
  for seed in 0..12 { check_wheel(seed) }
  check_ring()
  check_spokes_in_degrees()
}
