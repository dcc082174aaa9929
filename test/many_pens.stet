// Draws in very many pens. Going round them again and again should add little to the time for going
// round once, and a pen that isn't equal to itself shouldn't be searched for.

import random
import turtle { Drawing, Turtle }
import ./helpers/arranging { check_million }
import ./helpers/common { WrongAnswer, million }
import ./helpers/timing { limited, time_of }

fn staircase(moves: Int, pens: Int) -> Drawing<Int> {
  var artist = Turtle<Int>.new(360, 0)
  for number in 0..moves {
    artist.run([:pen(number % pens), :forward(1), :left(if number % 2 == 0 { 90 } else { -90 })])
  }

  artist.drawing
}

fn check_gradient() {
  (one_round, few_pens) = (staircase(50_000, 50_000), staircase(million, 10))
  usual = time_of(() => { _ = (one_round.arranged(), few_pens.arranged().cost()) })

  gradient = staircase(million, 50_000)
  cost = limited("a gradient", usual * 4, () => gradient.arranged().cost())
  if (cost.lines, cost.pen_changes) != (million, 49_999) {
    fail WrongAnswer { figure: "a gradient" }
  }
}

// Long names that differ only at their ends are slow to compare, so a small drawing shows how often
// that's done.
type SlowPen = Frozen<Text>

const pen_count = 400

fn shuffled_pens(edit rng: random.Rng) -> List<Int> {
  var pens = List.filled_by(pen_count, number => Int(number))
  rng.shuffle(edit pens)
  pens
}

// All the pens, and perhaps all of them again, backward or in another order. Each may draw several
// lines, and the same few others may come between every two.
fn random_round(edit rng: random.Rng) -> List<Int> {
  there = shuffled_pens(edit rng)
  back = match rng.below(3) {
    0 => List<Int>()
    1 => there.reversed()
    else => shuffled_pens(edit rng)
  }

  between = List.filled_by(rng.below(4), _ => pen_count + rng.below(2))
  (there + back).flat_map(pen => List.filled(1 + rng.below(2), pen) + between)
}

// They're all on one straight line, where removing retraces has to tell the pens apart too.
fn dashes(pens: [Int]) -> Drawing<SlowPen> {
  names = List.filled_by(pen_count + 2, number => Frozen.of(number.zero_pad(8000)))
  var artist = Turtle<SlowPen>.new(4, names[0])
  for number in pens {
    artist.run([:pen(names[number]), :pen_down, :forward(1), :pen_up, :forward(1)])
  }

  artist.drawing
}

fn repeated(round: [Int], times: Size) -> List<Int> { List.filled(times, copy round).join([]) }

fn check_rounds(seed: Int) {
  var rng = random.new(seed)
  (legend, round) = (shuffled_pens(edit rng), random_round(edit rng))
  pens = legend + repeated(round, 100)
  (many, few) = (dashes(pens), dashes(legend + repeated(round, 3)))
  plain = dashes(pens.map(pen => pen % 2))

  to_arrange = time_of(() => { _ = (few.arranged(), plain.arranged().cost()) })
  arranged = limited("arranging {seed}", to_arrange * 4, () => many.arranged().cost())

  to_tidy = time_of(() => {
    _ = (few.without_retraces(), plain.without_retraces().cost())
  })

  tidy = limited("retraces {seed}", to_tidy * 4, () => many.without_retraces().cost())

  if (arranged.lines, arranged.pen_changes) != (pens.size, Set.of(pens).size - 1)
      or tidy != many.cost() {
    fail WrongAnswer { figure: "rounds {seed}" }
  }
}

fn main() {
  for seed in 0..12 { check_rounds(seed) }
  check_gradient()
  check_million("a pen for each move", false, (million, million - 1), _ => [
    :pen(0.0 / 0.0),
    :forward(1),
  ])
}
