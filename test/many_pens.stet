// Goes round many pens again and again, which should add little to the time for going round once,
// whatever the order of a round.

import random
import turtle { Drawing, Turtle }
import ./helpers/common { WrongAnswer }
import ./helpers/timing { limited, time_of }

// Long names that differ only at their ends are slow to compare, so a small drawing shows how often
// that's done.
type SlowPen = Frozen<Text>

const pen_count = 400

fn shuffled_pens(edit rng: random.Rng) -> List<Int> {
  var pens = List.filled_by(pen_count, number => Int(number))
  rng.shuffle(edit pens)
  pens
}

// All the pens, and perhaps all of them again, backward or in another order. Each may draw several
// lines, and the same few others may come between every two.
fn random_round(edit rng: random.Rng) -> List<Int> {
  there = shuffled_pens(edit rng)
  back = match rng.below(3) {
    0 => List<Int>()
    1 => there.reversed()
    else => shuffled_pens(edit rng)
  }

  between = List.filled_by(rng.below(4), _ => pen_count + rng.below(2))
  (there + back).flat_map(pen => List.filled(1 + rng.below(2), pen) + between)
}

// They're all on one straight line, where removing retraces has to tell the pens apart too.
fn dashes(pens: [Int]) -> Drawing<SlowPen> {
  names = List.filled_by(pen_count + 2, number => Frozen.of(number.zero_pad(8000)))
  var artist = Turtle<SlowPen>.new(4, names[0])
  for number in pens {
    artist.run([:pen(names[number]), :pen_down, :forward(1), :pen_up, :forward(1)])
  }

  artist.drawing
}

fn repeated(round: [Int], times: Size) -> List<Int> { List.filled(times, copy round).join([]) }

fn check_rounds(seed: Int) {
  var rng = random.new(seed)
  (legend, round) = (shuffled_pens(edit rng), random_round(edit rng))
  pens = legend + repeated(round, 100)
  (many, few) = (dashes(pens), dashes(legend + repeated(round, 3)))
  plain = dashes(pens.map(pen => pen % 2))

  to_arrange = time_of(() => { _ = (few.arranged(), plain.arranged().cost()) })
  arranged = limited("arranging {seed}", to_arrange * 4, () => many.arranged().cost())

  to_tidy = time_of(() => {
    _ = (few.without_retraces(), plain.without_retraces().cost())
  })

  tidy = limited("retraces {seed}", to_tidy * 4, () => many.without_retraces().cost())

  if (arranged.lines, arranged.pen_changes) != (pens.size, Set.of(pens).size - 1)
      or tidy != many.cost() {
    fail WrongAnswer { figure: "rounds {seed}" }
  }
}

fn main() {
  for seed in 0..12 { check_rounds(seed) }
}
