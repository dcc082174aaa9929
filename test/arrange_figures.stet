// Arranges a million moves whose exact positions are as large as they get in degrees.

import random
import ./helpers/arranging { check_million }
import ./helpers/common { million }

fn main() {
  var rng = random.new(1)
  check_million("one figure", false, (1, 0), _ => [
    :forward(1 + rng.below(99)),
    :left(rng.below(360)),
  ])
  check_million("scattered dashes", false, (million, 2), number => [
    :pen(F64(number % 3)),
    :pen_up,
    :forward(4 + rng.below(99)),
    :left(rng.below(360)),
    :pen_down,
    :forward(3),
  ])
}
