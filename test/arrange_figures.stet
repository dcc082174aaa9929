// Arranges a million moves as one figure, as scattered dashes and as hatching.

import random
import ./helpers/arranging { check_million }
import ./helpers/common { million }

fn main() {
  // The exact positions in these two are as large as they get in degrees.
  var rng = random.new(1)
  check_million("one figure", false, (1, 0), _ => [
    :forward(1 + rng.below(99)),
    :left(rng.below(360)),
  ])
  check_million("scattered dashes", false, (million, 2), number => [
    :pen(F64(number % 3)),
    :pen_up,
    :forward(4 + rng.below(99)),
    :left(rng.below(360)),
    :pen_down,
    :forward(3),
  ])

  // This would take hours under a simpler search for the nearest line.
  check_million("slanted hatching", true, (million, 0), number => {
    [:save, :pen_up, :left(135), :forward(number), :right(90), :pen_down, :back(million), :restore]
  })
}
