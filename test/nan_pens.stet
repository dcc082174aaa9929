// Arranges moves in a pen that isn't equal to itself, so that each has a pen of its own.

import ./helpers/arranging { check_million }
import ./helpers/common { million }

fn main() {
  check_million("a pen for each move", false, (million, million - 1), _ => [
    :pen(0.0 / 0.0),
    :forward(1),
  ])
}
