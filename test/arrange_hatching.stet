// Arranges hatching, which would take hours under a simpler search for the nearest line.

import ./helpers/arranging { check_million }
import ./helpers/common { million }

fn main() {
  check_million("slanted hatching", true, (million, 0), number => {
    [:save, :pen_up, :left(135), :forward(number), :right(90), :pen_down, :back(million), :restore]
  })
}
