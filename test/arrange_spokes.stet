// Arranges a million moves in the shapes that would take hours under a simpler search.

import ./helpers/arranging { check, million }

fn main() {
  check("spokes", false, (million / 2, 0), number => {
    [:save, :forward(1 + number), :restore, :left(1)]
  })

  check("equal spokes", true, (million, 0), _ => [:save, :forward(100), :restore, :left(1)])

  // After each of these, the machine is as near to 360 starts as to one.
  check("inward spokes", true, (million, 0), number => {
    length = million + number / 360
    [:pen_up, :forward(length), :pen_down, :back(length), :left(1)]
  })

  check("slanted hatching", true, (million, 0), number => {
    [:save, :pen_up, :left(135), :forward(number), :right(90), :pen_down, :back(million), :restore]
  })

  check("a pen for each move", false, (million, million - 1), _ => [:pen(0.0 / 0.0), :forward(1)])
}
