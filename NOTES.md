# Notes

## Open questions
None.

## Rules that must always hold
1. A path is called closed exactly when it ends where it starts, with no gap however small. Its last
   point is then the same as its first.
2. Restoring brings back the position, the heading and the pen exactly as they were saved.
3. Removing retraces leaves each pen with just the steps that it drew. None is lost, added or handed
   to another pen.
4. A motif is back at its start after the number of repetitions that I'm told, and no sooner.
5. Every point of a polyline is inside its bounds.
6. A longest gap only adds crossings, and none is longer than the gap that I gave. Every move that's
   kept without one is still there, in the same order and direction, and each whole step has the
   same pen on top.
7. Arranging keeps every move exactly as often as it was drawn, at its exact place and with its pen.
   It adds none, and joins lines only at exactly the same place.
8. In an arranged drawing, each pen is picked up once, and draws the fewest lines possible.
9. A program that imports the package can be released, with any type of pen and no extra step.

## Other rules
- Moves in the same direction aren't merged, so each keeps its point, as a stitch needs.
- A move of no steps draws nothing, not even a dot.
- A negative move or turn goes the other way.
- A turtle that hasn't moved is closed, and so is one that a restore has taken back to its start.
- Saves last from one run to the next, and one that's never restored isn't an error.
- When a command fails, what the commands before it did stays done, even inside a repeat.
- Moves with the pen up count toward the limit on travel, and a restore doesn't give any back.
- Removing retraces can leave the pieces of a closed polyline open.
- Only the turtle's own moves can stop a crossing, and another pen's crossing never does.
- No crossing comes before the first line or after the last.
- A pen that isn't equal to itself, such as a NaN, gives each move its own polyline, and never
  retraces. Each of its moves counts as a pen of its own, in arranging and in the pen changes, and
  naming it to go first does nothing.
- Where equal pens such as 0.0 and -0.0 share a polyline, it has the first of them. After arranging,
  all of their lines have the one that drew first, whichever was named.
- In arranging, the machine stays put during a pen change, and a tie for the nearest line goes the
  same way every time.
