# Notes

## Open questions
None.

## Rules that must always hold
1. A path is called closed only when it ends exactly where it starts, however small the gap.
2. A figure that does close is called closed, and its last point is the same as its first.
3. Restoring brings back the position, the heading and the pen exactly as they were saved.
4. Removing retraced steps never loses a step that was drawn, and never adds one.
5. Removing retraced steps never lets one pen stand in for another.
6. A motif is back at its start after the number of repetitions that I'm told, and no sooner.
7. Every point of a polyline is inside its bounds.
8. Arranging keeps every move exactly as often as it was drawn, at its exact place and with its pen,
   and adds none.
9. Arranging joins lines only at exactly the same place.
10. In an arranged drawing, each pen is picked up once, and draws the fewest lines possible.
11. Every move that's kept with no longest gap is still there with one, in the same order and
    direction.
12. No crossing is longer than the longest gap that I gave.
13. A program that imports the package can be released, with any type of pen and no extra step.
14. Each whole step has the same pen on top with a longest gap as with none.

## Other rules
- A polyline ends only where the next move that's drawn starts somewhere else or has another pen.
- Moves in the same direction aren't merged, so each keeps its point, as a stitch needs.
- A move of no steps draws nothing, not even a dot.
- A negative move or turn goes the other way.
- A turtle that hasn't moved is closed, and so is one that a restore has taken back to its start.
- Saves last from one run to the next, and one that's never restored isn't an error.
- A motif can't restore a state that it didn't save.
- When a command fails, what the commands before it did stays done, even inside a repeat.
- Moves with the pen up count toward the limit on travel, and a restore doesn't give any back.
- Back at its start includes the heading, so a closed triangle without its last turn takes 3
  repetitions, not 1.
- The first copy of a retraced step stays. So red, then blue, then red again leaves blue on top.
- Only whole steps are retraced. Overlapping moves that share none both stay whole.
- Removing retraces can split a polyline, and the pieces of a closed one may be open.
- With a longest gap, the pen stays down from a line to the very next one if their pens are equal,
  one move of no more than that many steps leads exactly from the one to the other, and an equal pen
  draws every step of that move somewhere in the drawing, earlier or later.
- The pen lifts if a pen that isn't equal drew any whole step of the crossing earlier, even one that
  has since been covered. Only the turtle's own moves count for that, and not other crossings.
- A crossing is one move of its own, forward or back. None comes before the first line or after the
  last, and a joined line is called closed like any other.
- A pen that isn't equal to itself, such as a NaN, gives each move its own polyline, and never
  retraces. Each of its moves counts as a pen of its own, in arranging and in the pen changes, and
  naming it to go first does nothing.
- A pen's own `equals` has to be consistent: two pens that equal a third equal each other. If it
  isn't, as with a tolerance, a line may count as any one of the earlier pens that it equals.
- Where equal pens such as 0.0 and -0.0 share a polyline, it has the first of them. After arranging,
  all of their lines have the one that drew first, whichever was named.
- Arranged pens come in the order that they first drew, after any that are named to go first. A
  named pen that drew nothing, or is named again, is ignored.
- Arranging may reorder moves, and reverse them unless direction is kept. It never cuts or merges
  them, and two meet only where an end of one is exactly an end of the other.
- An arranged pen's next line is the one that can be started nearest to the machine, which begins at
  (0, 0) and stays put during a pen change. An open line starts at either end, or at its beginning
  if direction is kept, and a closed one at any point. Ties go the same way every time.
- Pen-up travel runs from (0, 0) to the first line, and between lines, with no trip home. Picking up
  the first pen isn't a change.
