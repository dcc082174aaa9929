# Notes

## Open questions
- **Which copy of a retraced step stays?** The first. So if a step is drawn in red, then in blue and
  then in red again, red and blue both stay, but blue ends up on top.
- **Does "back to its start" include the heading?** Here it does, since only then does the next
  repetition go over the first. A closed triangle without its last turn takes 3 repetitions, not 1.
- **Is every overlap a retrace?** Only one that repeats whole steps, so `forward(5), back(2)` loses
  its last two. Two moves on one line that start an irrational distance apart, such as the square
  root of 2, share no step, and both stay whole.
- **How fine a curve has to be rid of retraces?** Memory grows with the moves times the directions
  in use, so a polygon with 100,000 sides can exhaust it (README.md has figures). Positions that
  share their parts would mend that, but the exact arithmetic and its proofs would be rewritten.
- **Must a pen only have `==`?** Here it does, as the spec allows any type, so pens on one line are
  compared in pairs. A second call, for pens that can be a map's key, would avoid that.
- **Should positions on different circles be comparable?** Here `==` ignores the circle, so a step
  at 1 degree equals one at 1 quarter turn. If a position held its divisions, those would differ,
  but so would the same place on two circles, and `Position.origin()` would need an argument.

## Rules that must always hold
1. A path is called closed only when it ends exactly where it starts, however small the gap.
2. A figure that does close is called closed, and its last point is the same as its first.
3. Restoring brings back the position, the heading and the pen exactly as they were saved.
4. Removing retraced steps never loses a step that was drawn, and never adds one.
5. Removing retraced steps never lets one pen stand in for another.
6. A motif is back at its start after the number of repetitions that I'm told, and no sooner.
7. Every point of a polyline is inside its bounds.

## Other rules
- A polyline ends only where the next move that's drawn starts somewhere else or has another pen.
- Moves in the same direction aren't merged, so each keeps its point, as a stitch needs.
- A move of no steps draws nothing, not even a dot.
- A negative move or turn goes the other way.
- A turtle that hasn't moved is closed, and so is one that a restore has taken back to its start.
- Saves last from one run to the next, and one that's never restored isn't an error.
- A motif can't restore a state that it didn't save.
- When a command fails, what the commands before it did stays done, even inside a repeat.
- Moves with the pen up count toward the limit on travel, and a restore doesn't give any back.
- Removing retraces can split a polyline, and the pieces of a closed one may be open.
- A pen that isn't equal to itself, such as a NaN, gives each move its own polyline, and never
  retraces.
- Where equal pens such as 0.0 and -0.0 share a polyline, it has the first of them.
