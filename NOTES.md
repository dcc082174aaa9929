# Notes

## Open questions
- **Which copy of a retraced step stays?** The first. So if a step is drawn in red, then in blue and
  then in red again, red and blue both stay, but blue ends up on top.
- **Does "back to its start" include the heading?** Here it does, since only then does the next
  repetition go over the first. A closed triangle without its last turn takes 3 repetitions, not 1.

## Rules that must always hold
1. A path is called closed only when it ends exactly where it starts, however small the gap.
2. A figure that does close is called closed, and its last point is the same as its first.
3. Restoring brings back the position, the heading and the pen exactly as they were saved.
4. Removing retraced steps never loses a step that was drawn, and never adds one.
5. Removing retraced steps never lets one pen stand in for another.
6. A motif is back at its start after the number of repetitions that I'm told, and no sooner.
7. Every point of a polyline is inside its bounds.
