# turtle
Turns move, turn and branch commands into styled polylines, for plotters, embroidery and teaching. You choose how many parts a full turn has, and positions are kept exactly, as whole numbers of steps in those directions. So a closed figure really closes, and a retraced step is found with no tolerance to tune.

Add it to a Stet project with `stet add PATH/TO/THIS/FOLDER local/turtle`.

```stet
import local/turtle { Command, Turtle }

fn main() {
  var artist = Turtle<Text>.new(360, "gold")  // It turns in degrees, and its pens are Texts.
  spike: List<Command<Text>> = [:forward(100), :right(144)]
  Console.print("{artist.repetitions_to_close(spike) else 0} spikes")

  artist.run([:repeat(10, spike)])  // This goes round the star twice.
  artist.run([:save, :pen("green"), :left(90), :forward(30), :restore])
  for line in artist.drawing.without_retraces().polylines() {
    width = line.bounds.width().to_fixed(1)
    Console.print("{line.pen}: {line.points.size} points, {width} wide, closed: {line.is_closed}")
  }
}
```
```text
5 spikes
gold: 6 points, 100.0 wide, closed: true
green: 2 points, 0.0 wide, closed: false
```
demo/main.stet draws a snowflake, a rosette, a tree and a web of pentagons. Build it with `stet build demo/main.stet -o tmp/demo`, and run `tmp/demo > tmp/figures.svg`.

## Using it
A turtle starts at (0, 0) and faces along the x axis, with its pen down. y grows upward. A pen is any value that can be copied and compared with `==`.

| Command | What it does |
|-|-|
| `:forward(steps)`, `:back(steps)` | Moves a whole number of steps. For finer lengths, use a smaller step and scale the points. |
| `:left(parts)`, `:right(parts)` | Turns by a whole number of the circle's divisions. |
| `:pen(pen)`, `:pen_up`, `:pen_down` | Changes, lifts or lowers the pen. |
| `:save`, `:restore` | Starts a branch, and jumps back to its start. Branches nest. |
| `:repeat(times, commands)` | Runs the commands that many times. |

| Call | What it gives |
|-|-|
| `artist.run(commands)` | Carries them out, and fails with a `Problem` at the first that it can't. If someone else wrote them, pass `max_commands` to limit the work. |
| `artist.is_closed()` | Whether the turtle is exactly where it started. |
| `artist.repetitions_to_close(motif)` | The fewest repetitions that bring back the position and the heading, or none if no number does. |
| `artist.state`, `artist.point()` | The exact position, the heading and the pen, and the position as floats. |
| `artist.drawing.polylines()` | The lines, each with its `pen`, `points`, `bounds` and `is_closed`. |
| `artist.drawing.bounds()` | The rectangle around all the lines, or none if there are none. |
| `artist.drawing.without_retraces()` | The drawing, less each step that an equal pen had already drawn, in either direction. |

A circle can have up to 2,097,152 divisions, a turtle can move 10^18 steps in all, and repeats can nest 128 deep.

A million random moves in degrees take about a second to draw and round, and another two seconds and 700 MB to rid of retraces. A move costs more as the path uses more different directions, and removing retraces slows down if tens of thousands of different pens share one straight line.

## What's proved
The proofs are about calls that return, and are checked for a few sample types of pen.
- **A turtle is called closed only if the moves that led it there cancel exactly,** whatever turns, repeats and branches came between them. A polyline is called closed only if its own moves do. "Cancel" means that they add up to zero by every measure under which regular polygons do (rulers.stet). That such moves close in the plane is ordinary algebra, which isn't checked here.
- **Restoring brings back exactly the position, heading and pen that were saved.** This covers any commands in between whose own saves and restores pair up, as must those in each repeat, and which run without a failure.
- **On each straight line, a step counts as retraced exactly when an equal pen has drawn it before.** Working out which line a move is on, and joining what's left into polylines, are only tested.
- **The number of repetitions for a given turn is the fewest that brings the heading back.** Finding a motif's turn, and whether its position comes back too, are only tested.
- **The bounds of a list of points hold them all,** if none is NaN. The bounds of polylines and drawings are built from those, and are only tested.

## What's only tested
Besides the parts named above: that a figure which does close is called closed, that the right moves are drawn with the right pens, that points are where they should be, and when a run fails. Positions are compared with polynomial arithmetic that shares no code with the package, and whole drawings with a slow turtle that takes one step at a time. Overflow and indexes that aren't proved safe are checked at run time.
