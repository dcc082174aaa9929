# turtle
Turns move, turn and branch commands into styled polylines, for plotters, embroidery and teaching. You choose how many parts a full turn has, and positions are kept exactly, as whole numbers of steps in those directions. So a closed figure really closes, and a retraced step is found with no tolerance to tune.

Add it to a Stet project with `stet add PATH/TO/THIS/FOLDER local/turtle`.

```stet
import local/turtle { Command, Turtle }

fn main() {
  var artist = Turtle<Text>.new(360, "gold")  // It turns in degrees, and its pens are Texts.
  spike: List<Command<Text>> = [:forward(100), :right(144)]
  Console.print("{artist.repetitions_to_close(spike) else 0} spikes")

  artist.run([:repeat(10, spike)])  // This goes round the star twice.
  artist.run([:save, :pen("green"), :left(90), :forward(30), :restore])
  for line in artist.drawing.without_retraces().polylines() {
    width = line.bounds.width().to_fixed(1)
    Console.print("{line.pen}: {line.points.size} points, {width} wide, closed: {line.is_closed}")
  }
}
```
```text
5 spikes
gold: 6 points, 100.0 wide, closed: true
green: 2 points, 0.0 wide, closed: false
```
demo/main.stet draws a snowflake, a rosette, a tree and a web of pentagons. Build it with `stet build demo/main.stet -o tmp/demo`, and run `tmp/demo > tmp/figures.svg`.

## Using it
A turtle starts at (0, 0) and faces along the x axis, with its pen down. y grows upward. A pen is any value that can be copied and compared with `==`, and pens that are equal count as one style.

| Command | What it does |
|-|-|
| `:forward(steps)`, `:back(steps)` | Moves a whole number of steps. For finer lengths, use a smaller step and scale the points. |
| `:left(parts)`, `:right(parts)` | Turns by a whole number of the circle's divisions. |
| `:pen(pen)`, `:pen_up`, `:pen_down` | Changes, lifts or lowers the pen. |
| `:save`, `:restore` | Starts a branch, and jumps back to its start. Branches nest. |
| `:repeat(times, commands)` | Runs the commands that many times. |

| Call | What it gives |
|-|-|
| `artist.run(commands)` | Carries them out, and fails with a `Problem` at the first that it can't. If someone else wrote them, pass `max_commands` to limit the work. |
| `artist.is_closed()` | Whether the turtle is exactly where it started. |
| `artist.repetitions_to_close(motif)` | The fewest repetitions that bring back the position and the heading, or none if no number does. |
| `artist.state`, `artist.point()` | The exact position, the heading and the pen, and the position as floats. Only compare positions from turtles with the same divisions, since `==` can't tell the circles apart. |
| `artist.drawing.polylines()` | The lines, each with its `pen`, `points`, `bounds` and `is_closed`. |
| `artist.drawing.bounds()` | The rectangle around all the lines, or none if there are none. |
| `artist.drawing.without_retraces()` | The drawing, less each step that an equal pen had already drawn, in either direction. |

A circle can have up to 2,097,152 divisions, a turtle can move 10^18 steps in all, and repeats can nest 128 deep.

A million random moves in degrees take about a second to draw and round, and another two seconds and 700 MB to rid of retraces. Three things cost much more:
- **Many different directions.** A position has a number for each, so time grows with the moves times the directions, and so does the memory for removing retraces. For a polygon with 3,600 sides that's under 20 MB, but 36,000 sides take 1 GB, and 72,000 take 4 GB.
- **Divisions with a large prime factor.** There, one step can need as many numbers as that prime, and each save copies them. At worst that's 32 MB for a command, whatever `max_commands` is, and a point can be off by a few parts in 10^8 of the steps moved. In degrees or seconds of arc, it's about 1 part in 10^15.
- **Many different pens on one straight line.** Removing retraces compares each with the others, so 50,000 take a second, and 200,000 take half a minute.

## What's proved
The proofs are about calls that don't panic, and all but the last are about those that succeed. They're checked for a few sample types of pen, one of which holds a float, and none of which has an `equals` of its own.

They compare places by *rulers* (rulers.stet), which are all the ways to give each direction a whole number so that regular polygons add up to zero. That two places are the same in the plane exactly when every ruler agrees is known algebra, which isn't checked here.

- **A run does what its commands say,** whatever lists and repeats they stand in. The position, the heading, the pen and the saved states end as they do in the short model in meaning.stet. The drawing gains just the moves that were made with the pen down, in order, each at its place and with its pen or an equal one.
- **Restoring brings back exactly the position, heading and pen that were saved,** and whether the pen was down. That holds across runs, inside one list, and at any depth of repeats.
- **A turtle is called closed exactly when the moves that led it there cancel,** for every division of the circle.
- **The polylines share out the drawing's moves, in order.** Each has moves of one pen that join end to end, and one more point than moves. It's called closed exactly when those moves cancel, and then its last point is the same as its first.
- **Removing retraces leaves each pen with just the steps that it drew,** as every ruler sees them. None is lost, added or handed to a pen that isn't equal. That any retrace is removed is only tested, since a version that removed nothing would pass this too.
- **A motif brings back the position and the heading after the repetitions that it's said to need, and no sooner,** from wherever the turtle stands. If the answer is none, no number of repetitions does.
- **The bounds of a polyline or a drawing hold all of its points,** if none of those is NaN.
- **A run fails exactly when it would go past a limit, or restore with nothing saved.** The limits are those on travel, on nesting and on `max_commands`. The same goes for `repetitions_to_close`, which starts with no travel and no saves.

proved.stet states several of these as laws about the calls that a user makes.

## What's only tested
- That the float points are where the exact positions are, and are never NaN, and that bounds are no larger than they have to be.
- That no retrace is left, and that what's kept has its order and its direction.
- That a polyline ends only at a gap or a change of pen.
- Which `Problem` a run fails with, and what it leaves behind.

Positions are compared with polynomial arithmetic that shares no code with the package. Whole drawings are compared with a slow turtle that takes one step at a time, in degrees and on other circles of up to 720 divisions, and so are repetitions, in degrees and on small circles. Huge figures far from the origin are compared with small ones at it. Overflow and indexes that aren't proved safe are checked at run time.
