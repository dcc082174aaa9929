# turtle
This package draws by steering an imaginary turtle, for programs that do plotting, embroidery or teaching. You give the turtle commands to move, turn and branch, and get back its trail as polylines, each in a pen of your own type. You choose how many parts a full turn has, and positions are kept exactly, as whole numbers of steps in those directions. So a closed figure really closes, and a retraced step is found with no tolerance to tune.

## A first drawing
Make a Stet program, and add the package to it.

```sh
stet new stars tool empty
cd stars
stet add PATH/TO/THIS/FOLDER local/turtle
```
Put this in src/main.stet, and run `stet run src/main.stet`. What it prints is shown after the code.

```stet
import local/turtle { Command, Turtle }

fn main() {
  var artist = Turtle<Text>.new(360, "gold")  // It turns in degrees, and its pens are Texts.
  spike: List<Command<Text>> = [:forward(100), :right(144)]
  Console.print("{artist.repetitions_to_close(spike) else 0} spikes")

  artist.run([:repeat(10, spike)])  // This goes round the star twice.
  artist.run([:save, :pen("green"), :left(90), :forward(30), :restore])
  for line in artist.drawing.without_retraces().polylines() {
    width = line.bounds.width().to_fixed(1)
    Console.print("{line.pen}: {line.points.size} points, {width} wide, closed: {line.is_closed}")
  }
}
```
```text
5 spikes
gold: 6 points, 100.0 wide, closed: true
green: 2 points, 0.0 wide, closed: false
```
For a picture, demo/main.stet draws a snowflake, a rosette, a tree and a web of pentagons. In this package's folder, build it with `stet build demo/main.stet -o tmp/demo`, and run `tmp/demo > tmp/figures.svg`.

## Using it
A turtle starts at (0, 0) and faces along the x axis, with its pen down. y grows upward. A pen is any value that can be copied and compared with `==`, and pens that are equal count as one style. **If a pen has its own `equals`, that has to be consistent:** two pens that equal a third must equal each other. So a tolerance won't do, and with one, a line may count as any of the earlier pens that it equals.

| Command | What it does |
|-|-|
| `:forward(steps)`, `:back(steps)` | Moves a whole number of steps. For finer lengths, use a smaller step and scale the points. |
| `:left(parts)`, `:right(parts)` | Turns by a whole number of the circle's divisions. |
| `:pen(pen)`, `:pen_up`, `:pen_down` | Changes, lifts or lowers the pen. |
| `:save`, `:restore` | Starts a branch, and jumps back to its start. Branches nest. |
| `:repeat(times, commands)` | Runs the commands that many times. |

| Call | What it gives |
|-|-|
| `artist.run(commands)` | Carries them out, and fails with a `Problem` at the first that it can't. If someone else wrote them, pass `max_commands` to limit the work, and see [Limits and costs](#limits-and-costs). |
| `artist.is_closed()` | Whether the turtle is exactly where it started. |
| `artist.repetitions_to_close(motif)` | The fewest repetitions that bring back the position and the heading, or none if no number does. So a closed triangle without its last turn takes 3. A motif can't restore a state that it didn't save. |
| `artist.state`, `artist.point()` | The exact position, the heading and the pen, and the position as floats. Only compare positions from turtles with the same divisions, since `==` can't tell the circles apart. |
| `artist.drawing.polylines()` | The lines, each with its `pen`, `points`, `bounds` and `is_closed`. A line ends only where the next move that's drawn starts somewhere else or has another pen. |
| `artist.drawing.bounds()` | The rectangle around all the lines, or none if there are none. |
| `artist.drawing.without_retraces(longest_gap)` | The drawing, less each step that an equal pen had already drawn, in either direction. The pen stays down over gaps of up to `longest_gap` steps, which is 0 if it's left out. |
| `artist.drawing.arranged(first, keep_direction)` | The same moves, in an order that suits a plotter. Both arguments can be left out. |
| `artist.drawing.cost()` | Its number of `lines`, its `pen_changes` and its `travel` with the pen up. |

## Removing retraces
`without_retraces` returns a new drawing, and leaves out each step that an equal pen had already drawn. A move that's partly retraced is cut down to its new parts, and what's left keeps its order and its direction.

Only whole steps count as retraced. Two moves that overlap but share no whole step, such as ones that start the square root of 2 apart on one line, both stay whole.

**Removing retraces can change which color lies on top,** since it's the first copy of a step that stays. A step that's drawn in red, then blue, then red again shows blue afterward.

## Keeping the pen down over short gaps
Removing retraces chops lines up, and each lift can leave a blot or a thread to trim. Give it a `longest_gap`, a whole number of steps from 0 up, to spend a little more ink on fewer lifts. Unlike arranging, that keeps every move in its order and its direction.

```stet
import local/turtle { Command, Turtle }

fn main() {
  var artist = Turtle<Text>.new(360, "gold")
  star: Command<Text> = :repeat(5, [:forward(100), :right(144)])
  artist.run([:repeat(10, [star, :forward(100), :left(36)])])  // Each star retraces one side.

  for gap in [0, 100] {
    lines = artist.drawing.without_retraces(longest_gap: gap).cost().lines
    Console.print("longest gap: {gap}, lines: {lines}")
  }
}
```
```text
longest gap: 0, lines: 10
longest gap: 100, lines: 1
```
Retraces are removed as usual. Then the pen stays down from a line to the very next one if all of these hold:
- Their pens are equal.
- One move, forward or back in any of the turtle's directions, leads exactly from the end of the first to the start of the second, and it has no more steps than `longest_gap`.
- An equal pen draws every step of that move somewhere in the drawing, earlier or later. **So the pen never crosses blank paper, and a dashed line stays dashed.**
- No other pen has drawn a whole step of that move earlier in the drawing, even one that has since been covered. **So each whole step has the same pen on top as with no longest gap.** A pen that draws there only later doesn't stop the crossing. Nor does one that meets or overlaps it without sharing a whole step, so a crossing can still cover that one.

The crossing is one move of its own, and both of its ends stay as points. The joined line may go on to join the next, and it's called closed like any other. The result has bounds and a cost, and can be arranged.

## Arranging for a plotter
Lines come out in the order that they were drawn, which can waste a machine's time. `arranged` returns a new drawing in which each pen is picked up once, and draws the fewest lines possible. It keeps every move, so remove the retraces first if you don't want them.

```stet
import local/turtle { Command, Turtle }

fn main() {
  var artist = Turtle<Text>.new(360, "navy")
  square: Command<Text> = :repeat(4, [:forward(50), :left(90)])
  triangle: Command<Text> = :repeat(3, [:forward(40), :left(120)])
  artist.run([:repeat(12, [:pen("navy"), square, :left(15), :pen("gold"), triangle, :left(15)])])

  plot = artist.drawing.without_retraces().arranged(first: ["gold"])  // Light goes before dark.
  for cost in [artist.drawing.cost(), plot.cost()] {
    Console.print("lines: {cost.lines}, pen changes: {cost.pen_changes}")
  }
}
```
```text
lines: 24, pen changes: 23
lines: 12, pen changes: 1
```
**Arranging can change which color lies on top,** since a later pen now goes over all of an earlier one.

- **Pens** come in the order that they first drew, after those that you name in `first`. A named pen that drew nothing, or is named again, is ignored.
- **Moves** are reordered and reversed, but never cut or merged. Two are joined only where an end of one is exactly an end of the other. For a brush or a knife, pass `keep_direction: true`, and none is reversed.
- **The next line** is the one that can be started nearest to the machine, which begins at (0, 0). An open line can be started at either end, or only at its beginning if direction is kept, and a closed one at any of its points. That isn't always the shortest route.
- **Travel** runs from (0, 0) to the first line, and from each line's end to the next one's start, with no trip home. Picking up the first pen isn't a change.

## Limits and costs
A circle can have up to 2,097,152 divisions, a turtle can move 10^18 steps in all, and repeats can nest 128 deep.

Ordinary drawings are quick. This is about what a million moves in degrees take:

| Job | Time | Memory |
|-|-|-|
| Drawing random moves, and rounding them to polylines | 1 second | |
| Removing their retraces | 2 seconds more | 700 MB |
| Crossing gaps too, however huge the longest gap is | A fifth more, or half if every move is a line of its own | |
| Arranging one figure, or spokes | 4 seconds | 600 MB |
| Arranging dashes that are scattered by a random walk | 10 to 20 seconds | 2.5 GB |

Four kinds of drawing cost much more.

**Many different directions take time and memory,** since a position has a number for each.
- Time grows with the moves times the directions, and so does the memory for removing retraces. For a polygon with 3,600 sides that's under 20 MB, but 36,000 sides take 1 GB, and 72,000 take 4 GB.
- Arranging can need twice as much. A dashed circle of 72,000 dashes takes 7.9 GB to arrange, and 3.9 GB to rid of retraces.
- A save takes time by the directions too. But it only keeps memory for the moves since the save before it, apart from at most eight saves that hold a whole position.

**Divisions with a large prime factor take memory, and give rougher points.**
- One step can need as many numbers as that prime, and a save after that step keeps them. At worst that's 32 MB for a command, whatever `max_commands` is.
- A point can be off by a few parts in 10^8 of the steps moved. In degrees or seconds of arc, it's about 1 part in 10^15.

**Very many pens are slow, above all in no regular order.** These times are for pens that are whole numbers, and `Text` pens take longer to compare.
- Removing retraces compares the pens on each straight line with each other. So 50,000 on one line take a second, and 200,000 take half a minute.
- Arranging compares all the pens with each other, wherever they draw. So 50,000 take a few seconds, and 200,000 take a minute.
- Going round them again in the same order adds little to either job. A million lines in a gradient of 50,000 pens take about 5 seconds to arrange.
- In no regular order, each move that's checked for retraces searches all the pens on its straight line, and each line that's arranged searches all the pens. That time grows with the lines times the pens: among 50,000 pens, arranging takes about 6 seconds for every 100,000 lines.
- In any order, each gap that might be crossed searches all the pens on its straight line.

**Spokes that are drawn inward can be slow to arrange with their direction kept.**
- A million usually take about 4 seconds, or up to half a minute if their ends are scattered round the center.
- The slowest that were found are billions of times as long as their distance from the center, where floats can hardly tell which is nearest. 100,000 spokes of 10^12 steps that stop one short take 5 seconds, and 400,000 on a finer circle take many minutes.

## What's proved
These rules are proved of the exact positions that a turtle and a drawing keep. **That the float points you get are at those positions is only tested.**

- **A run does what its commands say,** whatever lists and repeats they stand in. The position, the heading, the pen and the saved states end as they do in a short model of a turtle, in proofs/meaning.stet. The drawing gains just the moves that were made with the pen down, in order, each at its place and with its pen or an equal one.
- **Restoring brings back exactly the position, heading and pen that were saved,** and whether the pen was down. That holds across runs, inside one list, and at any depth of repeats.
- **A turtle is called closed exactly when the moves that led it there cancel,** for every division of the circle.
- **The polylines share out the drawing's moves, in order.** Each has moves of one pen that join end to end, and one more point than moves. It's called closed exactly when those moves cancel, and then its last point is the same as its first.
- **Removing retraces leaves each pen with just the steps that it drew,** with any longest gap. None is lost, added or handed to a pen that isn't equal. That doesn't say how often a step is drawn, so it's only tested that the retraces are gone.
- **A longest gap keeps every move that's kept without one,** at its place, with its pen or an equal one, and in the same order and direction. All that it adds are crossings. Each is one move, from the end of a kept move to the start of the next, in the pen of both, and **no crossing is longer than the longest gap.** It's only tested that the pen stays down wherever it can.
- **Arranging keeps every move exactly as often as it was drawn,** between the same two places and with its pen or an equal one, and adds none. If direction is kept, none is reversed. This rule is checked on every call: the search for the order isn't proved, and `arranged` panics if that search loses or repeats a move, or reverses one that it shouldn't. What's proved of polylines holds for the result too, so its lines are joined and closed only at exactly the same place.
- **In an arranged drawing, no other pen comes between two moves of one pen,** unless that pen isn't equal to itself, as a NaN isn't. It's only tested that each pen draws the fewest lines.
- **A motif brings back the position and the heading after the repetitions that it's said to need, and no sooner,** from wherever the turtle stands. If the answer is none, no number of repetitions does.
- **The bounds of a polyline or a drawing hold all of its points,** if none of those is NaN.
- **A run fails exactly when it would go past a limit, or restore with nothing saved.** The limits are those on travel, on nesting and on `max_commands`. The same goes for `repetitions_to_close`, which starts with no travel and no saves.

The proofs say nothing about a call that panics, or about how long one takes, and only the last rule covers a call that fails. They're checked for a few sample types of pen, one of which holds a float, and none of which has an `equals` of its own. proofs/proved.stet states several of the rules as laws about the calls that a user makes.

They also rest on one piece of known algebra, which isn't checked here. They compare places by *rulers*, which are all the ways to give each direction a whole number so that regular polygons add up to zero. The algebra says that two places are the same in the plane exactly when every ruler agrees.

## What's only tested
These have tests, but no proof:
- That the float points are where the exact positions are, and are never NaN, and that bounds are no larger than they have to be.
- That no retrace is left, and that what's kept has its order and its direction.
- That the pen stays down over every gap where it can, and that no crossing changes which pen is on top of a whole step.
- That a polyline ends only at a gap or a change of pen.
- That arranging passes its own check, and makes the fewest lines possible. Also the order of its pens and its lines, and where each line starts.
- A drawing's cost.
- How much memory saves take, and how long arranging and removing retraces take.
- Which `Problem` a run fails with, and what it leaves behind.
- That a program that imports the package can be released. That's tried with the examples above, and with ten types of pen.

Positions are compared with polynomial arithmetic that shares no code with the package. Whole drawings are compared with a slow turtle that takes one step at a time, with and without retraces and crossings, in degrees and on other circles of up to 720 divisions, and so are repetitions, in degrees and on small circles. Huge figures far from the origin are compared with small ones at it. Arranged drawings are checked against the rules by slow searches, and the number of lines against every order of up to six moves. Overflow and indexes that aren't proved safe are checked at run time.

## A map of the files
The files at the top hold all of the package's running code, with its claims beside it. Nothing in proofs/ is ever run. Users import only turtle.stet, and the files marked \* are parts of that module.

| Job | Start at | It uses |
|-|-|-|
| Running commands | turtle.stet | saves.stet\* keeps the saved states. |
| Exact positions | exact.stet | packing.stet writes one as bytes, to use as a key. |
| Keeping strokes | drawing.stet\* | |
| Rounding them to polylines | polylines.stet\* | plane.stet has the floats and the bounds. |
| Removing retraces | retraces.stet\* | track.stet finds a move's straight line, ink.stet records which pens drew there, and coverage.stet which steps. pens.stet finds a pen in a list. |
| Crossing gaps | gaps.stet\* | It asks ink.stet what lies under a gap. |
| Arranging | arranging.stet\* | batch.stet holds one pen's moves, and places.stet numbers their ends. chains.stet makes the fewest lines, and route.stet orders them, with nearest.stet and slanted.stet to find the nearest. |

| In proofs/ | What it's for |
|-|-|
| proved.stet | It has the laws about a user's calls, so read it first. |
| rulers.stet, meaning.stet, trail.stet, demands.stet | They define the words that the claims use: for a place, a run, a drawing and the limits. |
| repetitions.stet, equal_turns.stet | They show when a repeated motif comes back. |
| uniqueness.stet, weights.stet, polygons.stet, factoring.stet, primes.stet | They show that a place has only one exact position. |
| keys.stet | It shows that different straight lines have different keys. |
| found/ | Stet saves its slow proofs here. Commit what it writes. |

The tests of x.stet are in x.tests. The others are these:

| Tests | What they do |
|-|-|
| model.tests, arranging_rules.tests | They compare random drawings with the slow turtle, and check arranged ones by slow searches. |
| failures.tests, memory.tests | They check how a run fails, and the memory that saves take. |
| slow_turtle.tests, cyclotomic.tests | These are the slow turtle and its polynomials. They have to stay apart from the code that they check. |
| helpers.tests, figures.tests | These have the shared helpers and the random figures. |
| test/ | Its scripts run very large drawings, and release this page's examples. |

After a change, run `stet prove --thorough`, and then `stet test --thorough --scripts`. NOTES.md has the rules that must always hold, and the finer ones that this page leaves out.
