# Reviews

## 2027-01-06, at a27a0fc
I found no wrong answer, lost step or panic. Arranging takes minutes on two kinds of large drawing.

### Bugs
Times are for the call to `arranged` alone, in a program from `stet build` with `Text` pens.

**1. Long inward spokes on a fine circle take minutes to arrange with their direction kept.**

Input: `Turtle<Text>.new(divisions, "k")`, then this, then `drawing.arranged(keep_direction: true)`.
```text
[:repeat(spokes, [
  :save, :pen_up, :forward(radius), :pen_down, :back(radius - 1), :restore, :left(1),
])]
```
| Divisions | Spokes | Radius | Direction kept | Not kept |
|-|-|-|-|-|
| 36,000 | 36,000 | 10,000 | 2.7 s | 0.1 s |
| 36,000 | 36,000 | 1,000,000 | 20 s | 0.1 s |
| 100,000 | 100,000 | 10,000 | 8 s | 0.4 s |
| 100,000 | 100,000 | 1,000,000 | 59 s | 0.4 s |
| 1,296,000 | 1,000,000 | 1,000 | 24 s | 5 s |
| 1,296,000 | 1,000,000 | 1,000,000 | stopped after nearly 8 minutes | 5 s |

Right: seconds, as when direction isn't kept. README.md gives half a minute for a million such
spokes in degrees, as the slowest shape found, and its warning about fine curves is about memory.
It also tells users to take a smaller step for finer lengths, and here that alone makes the same
number of lines 7 to 20 times slower. The input is extreme: a radius of a meter in microns, with
each spoke stopping one step short of the center. The runs that finished had the right number of
lines.

**2. A million lines in 50,000 pens take three minutes to arrange.**

Input: in degrees, for each `i` in `0..1_000_000`, run this, and then call `drawing.arranged()`. It's
a walk whose color goes round a long gradient 20 times.
```text
[:pen("#{(i % 50_000).hex(6)}"), :forward(1 + rng.below(9)), :left(90 * rng.below(4))]
```
Right: about 15 seconds, by README.md, where a million moves take about 4 and 50,000 pens take "a
few seconds" because they're "compared with each other". Nothing says that the two costs multiply.

It took 179 s, twice. The same walk takes 5 s in 10 pens and 10 s in 4,096, and its first 50,000
moves, in 50,000 pens, take 9 s.

### For the owner to decide
README.md or NOTES.md names each of these, so I don't count them as bugs. I saw each one.
- **A longest gap never crosses blank paper, though the ticket says that it should.** With 4
  divisions, 3 times forward 2, pen up, forward 1, pen down, and a gap of 1, gives 3 lines where
  TICKET.md gives 1. Someone who wants fewer lifts between separate shapes gets none. This is the
  open question in NOTES.md. On my random figures, it stopped about a fifth of the ticket's crossings.
- **A crossing can hide another color.** With 4 divisions: red, forward 2; blue, back 2; red, back 1,
  pen up, forward 3, pen down, forward 1. With a gap of 3, red crosses from -1 to 2 and covers all of
  the blue, which was on top both as drawn and with no gap. The ticket is meant for people who need
  their colors in the order drawn.
- **Overlaps that share no whole step are drawn twice.** With 8 divisions, two moves of 100 along
  the x axis, from 0 and from the square root of 2, both stay whole, so 98.6 steps get double ink.
- **Many pens on one straight line are slow to rid of retraces.** 50,000 `Text` pens, with a step
  each, took 4.5 s while other runs shared the machine. README.md says a second.

### What I tried
- 10,000 random figures with branches, repeats and three pens, on 36 circles of 1 to 30,030
  divisions, against a model in Python that shares nothing with the package. It checked points,
  closing, bounds, cost, repetitions, retraces, about 74,000 crossings, and arranging (the moves, the
  fewest lines, the order of pens and the nearest start). It also checked removing retraces twice,
  and before and after arranging. All agreed.
- An empty drawing, the limit on travel with a crossing of nearly 5 × 10^17 steps, the lowest and the
  highest Int, `max_commands`, and a restore with nothing saved.
- Pens that are NaN, 0.0 and -0.0, or optional, and a pen with an `equals` of its own.
- A million moves as hatching, dashes, one line over and over, nested squares, a spiral, a flower
  and a walk on a grid. Each call took under 6 s.
- `stet add` in a new project, the README's three examples, which print what it says, and the demo.

## 2027-01-06, second review, at f065751
I found no wrong answer, lost step or panic. But a program that imports the package can't be
released. The code hasn't changed since the review above, so its two bugs are still open.

### Bugs
**1. `stet release` fails in a program that uses the package, even the README's first example.**

Input, with Stet 20270105-b000e3838: `stet new app tool`, and there
`stet add PATH/TO/THIS/FOLDER local/turtle`. Delete the starter's src/rules.stet, src/main.tests and
test/, put the README's first example in src/main.stet, and run `stet release`.

Right: it writes out/main. SPEC.md asks for "a package that other programs import", and a release is
how a Stet program ships.

It builds nothing, and `stet prove` there fails on the same claims:
```text
deps/local.turtle/drawing.stet:80: not proved: the step on rulers.stet:62 isn't proved. …
deps/local.turtle/drawing.stet:315: not proved: the step on rulers.stet:83 isn't proved. …
The release wasn't built.
```
- A program that only makes a turtle, runs `[:forward(1)]` and prints `is_closed()` fails too, on
  the first of those, with `Text` or `Int` pens.
- With nine uses of other kinds of pen in one program, the release took 8.5 minutes on a shared
  machine, and failed at batch.stet:64, drawing.stet:315 and ink.stet:26. The last was for a `Box`
  of a record that holds a Map and a Set, and names no step in rulers.stet.
- I found no way round. `--fresh --thorough` doesn't help, nor does marking the package `trusted`,
  nor running `stet prove deps` first, though that passes.
- The user's `stet build` passes, and so does `stet release` in the package's own folder.
- With the same Stet, the example is released against 862fccf, and fails against 47a767a. Between
  those is the ticket that added arranging.

**2. Arranging a fine dashed curve takes twice the memory that the README says.** This is minor.

Input: with 72,000 divisions, run this, and then call `drawing.arranged()`.
```text
[:repeat(72_000, [:pen_down, :forward(1), :pen_up, :forward(1), :left(1)])]
```
Right: 4 GB. README.md says that "very fine curves need as much memory as they do for removing
retraces", and removing this one's takes 4.0 GB and 22 s.

Arranging took 8.1 GB and 84 s. A solid circle of 36,000 sides that cycles through 256 pens took
2.3 GB, against 1 GB. In one pen, it does take 1 GB.

### For the owner to decide
README.md or NOTES.md names each of these, so I don't count them as bugs. I saw each one.
- **Removing retraces can change the color that shows, even with no gap.** With 4 divisions: red,
  forward 2; blue, back 2; red, forward 2. It's red as drawn, and blue afterward. Only NOTES.md says
  so. README.md warns of this just for crossings and arranging.
- **`max_commands` doesn't make someone else's commands safe to run.** In seconds of arc, with a limit
  of 60,000, `[:repeat(10_000, [:forward(1), :left(1)]), :repeat(1_000_000, [:save])]` took 5 GB in
  2 s before it was refused. README.md says that saves are costly only for divisions with a large
  prime factor, and 1,296,000 has none. With 2,097,143, right 1, forward 1 and 200 saves took 6.7 GB.
- **Many pens on one straight line slow every later move on it.** A step in each of 10,000 `Text`
  pens, and then a million dashes in the last, took 34 s to rid of retraces, and 67 s with a huge
  longest gap. With one pen, that's 0.6 s and 1 s. It's like bug 2 of the first review, in another
  call.
- **Positions from different circles compare wrongly, with no warning.** After left 1, forward 10,
  turtles with 4 and 360 divisions have equal positions, though they're at (0, 10) and about
  (10, 0.17). When both are at (0, 10), their positions aren't equal.

### What I tried
- 1,800 random figures on nine circles of 21,600 to 2,097,152 divisions, among them prime powers,
  odd ones, 510,510 and 720,720, against a new model in Python. It checked points, closing, retraces,
  about 9,000 crossings, and the moves left by arranging twice. Two thirds of the commands ran in a
  repeat that then failed, and a copy of the turtle was changed after each. All agreed.
- Pens that are variants, tuples, arrays, Bools, empty records, Maps and Sets in different orders,
  and those in a `Box` or a `Frozen`. Positions as the keys of a Set. Repeats nested 128, 129 and
  1,000 deep.
- Naming 50,000 pens in `first`, in reverse: 15 s, against 8 s with none named.
- Half a million to a million moves as a tree, an Euler spiral, a sunflower, nested pentagons, turned
  squares, and spokes on circles of 720,720 and 1,000,003 divisions. Each call took under 3 s.

I didn't try JavaScript or Wasm builds.
