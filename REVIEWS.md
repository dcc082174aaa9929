# Reviews

## 2027-01-06, at a27a0fc
I found no wrong answer, lost step or panic. Arranging takes minutes on two kinds of large drawing.

### Bugs
Times are for the call to `arranged` alone, in a program from `stet build` with `Text` pens.

**1. Long inward spokes on a fine circle take minutes to arrange with their direction kept.**

Input: `Turtle<Text>.new(divisions, "k")`, then this, then `drawing.arranged(keep_direction: true)`.
```text
[:repeat(spokes, [
  :save, :pen_up, :forward(radius), :pen_down, :back(radius - 1), :restore, :left(1),
])]
```
| Divisions | Spokes | Radius | Direction kept | Not kept |
|-|-|-|-|-|
| 36,000 | 36,000 | 10,000 | 2.7 s | 0.1 s |
| 36,000 | 36,000 | 1,000,000 | 20 s | 0.1 s |
| 100,000 | 100,000 | 10,000 | 8 s | 0.4 s |
| 100,000 | 100,000 | 1,000,000 | 59 s | 0.4 s |
| 1,296,000 | 1,000,000 | 1,000 | 24 s | 5 s |
| 1,296,000 | 1,000,000 | 1,000,000 | stopped after nearly 8 minutes | 5 s |

Right: seconds, as when direction isn't kept. README.md gives half a minute for a million such
spokes in degrees, as the slowest shape found, and its warning about fine curves is about memory.
It also tells users to take a smaller step for finer lengths, and here that alone makes the same
number of lines 7 to 20 times slower. The input is extreme: a radius of a meter in microns, with
each spoke stopping one step short of the center. The runs that finished had the right number of
lines.

**2. A million lines in 50,000 pens take three minutes to arrange.**

Input: in degrees, for each `i` in `0..1_000_000`, run this, and then call `drawing.arranged()`. It's
a walk whose color goes round a long gradient 20 times.
```text
[:pen("#{(i % 50_000).hex(6)}"), :forward(1 + rng.below(9)), :left(90 * rng.below(4))]
```
Right: about 15 seconds, by README.md, where a million moves take about 4 and 50,000 pens take "a
few seconds" because they're "compared with each other". Nothing says that the two costs multiply.

It took 179 s, twice. The same walk takes 5 s in 10 pens and 10 s in 4,096, and its first 50,000
moves, in 50,000 pens, take 9 s.

### For the owner to decide
README.md or NOTES.md names each of these, so I don't count them as bugs. I saw each one.
- **A longest gap never crosses blank paper, though the ticket says that it should.** With 4
  divisions, 3 times forward 2, pen up, forward 1, pen down, and a gap of 1, gives 3 lines where
  TICKET.md gives 1. Someone who wants fewer lifts between separate shapes gets none. This is the
  open question in NOTES.md. On my random figures, it stopped about a fifth of the ticket's crossings.
- **A crossing can hide another color.** With 4 divisions: red, forward 2; blue, back 2; red, back 1,
  pen up, forward 3, pen down, forward 1. With a gap of 3, red crosses from -1 to 2 and covers all of
  the blue, which was on top both as drawn and with no gap. The ticket is meant for people who need
  their colors in the order drawn.
- **Overlaps that share no whole step are drawn twice.** With 8 divisions, two moves of 100 along
  the x axis, from 0 and from the square root of 2, both stay whole, so 98.6 steps get double ink.
- **Many pens on one straight line are slow to rid of retraces.** 50,000 `Text` pens, with a step
  each, took 4.5 s while other runs shared the machine. README.md says a second.

### What I tried
- 10,000 random figures with branches, repeats and three pens, on 36 circles of 1 to 30,030
  divisions, against a model in Python that shares nothing with the package. It checked points,
  closing, bounds, cost, repetitions, retraces, about 74,000 crossings, and arranging (the moves, the
  fewest lines, the order of pens and the nearest start). It also checked removing retraces twice,
  and before and after arranging. All agreed.
- An empty drawing, the limit on travel with a crossing of nearly 5 × 10^17 steps, the lowest and the
  highest Int, `max_commands`, and a restore with nothing saved.
- Pens that are NaN, 0.0 and -0.0, or optional, and a pen with an `equals` of its own.
- A million moves as hatching, dashes, one line over and over, nested squares, a spiral, a flower
  and a walk on a grid. Each call took under 6 s.
- `stet add` in a new project, the README's three examples, which print what it says, and the demo.
