// Draws four figures. It prints them as an SVG picture, and logs a line about each.

import markup
import turtle { Command, Drawing, Turtle }

data Ink { color: Text, width: F64 }

type Commands = List<Command<Ink>>

data Figure { name: Text, turtle: Turtle<Ink> }

fn snowflake() -> Figure {
  var side: Commands = [:forward(1)]
  for _ in 0..4 { side = [-1, 2, -1, 0].flat_map(turn => side + [:left(turn)]) }

  var artist = Turtle.new(6, Ink { color: "#1c6fb8", width: 1.2 })
  artist.run([:repeat(3, side + [:left(2)])])
  Figure { name: "snowflake", turtle: artist }
}

// The package works out how often the petal has to be repeated.
fn rosette() -> Figure {
  petal: Commands = [:forward(10), :repeat(8, [:left(20), :forward(1)]), :forward(10), :left(5)]
  var artist = Turtle.new(360, Ink { color: "#b8326a", width: 1.0 })
  times = artist.repetitions_to_close(petal) else panic("a motif that turns comes back")
  artist.run([:repeat(times, petal)])
  Figure { name: "rosette of {times} petals", turtle: artist }
}

fn tree() -> Figure {
  var artist = Turtle.new(360, bark(8))
  artist.run([:left(90)])
  grow(edit artist, 100, 8)
  Figure { name: "tree", turtle: artist }
}

fn bark(levels: Int) -> Ink {
  Ink {
    color: if levels > 2 { "#6b4a2b" } else { "#3f9142" },
    width: 1.0 + F64(levels * levels) / 12.0,
  }
}

fn grow(edit artist: Turtle<Ink>, length: Int, levels: Int) fails turtle.Problem | TooDeep {
  max_depth 16

  artist.run([:pen(bark(levels)), :forward(length)])
  if levels <= 0 { return }
  for (turn, percent) in [(19, 80), (-33, 70)] {
    artist.run([:save, :left(turn)])
    grow(edit artist, length * percent / 100, levels - 1)
    artist.run([:restore])
  }
}

// Pentagons grow on the sides of pentagons. Each is drawn whole, so most sides are retraced.
fn pentagons() -> Figure {
  var flake: Commands = [:repeat(5, [:forward(1), :left(2)])]
  for _ in 0..3 {
    flake = [:repeat(5, [:save, :forward(1), :left(5)] + flake + [:restore, :forward(1), :left(2)])]
  }

  var artist = Turtle.new(10, Ink { color: "#c77700", width: 1.5 })
  artist.run(flake)
  Figure { name: "pentagons", turtle: artist }
}

fn count_moves(drawing: Drawing<Ink>) -> Int {
  drawing.polylines().sum(line => line.points.size - 1)
}

// Fits a drawing into a square of 400 pixels. In SVG, y grows downward.
fn shapes(drawing: Drawing<Ink>, left: F64, top: F64) -> List<Html> {
  bounds = drawing.bounds() else return []
  scale = 360.0 / max(bounds.width(), bounds.height())
  x = left + 200.0 - scale * (bounds.min.x + bounds.max.x) / 2.0
  y = top + 200.0 + scale * (bounds.min.y + bounds.max.y) / 2.0
  var all = List<Html>()
  for line in drawing.polylines() {
    pairs = line.points.map(
      point => "{(x + scale * point.x).to_fixed(2)},{(y - scale * point.y).to_fixed(2)}"
    )
    outline = "M{pairs.join(" L")}{if line.is_closed { " Z" } else { "" }}"
    all.push("<path d='{outline}' stroke='{line.pen.color}' stroke-width='{line.pen.width}'/>\n")
  }

  all
}

fn main() {
  var paths = List<Html>()
  for at, figure in [snowflake(), rosette(), tree(), pentagons()] {
    drawn = figure.turtle.drawing
    tidy = drawn.without_retraces()
    ending = if figure.turtle.is_closed() { "closed" } else { "open" }
    Log.line(
      "{figure.name}: {ending}, {count_moves(drawn)} moves, {count_moves(tidy)} without retraces"
    )
    paths.append(shapes(tidy, F64(at % 2 * 400), F64(at / 2 * 400)))
  }

  picture: Html = """
    <svg xmlns="http://www.w3.org/2000/svg" width="800" height="800" viewBox="0 0 800 800">
    <rect width="800" height="800" fill="#fffdf7"/>
    <g fill="none" stroke-linecap="round" stroke-linejoin="round">
    {paths}</g>
    </svg>
    """
  Console.print(picture.text())
}
