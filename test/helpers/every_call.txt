// A user's program, for test/release.sh. It makes each of the package's calls, with each kind of
// pen.

import local/turtle { Command, Turtle }

fn use_pens<Pen: Owned + Copy + Equal>(one: Pen, other: Pen) {
  var artist = Turtle<Pen>.new(4, one)
  spoke: List<Command<Pen>> = [:save, :forward(2), :restore, :left(1)]
  spokes = artist.repetitions_to_close(spoke) else 0
  artist.run([:repeat(2 * spokes, spoke), :pen(other), :forward(3)], max_commands: 100)

  plot = artist.drawing.without_retraces(longest_gap: 2).arranged(first: [copy other])
  bounds = plot.bounds() else panic("something is drawn")
  is_right = not artist.is_closed()
    and artist.state.pen == other
    and bounds.union(bounds).contains(artist.point())
    and (bounds.width(), bounds.height()) == (5.0, 4.0)
    and plot.polylines().map(line => line.points.size) == [2, 8]
    and plot.cost().pen_changes == 1
  if not is_right { panic("a wrong answer") }
}

data Thread { color: Text, width: F64 }
data Brush { settings: Map<Text, F64>, tags: Set<Text> }
type Tool = knife | marker(Text) | several(List<Tool>)
type ColorName { text: Text }

ColorName is Equal {
  fn equals(self, other: ColorName) -> Bool { @text.equals_no_case_ascii(other.text) }
}

fn brush(flow: F64) -> Brush {
  Brush { settings: Map.of_pairs([("flow", flow)]), tags: Set() }
}

fn main() {
  use_pens<Int>(1, 2)
  use_pens<F64>(0.5, 1.5)
  use_pens<Bool>(false, true)
  use_pens<Text?>(none, "red")
  use_pens<(Int, [u8; 3])>((1, [255, 0, 0]), (1, [0, 0, 255]))
  use_pens(Thread { color: "red", width: 0.5 }, Thread { color: "red", width: 1.5 })
  use_pens<Tool>(:knife, :several([:marker("red")]))
  use_pens<Box<Brush>>(Box.of(brush(0.5)), Box.of(brush(1.0)))
  use_pens<Frozen<Brush>>(Frozen.of(brush(0.5)), Frozen.of(brush(1.0)))
  use_pens(ColorName { text: "Red" }, ColorName { text: "Blue" })
  Console.print("done")
}
