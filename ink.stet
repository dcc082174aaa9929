// Which steps each pen has drawn on each track.

import ./coverage { Coverage, Span }
import ./track { Track }

type Layer<Pen: Owned> { pen: Pen, coverage: Coverage }

// A pen may hold a float, so it can't be a map's key. A track's pens are searched in turn instead.
pub type Ink<Pen: Owned + Copy + Equal> { tracks: Map<List<u8>, List<Layer<Pen>>> }

pub fn Ink.new() -> Ink<Pen> { Ink { tracks: Map() } }

// Draws a span, and returns the parts of it that this pen hadn't drawn, in ascending order.
pub fn Ink.draw(edit self, track: Track, pen: Pen, span: Span) -> List<Span> {
  edit layers = @tracks.get_or_insert(track.key(), [])
  at = layers.find_where(layer => layer.pen == pen) else layers.size
  if at == layers.size { layers.push(Layer { pen, coverage: Coverage.new() }) }
  layers[at].coverage.cover(span)
}
