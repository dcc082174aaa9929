// Which steps each pen has drawn on each track. A track is named by its key.

import ./coverage { Coverage, Span, any_has }

type Layer<Pen: Owned> { pen: Pen, coverage: Coverage }

// A pen may hold a float, so it can't be a map's key. A track's pens are searched in turn instead.
pub type Ink<Pen: Owned + Copy + Equal> { tracks: Map<List<u8>, List<Layer<Pen>>> }

spec fn has_drawn<Pen: Owned + Equal>(layers: [Layer<Pen>], pen: Pen, step: Int) -> Bool {
  layers.find_where(layer => layer.pen == pen) is some(at) and layers[at].coverage.has(step)
}

pub spec fn Ink.has(self, track: List<u8>, pen: Pen, step: Int) -> Bool {
  @tracks.get(track) is some(layers) and has_drawn(layers, pen, step)
}

pub fn Ink.new() -> Ink<Pen> {
  claim every track: List<u8>, pen: Pen, step: Int { not result.has(track, pen, step) }

  Ink { tracks: Map() }
}

// Whether the pen has drawn every step of the span.
pub fn Ink.has_all(self, track: List<u8>, pen: Pen, span: Span) -> Bool {
  claim every step: Int, chosen: Pen {
    if result and span.has(step) and (pen == chosen or identical(pen, chosen)) {
      @has(track, chosen, step)
    }
  }

  layers = @tracks.get(track) else return false
  layers.find_where(layer => layer.pen == pen) is some(at) and layers[at].coverage.has_all(span)
}

// Draws a span, and returns the parts of it that this pen hadn't drawn, in ascending order.
pub fn Ink.draw(edit self, track: List<u8>, pen: Pen, span: Span) -> List<Span> {
  claim every step: Int {
    any_has(result, step) == (span.has(step) and not (old self).has(track, pen, step))
  }

  // The span counts as drawn from now on, but not for any other track or pen.
  claim every other_track: List<u8>, other_pen: Pen, step: Int {
    @has(other_track, other_pen, step)
      == ((old self).has(other_track, other_pen, step)
        or (other_track == track and other_pen == pen and span.has(step)))
  }

  edit layers = @tracks.get_or_insert(track, [])
  at = layers.find_where(layer => layer.pen == pen) else layers.size
  if at == layers.size { layers.push(Layer { pen, coverage: Coverage.new() }) }
  layers[at].coverage.cover(span)
}
