// Which steps each pen has drawn on each track. A track is named by its key.

import ./coverage { Coverage, Span, any_has }
import ./pens { Rounds, search_for }

type Layer<Pen: Owned> { pen: Pen, coverage: Coverage }

// A move that drew something new, with the numbers of its track and of its pen's layer there. The
// span is the whole move's, since the layer already had any part of it that wasn't new.
data Mark { time: Size, track: Size, layer: Size, span: Span }

// Each track has a layer for each of its pens, in the order that they first drew there. Tracks and
// layers are numbered by their places, which never change.
pub type Ink<Pen: Owned + Copy + Equal> {
  tracks: Map<List<u8>, List<Layer<Pen>>>,
  marks: List<Mark>,          // In the order drawn.
  rounds: Map<Size, Rounds>,  // For each track with many pens, by its number.
}
  claim every _, layers in @tracks { have_different_pens(layers) }

// A drawing can have millions of tracks, nearly all with a pen or two. So `draw` only guesses on a
// track with this many, and the others have no Rounds to make room for. Guessing from 16 pens up
// took 30% longer, on a grid in a few dozen random colors.
const many_pens = 256

spec fn have_different_pens<Pen: Owned + Equal>(layers: [Layer<Pen>]) -> Bool {
  every later in 0..layers.size {
    every at in 0..later { layers[at].pen != layers[later].pen }
  }
}

spec fn has_drawn<Pen: Owned + Equal>(layers: [Layer<Pen>], pen: Pen, step: Int) -> Bool {
  layers.find_where(layer => layer.pen == pen) is some(at) and layers[at].coverage.has(step)
}

pub spec fn Ink.has(self, track: List<u8>, pen: Pen, step: Int) -> Bool {
  @tracks.get(track) is some(layers) and has_drawn(layers, pen, step)
}

pub fn Ink.new() -> Ink<Pen> {
  claim every track: List<u8>, pen: Pen, step: Int { not result.has(track, pen, step) }

  Ink { tracks: Map(), marks: [], rounds: Map() }
}

// Whether the pen has drawn every step of the span, and no other pen had drawn any in the past.
pub fn Ink.may_cross(self, track: List<u8>, pen: Pen, span: Span, past: Past) -> Bool {
  claim every step: Int, chosen: Pen {
    if result and span.has(step) and (pen == chosen or identical(pen, chosen)) {
      @has(track, chosen, step)
    }
  }

  number = @tracks.position(track) else return false
  layers = @tracks.value_at(number)

  // This doesn't guess, since the Rounds follow the order of the moves. A second history, for the
  // gaps, would only cost time wherever the pens come in no regular order.
  at = search_for(pen, layers, layer => layer.pen)
  at < layers.size
    and layers[at].coverage.has_all(span)
    and not past.has_other_pen_under(number, at, span)
}

// Draws a span, and returns the parts of it that this pen hadn't drawn, in ascending order. The
// time is for a Past to go by. It may stay the same from one call to the next, but can't go back.
pub fn Ink.draw(edit self, track: List<u8>, pen: Pen, span: Span, time: Size) -> List<Span> {
  require time >= (@marks.last()?.time else 0)
  claim every step: Int {
    any_has(result, step) == (span.has(step) and not (old self).has(track, pen, step))
  }

  // The span counts as drawn from now on, but not for any other track or pen.
  claim every other_track: List<u8>, other_pen: Pen, step: Int {
    @has(other_track, other_pen, step)
      == ((old self).has(other_track, other_pen, step)
        or (other_track == track and other_pen == pen and span.has(step)))
  }

  number = @tracks.position_or_insert(track, [])
  edit layers = @tracks.value_at(number)
  at = if layers.size < many_pens {
    search_for(pen, layers, layer => layer.pen)
  } else {
    @rounds.get_or_insert_by(number, () => Rounds.new()).find(pen, layers, layer => layer.pen)
  }

  if at == layers.size { layers.push(Layer { pen, coverage: Coverage.new() }) }
  fresh = layers[at].coverage.cover(span)
  if not fresh.is_empty() { @marks.push(Mark { time, track: number, layer: at, span }) }
  fresh
}

// An Ink as it was at an earlier time. It only has the tracks that several pens share.
pub type Past {
  next_mark: Size,                    // The first of the ink's marks that it hasn't taken in.
  tracks: Map<Size, List<Coverage>>,  // What each layer had drawn, by the track's number.
}

pub fn Past.new() -> Past { Past { next_mark: 0, tracks: Map() } }

// Takes in all that the ink drew up to this time, and at it.
pub fn Past.advance_to<Pen: Owned + Copy + Equal>(edit self, ink: Ink<Pen>, time: Size) {
  while ink.marks.get(@next_mark) is some(mark) and mark.time <= time {
    @next_mark += 1
    if ink.tracks.value_at(mark.track).size == 1 { continue }
    edit layers = @tracks.get_or_insert(mark.track, [])
    if mark.layer == layers.size { layers.push(Coverage.new()) }
    _ = layers[mark.layer].cover(mark.span)
  }
}

// Whether any layer of the track but this one has a step of the span.
fn Past.has_other_pen_under(self, track: Size, own_layer: Size, span: Span) -> Bool {
  layers = @tracks.get(track) else return false
  for layer, coverage in layers {
    if layer != own_layer and coverage.has_any(span) { return true }
  }

  false
}
