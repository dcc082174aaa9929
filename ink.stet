// Which steps each pen has drawn on each track. A track is named by its key.

import ./coverage { Coverage, Span, any_has }
import ./rounds { Rounds }

type Layer<Pen: Owned> { pen: Pen, coverage: Coverage }

// A span that a pen drew for the first time, with the numbers of its track and its layer there.
data Mark { track: Size, layer: Size, span: Span }

// A pen may hold a float, so it can't be a map's key. A track's pens are searched in turn instead.
pub type Ink<Pen: Owned + Copy + Equal> {
  tracks: Map<List<u8>, List<Layer<Pen>>>,
  marks: List<Mark>,          // One for each span that `draw` has returned, in order.
  rounds: Map<Size, Rounds>,  // For each track with many pens, by its number.
}
  claim every _, layers in @tracks { have_different_pens(layers) }

// With fewer pens on a track, it's as quick to search them as to guess.
const many_pens = 256

spec fn have_different_pens<Pen: Owned + Equal>(layers: [Layer<Pen>]) -> Bool {
  every later in 0..layers.size {
    every at in 0..later { layers[at].pen != layers[later].pen }
  }
}

spec fn has_drawn<Pen: Owned + Equal>(layers: [Layer<Pen>], pen: Pen, step: Int) -> Bool {
  layers.find_where(layer => layer.pen == pen) is some(at) and layers[at].coverage.has(step)
}

pub spec fn Ink.has(self, track: List<u8>, pen: Pen, step: Int) -> Bool {
  @tracks.get(track) is some(layers) and has_drawn(layers, pen, step)
}

pub fn Ink.new() -> Ink<Pen> {
  claim every track: List<u8>, pen: Pen, step: Int { not result.has(track, pen, step) }

  Ink { tracks: Map(), marks: [], rounds: Map() }
}

// Whether the pen has drawn every step of the span, and no other pen had drawn any in the past.
pub fn Ink.may_cross(self, track: List<u8>, pen: Pen, span: Span, past: Past) -> Bool {
  claim every step: Int, chosen: Pen {
    if result and span.has(step) and (pen == chosen or identical(pen, chosen)) {
      @has(track, chosen, step)
    }
  }

  number = @tracks.position(track) else return false
  layers = @tracks.value_at(number)
  at = layers.find_where(layer => layer.pen == pen) else return false
  layers[at].coverage.has_all(span)
    and not past.has_other_pen_under(Mark { track: number, layer: at, span })
}

// Draws a span, and returns the parts of it that this pen hadn't drawn, in ascending order.
pub fn Ink.draw(edit self, track: List<u8>, pen: Pen, span: Span) -> List<Span> {
  claim every step: Int {
    any_has(result, step) == (span.has(step) and not (old self).has(track, pen, step))
  }

  // The span counts as drawn from now on, but not for any other track or pen.
  claim every other_track: List<u8>, other_pen: Pen, step: Int {
    @has(other_track, other_pen, step)
      == ((old self).has(other_track, other_pen, step)
        or (other_track == track and other_pen == pen and span.has(step)))
  }

  number = @tracks.position_or_insert(track, [])
  edit layers = @tracks.value_at(number)
  at = if layers.size < many_pens {
    layers.find_where(layer => layer.pen == pen) else layers.size
  } else {
    @rounds.get_or_insert_by(number, () => Rounds.new()).find(layers, layer => layer.pen == pen)
  }

  if at == layers.size { layers.push(Layer { pen, coverage: Coverage.new() }) }
  fresh = layers[at].coverage.cover(span)
  for part in fresh { @marks.push(Mark { track: number, layer: at, span: part }) }
  fresh
}

// An Ink as it was after its first few marks. It only has the tracks that several pens share.
pub type Past { marks: Size, tracks: Map<Size, List<Coverage>> }

pub fn Past.new() -> Past { Past { marks: 0, tracks: Map() } }

// Takes in this many more of the ink's marks.
pub fn Past.advance<Pen: Owned + Copy + Equal>(edit self, ink: Ink<Pen>, count: Size) {
  for mark in ink.marks[@marks..@marks + count] {
    if ink.tracks.value_at(mark.track).size == 1 { continue }
    edit layers = @tracks.get_or_insert(mark.track, [])
    if mark.layer == layers.size { layers.push(Coverage.new()) }
    _ = layers[mark.layer].cover(mark.span)
  }

  @marks += count
}

// Whether the mark shares a step with another layer of its track.
fn Past.has_other_pen_under(self, mark: Mark) -> Bool {
  layers = @tracks.get(mark.track) else return false
  for layer, coverage in layers {
    if layer != mark.layer and coverage.has_any(mark.span) { return true }
  }

  false
}
