// Removes the steps that an equal pen had already drawn. gaps.stet then joins what's left.

part of turtle

// The same drawing, less each step that an equal pen had already drawn, in either direction. A move
// that's partly retraced is cut down to its new parts. What's left keeps its order and direction.
//
// The pen then stays down from a line to the next if one move of up to `longest_gap` steps leads
// there, and their pens are equal. It only crosses steps that it draws anyway, so none is added,
// and never one that another pen drew earlier, so none is hidden.
pub fn Drawing.without_retraces(self, longest_gap: Gap = 0) -> Drawing<Pen> {
  claim result.divisions() == @divisions()

  // Each pen is left with just the steps that it had, so none is lost, added or given to another.
  claim every ruler: List<Int>, chosen: Pen {
    if is_ruler(ruler, @divisions()) {
      have_same_steps(result.trail(ruler, chosen), @trail(ruler, chosen))
    }
  }

  // The moves that are kept don't depend on the gap, and no crossing is longer than it.
  claim every ruler: List<Int>, chosen: Pen {
    if @first_copies() returns (kept, _) and is_ruler(ruler, @divisions()) {
      (trail, plain) = (result.trail(ruler, chosen), kept.trail(ruler, chosen))
      if longest_gap == 0 { trail == plain } else { adds_only_crossings(trail, plain, longest_gap) }
    }
  }

  (kept, ink) = @first_copies()
  if longest_gap == 0 { kept } else { kept.joined(ink, longest_gap) }
}

// The first copy of each step, and the ink that those lay down. In that ink, a move's time is the
// number of strokes that had been kept before it.
fn Drawing.first_copies(self) -> (Drawing<Pen>, Ink<Pen>) {
  claim result.0.divisions() == @divisions()
  claim every ruler: List<Int>, chosen: Pen {
    if is_ruler(ruler, @divisions()) {
      have_same_steps(result.0.trail(ruler, chosen), @trail(ruler, chosen))
        and result.0.shows(ruler, chosen, result.1)
    }
  }

  var ink = Ink<Pen>.new(), kept = Drawing<Pen>.new(@circle), position = Position.origin()
  for at, stroke in @strokes {
    invariant kept.circle == @circle and @circle.is_standard(position.terms)
    invariant every ruler: List<Int>, chosen: Pen {
      if is_ruler(ruler, @divisions()) {
        measure(ruler, position.terms) == reach(ruler, @strokes[..at])
          and kept.shows(ruler, chosen, ink)
          and have_same_steps(kept.trail(ruler, chosen), trail_of(ruler, chosen, @strokes[..at]))
      }
    }

    position = position.plus(stroke.jump, 1)
    for done, move in stroke.moves {
      invariant kept.circle == @circle and @circle.is_standard(position.terms)
      invariant every ruler: List<Int>, chosen: Pen {
        if is_ruler(ruler, @divisions()) {
          from = reach(ruler, @strokes[..at]) + measure(ruler, stroke.jump.terms)
          begun = segments_of(ruler, is_same_pen(stroke.pen, chosen), from, stroke.moves[..done])
          measure(ruler, position.terms) == from + measure(ruler, stroke.moves[..done])
            and kept.shows(ruler, chosen, ink)
            and have_same_steps(
              kept.trail(ruler, chosen),
              trail_of(ruler, chosen, @strokes[..at]) + begun,
            )
        }
      }

      kept.add_new_steps(edit ink, stroke.pen, position, move)
      position = @circle.moved(position, move)
    }
  }

  (kept, ink)
}

// Draws the parts of a move that `ink` doesn't have in this pen, and notes them there.
fn Drawing.add_new_steps(edit self, edit ink: Ink<Pen>, pen: Pen, start: Position, move: Move) {
  proved require @circle.can_make(start, move)
  claim @circle == old @circle
  claim every ruler: List<Int>, chosen: Pen, step: Step {
    if is_ruler(ruler, @divisions()) and (old self).shows(ruler, chosen, old ink) {
      is_added = is_same_pen(pen, chosen) and makes(ruler, start, move, step)
      @has_gained(old self, ruler, chosen, step, is_added)
    }
  }

  claim every ruler: List<Int>, chosen: Pen {
    if is_ruler(ruler, @divisions()) and (old self).shows(ruler, chosen, old ink) {
      @shows(ruler, chosen, ink)
    }
  }

  run = Run.of(@circle, start, move)
  fresh = ink.draw(run.track.key(), pen, run.span(), time: @strokes.size)
  prove every track: Track {
    if key_of(track) == key_of(run.track) { track == run.track }
  } by {
    keys_differ(track, run.track)
  }

  @add_all(pen, run.moves_over(@circle, fresh))
}

fn Drawing.add_all(edit self, pen: Pen, pieces: [(Position, Move)]) {
  proved require every piece in pieces { @circle.can_make(piece.0, piece.1) }
  claim @circle == old @circle
  claim every ruler: List<Int>, chosen: Pen, step: Step {
    if is_ruler(ruler, @divisions()) {
      is_added = is_same_pen(pen, chosen)
        and any piece in pieces { makes(ruler, piece.0, piece.1, step) }
      @has_gained(old self, ruler, chosen, step, is_added)
    }
  }

  for (start, move) in pieces { @add(pen, start, move) }
}

// Whether the chosen pen has the step just if it had it before, or the step is added.
spec fn Drawing.has_gained(
  self,
  before: Drawing<Pen>,
  ruler: [Int],
  chosen: Pen,
  step: Step,
  is_added: Bool,
) -> Bool {
  draws(@trail(ruler, chosen), step) == (draws(before.trail(ruler, chosen), step) or is_added)
}

// Whether every step that `ink` has for the chosen pen is really in the drawing.
spec fn Drawing.shows(self, ruler: [Int], chosen: Pen, ink: Ink<Pen>) -> Bool {
  every key: List<u8>, track: Track, number: Int {
    if key == key_of(track) and ink.has(key, chosen, number) {
      draws(@trail(ruler, chosen), track.step(ruler, number))
    }
  }
}
