// Keeps the pen down over short gaps, once the retraces have been removed.

part of turtle

// The length of a gap between two lines, in steps.
pub type Gap = Int where it >= 0

// The same moves, and a crossing wherever the pen can stay down from one stroke to the next. The
// drawing and the ink are those from `first_copies`.
fn Drawing.joined(take self, ink: Ink<Pen>, longest_gap: Gap) -> Drawing<Pen> {
  spec kept = old self
  claim result.circle == kept.circle
  claim every ruler: List<Int>, chosen: Pen {
    if is_ruler(ruler, kept.divisions()) {
      adds_only_crossings(result.trail(ruler, chosen), kept.trail(ruler, chosen), longest_gap)
    }
  }

  claim every ruler: List<Int>, chosen: Pen {
    if is_ruler(ruler, kept.divisions()) and kept.shows(ruler, chosen, ink) {
      have_same_steps(result.trail(ruler, chosen), kept.trail(ruler, chosen))
    }
  }

  var joined = Drawing<Pen>.new(@circle), past = Past.new()
  for done, stroke in take @strokes {
    invariant every ruler: List<Int>, chosen: Pen {
      if is_ruler(ruler, kept.divisions()) {
        so_far = trail_of(ruler, chosen, kept.strokes[..done])
        measure(ruler, joined.end.terms) == reach(ruler, kept.strokes[..done])
          and adds_only_crossings(joined.trail(ruler, chosen), so_far, longest_gap)
      }
    }

    invariant every ruler: List<Int>, chosen: Pen, step: Step {
      if is_ruler(ruler, kept.divisions()) {
        is_kept = draws(trail_of(ruler, chosen, kept.strokes[..done]), step)
        if draws(joined.trail(ruler, chosen), step) {
          is_kept or is_inked(ink, ruler, chosen, step)
        } else {
          not is_kept
        }
      }
    }

    // The past then has every move before this stroke, and all of the move that begins it. That one
    // is in the stroke's own pen, so it can't stop the crossing.
    past.advance_to(ink, time: done)
    crossing = joined.crossing_to(stroke, ink, past, longest_gap)
    prove every ruler: List<Int>, chosen: Pen {
      if is_ruler(ruler, kept.divisions()) {
        line = joined.line_of(ruler, chosen, stroke)
        adds_only_crossings(
          joined.trail(ruler, chosen) + joined.way_of(ruler, chosen, stroke, crossing) + line,
          trail_of(ruler, chosen, kept.strokes[..done]) + line,
          longest_gap,
        )
      }
    } by {
      if is_ruler(ruler, kept.divisions()) {
        one_more_line(
          joined.trail(ruler, chosen),
          trail_of(ruler, chosen, kept.strokes[..done]),
          joined.way_of(ruler, chosen, stroke, crossing),
          joined.line_of(ruler, chosen, stroke),
          longest_gap,
        )
      }
    }

    joined.add_stroke(stroke, crossing)
  }

  joined
}

// The next stroke's jump as one move, if the pen can stay down for it.
fn Drawing.crossing_to(
  self,
  next: Stroke<Pen>,
  ink: Ink<Pen>,
  past: Past,
  longest_gap: Gap,
) -> Move? {
  proved require next.is_on(@circle)
  claim if result is some(move) {
    @can_cross(move, next) and -longest_gap <= move.steps <= longest_gap
  }

  claim every ruler: List<Int>, chosen: Pen {
    if is_ruler(ruler, @divisions()) {
      way = @way_of(ruler, chosen, next, result)
      leads_on(@trail(ruler, chosen), way, @line_of(ruler, chosen, next), longest_gap)
    }
  }

  claim every ruler: List<Int>, chosen: Pen, step: Step {
    if is_ruler(ruler, @divisions()) and draws(@way_of(ruler, chosen, next, result), step) {
      is_inked(ink, ruler, chosen, step)
    }
  }

  last = try @strokes.last()
  if last.pen != next.pen { return none }
  move = try @circle.move_to(next.jump)
  if move.steps.abs() > longest_gap { return none }
  run = Run.of(@circle, @end, move)
  if ink.may_cross(run.track.key(), next.pen, run.span(), past) { move } else { none }
}

// Draws a stroke whose jump is from this drawing's end. With a crossing, it continues the last one.
fn Drawing.add_stroke(edit self, take stroke: Stroke<Pen>, crossing: Move?) {
  proved require stroke.is_on(@circle) and if crossing is some(move) { @can_cross(move, stroke) }
  claim @circle == old @circle
  claim every ruler: List<Int> {
    if is_ruler(ruler, @divisions()) {
      measure(ruler, @end.terms) == measure(ruler, (old @end).terms) + reach(ruler, [old stroke])
    }
  }

  claim every ruler: List<Int>, chosen: Pen {
    if is_ruler(ruler, @divisions()) {
      @trail(ruler, chosen)
        == (old self).trail(ruler, chosen)
          + (old self).way_of(ruler, chosen, old stroke, crossing)
          + (old self).line_of(ruler, chosen, old stroke)
    }
  }

  var end = @end.plus(stroke.jump, 1)
  for done, move in stroke.moves {
    invariant @circle.is_standard(end.terms) and every ruler: List<Int> {
      if is_ruler(ruler, @divisions()) {
        measure(ruler, end.terms)
          == measure(ruler, @end.terms)
            + measure(ruler, stroke.jump.terms)
            + measure(ruler, stroke.moves[..done])
      }
    }

    end = @circle.moved(end, move)
  }

  if crossing is some(move) {
    edit moves = @strokes[@strokes.size - 1].moves
    moves.push(move)
    moves.extend(stroke.moves)
  } else {
    @strokes.push(stroke)
  }

  @end = end
}

// Whether the move leads from the last stroke to the next, and their pens are equal.
spec fn Drawing.can_cross(self, move: Move, next: Stroke<Pen>) -> Bool {
  @strokes.last() is some(last)
    and last.pen == next.pen
    and move.direction < @divisions()
    and move.steps != 0
    and every ruler: List<Int> {
      if is_ruler(ruler, @divisions()) {
        move.steps * reading(ruler, move.direction) == measure(ruler, next.jump.terms)
      }
    }
}

spec fn is_inked<Pen: Owned + Copy + Equal>(
  ink: Ink<Pen>,
  ruler: [Int],
  pen: Pen,
  step: Step,
) -> Bool {
  any track: Track, number: Int {
    ink.has(key_of(track), pen, number) and step == track.step(ruler, number)
  }
}

// The trail that a crossing to the next stroke would add, and then the one that the stroke would.
spec fn Drawing.way_of(
  self,
  ruler: [Int],
  chosen: Pen,
  next: Stroke<Pen>,
  crossing: Move?,
) -> List<Segment> {
  move = crossing else return []
  [segment_of(ruler, is_same_pen(next.pen, chosen), measure(ruler, @end.terms), move)]
}

spec fn Drawing.line_of(self, ruler: [Int], chosen: Pen, next: Stroke<Pen>) -> List<Segment> {
  from = measure(ruler, @end.terms) + measure(ruler, next.jump.terms)
  segments_of(ruler, is_same_pen(next.pen, chosen), from, next.moves)
}
