// Arranges a drawing for a plotter: gathers each pen's moves in a batch, and draws the batches in
// turn. batch.stet finds the order of the moves in each.

part of turtle

// The same moves, in an order that saves a machine's time. Each pen is picked up once, and draws
// the fewest lines possible, always going on to the one that can be started nearest.
//
// The pens in `first` come first, in that order, and then the rest in the order that they first
// drew. Moves may be reversed, unless `keep_direction` is set.
pub fn Drawing.arranged(self, first: [Pen] = [], keep_direction: Bool = false) -> Drawing<Pen> {
  claim result.divisions() == @divisions()

  // Each pen draws each move just as often as it did, and the same way if direction is kept.
  claim every ruler: List<Int>, chosen: Pen, ends: Ends {
    if is_ruler(ruler, @divisions()) and ends.is_directed == keep_direction {
      times_drawn(result.trail(ruler, chosen), ends) == times_drawn(@trail(ruler, chosen), ends)
    }
  }

  claim every ruler: List<Int>, chosen: Pen {
    if is_ruler(ruler, @divisions()) and chosen == chosen {
      is_picked_up_once(result.trail(ruler, chosen))
    }
  }

  var batches = @batches()
  batches.sort_by(batch => first.find_where(pen => pen == batch.pen) else first.size)

  var arranged = Drawing<Pen>.new(@circle), projector = Projector.new(@circle.divisions)
  var machine = Point { x: 0.0, y: 0.0 }
  for done, batch in batches {
    invariant every ruler: List<Int>, chosen: Pen, ends: Ends {
      if is_ruler(ruler, @divisions()) and ends.is_directed == keep_direction {
        times_drawn(arranged.trail(ruler, chosen), ends)
          == times_in(batches[..done], ruler, chosen, ends)
      }
    }

    invariant every ruler: List<Int>, chosen: Pen {
      if is_ruler(ruler, @divisions()) and chosen == chosen {
        trail = arranged.trail(ruler, chosen)
        is_picked_up_once(trail)
          and (batches[..done].count(each => each.pen == chosen) > 0
            or trail.all(segment => not segment.has_pen))
      }
    }

    arranged.add_batch(batch, batch.route(keep_direction, edit projector, edit machine))
  }

  arranged
}

// A batch for each pen, in the order that they first drew. A pen that isn't equal to itself gets
// one for each stroke, and its strokes are single moves.
fn Drawing.batches(self) -> List<Batch<Pen>> {
  claim every batch in result { batch.is_on(@circle) }
  claim every chosen: Pen { result.count(batch => batch.pen == chosen) <= 1 }
  claim every ruler: List<Int>, chosen: Pen, ends: Ends {
    if is_ruler(ruler, @divisions()) {
      times_in(result, ruler, chosen, ends) == times_drawn(@trail(ruler, chosen), ends)
    }
  }

  var batches = List<Batch<Pen>>(), rounds = Rounds.new(), position = Position.origin()
  for done, stroke in @strokes {
    invariant @circle.is_standard(position.terms)
      and every batch in batches { batch.is_on(@circle) }
    invariant every chosen: Pen { batches.count(batch => batch.pen == chosen) <= 1 }
    invariant every ruler: List<Int> {
      if is_ruler(ruler, @divisions()) {
        measure(ruler, position.terms) == reach(ruler, @strokes[..done])
      }
    }

    invariant every ruler: List<Int>, chosen: Pen, ends: Ends {
      if is_ruler(ruler, @divisions()) {
        times_in(batches, ruler, chosen, ends)
          == times_drawn(trail_of(ruler, chosen, @strokes[..done]), ends)
      }
    }

    position = position.plus(stroke.jump, 1)
    spec start = position

    // Unlike `Ink.draw`, this guesses however few the pens are, since it has only one history to
    // keep.
    at = rounds.find(stroke.pen, batches, batch => batch.pen)
    if at == batches.size { batches.push(Batch.new(stroke.pen)) }
    spec ready = batches
    batches[at].add(@circle, edit position, stroke.moves)
    prove every ruler: List<Int>, chosen: Pen, ends: Ends {
      if is_ruler(ruler, @divisions()) {
        added = segments_of(
          ruler,
          is_same_pen(stroke.pen, chosen),
          measure(ruler, start.terms),
          stroke.moves,
        )
        times_in(batches, ruler, chosen, ends)
          == times_in(ready, ruler, chosen, ends) + times_drawn(added, ends)
      }
    }
  }

  batches
}

fn Drawing.add_batch(edit self, batch: Batch<Pen>, route: [Leg]) {
  proved require batch.is_on(@circle) and every leg in route { leg.edge < batch.pieces.size }
  claim @circle == old @circle
  claim every ruler: List<Int>, chosen: Pen, ends: Ends {
    if is_ruler(ruler, @divisions()) and (not ends.is_directed or batch.keeps_direction(route)) {
      added = if is_same_pen(batch.pen, chosen) { batch.times_along(route, ruler, ends) } else { 0 }
      times_drawn(@trail(ruler, chosen), ends)
        == times_drawn((old self).trail(ruler, chosen), ends) + added
    }
  }

  claim every ruler: List<Int>, chosen: Pen {
    if is_ruler(ruler, @divisions()) {
      continues_in(
        @trail(ruler, chosen),
        (old self).trail(ruler, chosen),
        is_same_pen(batch.pen, chosen),
      )
    }
  }

  for done, leg in route {
    invariant every ruler: List<Int>, chosen: Pen, ends: Ends {
      if is_ruler(ruler, @divisions()) and (not ends.is_directed or batch.keeps_direction(route)) {
        added = if is_same_pen(batch.pen, chosen) {
          batch.times_along(route[..done], ruler, ends)
        } else {
          0
        }

        times_drawn(@trail(ruler, chosen), ends)
          == times_drawn((old self).trail(ruler, chosen), ends) + added
      }
    }

    (start, move) = batch.move_along(@circle, leg)
    @add(batch.pen, start, move)
  }
}

spec fn times_in<Pen: Owned + Equal>(
  batches: [Batch<Pen>],
  ruler: [Int],
  chosen: Pen,
  ends: Ends,
) -> Int {
  batches.sum(batch => if is_same_pen(batch.pen, chosen) { batch.times(ruler, ends) } else { 0 })
}

// Whether the trail is the one before it, and then moves that are all in the chosen pen or all not.
spec fn continues_in(trail: [Segment], before: [Segment], has_pen: Bool) -> Bool {
  before.is_prefix_of(trail)
    and every at in before.size..trail.size { trail[at].has_pen == has_pen }
}
