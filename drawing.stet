// The trail that a turtle leaves. It's kept as exact moves, and only rounded on the way out.
//
// This is a part of turtle.stet so that `Drawing.add` can be private. If a `pub` or `internal`
// function had a `proved require`, each user's release would have to prove it again, and most of
// the package's claims with it, for that user's type of pen.

part of turtle

// An unbroken line in one pen. It has at least two points, and one for the end of each move.
pub data Polyline<Pen: Owned> {
  pen: Pen,
  points: List<Point>,
  bounds: Bounds,
  is_closed: Bool,  // Whether it ends exactly where it starts. If so, the last point is the first.
}

// Whether the line's bounds hold its points, and a closed one ends on the very floats that it began
// with.
spec fn Polyline.is_well_rounded(self) -> Bool {
  @points.size >= 2
    and (not are_numbers(@points) or @bounds.holds(@points))
    and (not @is_closed or identical(@points[@points.size - 1], @points[0]))
}

// A polyline before it's rounded. A position can be large, and the way to a nearby one is usually
// small. So a stroke stores only the jump to its start, from where the stroke before it ended.
type Stroke<Pen: Owned> { pen: Pen, jump: Position, moves: List<Move> }
  claim @moves.size >= 1 and every move in @moves { move.steps != 0 }

spec fn Stroke.is_on(self, circle: Circle) -> Bool {
  circle.is_standard(@jump.terms) and every move in @moves { move.direction < circle.divisions }
}

pub type Drawing<Pen: Owned + Copy + Equal> {
  circle: Circle,
  strokes: List<Stroke<Pen>>,
  end: Position,  // Where the last stroke ends, or the origin.
}
  claim @circle.is_standard(@end.terms) and every stroke in @strokes { stroke.is_on(@circle) }
  claim every ruler: List<Int> {
    if is_ruler(ruler, @circle.divisions) { measure(ruler, @end.terms) == reach(ruler, @strokes) }
  }

// Where the last of the strokes ends.
spec fn reach<Pen: Owned>(ruler: [Int], strokes: [Stroke<Pen>]) -> Int {
  strokes.sum(stroke => measure(ruler, stroke.jump.terms) + measure(ruler, stroke.moves))
}

spec fn trail_of<Pen: Owned + Equal>(
  ruler: [Int],
  pen: Pen,
  strokes: [Stroke<Pen>],
) -> List<Segment> {
  last = strokes.last() else return []
  earlier = strokes[..strokes.size - 1]
  from = reach(ruler, earlier) + measure(ruler, last.jump.terms)
  trail_of(ruler, pen, earlier) + segments_of(ruler, is_same_pen(last.pen, pen), from, last.moves)
}

internal spec fn Drawing.trail(self, ruler: [Int], pen: Pen) -> List<Segment> {
  trail_of(ruler, pen, @strokes)
}

internal spec fn Drawing.divisions(self) -> Int { @circle.divisions }

spec fn Drawing.is_on(self, circle: Circle) -> Bool { @circle == circle }

fn Drawing.new(circle: Circle) -> Drawing<Pen> {
  Drawing { circle, strokes: [], end: Position.origin() }
}

// Draws a move. It continues the last stroke if that ends at `start` and has the same pen.
fn Drawing.add(edit self, pen: Pen, start: Position, move: Move) {
  proved require @circle.can_make(start, move)
  claim @circle == old @circle
  claim if move.steps == 0 { identical(self, old self) }
  claim every ruler: List<Int>, chosen: Pen {
    if move.steps != 0 and is_ruler(ruler, @divisions()) {
      added = segment_of(ruler, is_same_pen(pen, chosen), measure(ruler, start.terms), move)
      @trail(ruler, chosen) == (old self).trail(ruler, chosen) + [added]
    }
  }

  if move.steps == 0 { return }
  if start == @end and edit @strokes.last() is some(last) and last.pen == pen {
    last.moves.push(move)
  } else {
    @strokes.push(Stroke { pen, jump: start.minus(@end), moves: [move] })
  }

  @end = @circle.moved(start, move)
}

// Returns the lines in the order that they were drawn.
pub fn Drawing.polylines(self) -> List<Polyline<Pen>> {
  claim result.size == @strokes.size
  claim every line in result { line.is_well_rounded() }
  claim every at in 0..result.size {
    result[at].is_closed == truly_closes(@strokes[at].moves, @circle.divisions)
  }

  claim every ruler: List<Int>, chosen: Pen {
    if is_ruler(ruler, @divisions()) { are_lines_of(result, chosen, @trail(ruler, chosen)) }
  }

  var projector = Projector.new(@circle.divisions), position = Position.origin()
  var lines = List<Polyline<Pen>>()
  for done, stroke in @strokes {
    invariant every ruler: List<Int>, chosen: Pen {
      if is_ruler(ruler, @divisions()) {
        are_lines_of(lines, chosen, trail_of(ruler, chosen, @strokes[..done]))
      }
    }

    lines.push(stroke.polyline(@circle, edit position, edit projector))
  }

  lines
}

// The smallest rectangle that holds all the lines, or none if nothing is drawn. It doesn't allow
// for the width of a pen.
pub fn Drawing.bounds(self) -> Bounds? {
  claim (result is none) == @strokes.is_empty()
  claim if @polylines() returns lines and result is some(bounds) { holds_lines(bounds, lines) }

  lines = @polylines()
  var total: Bounds? = none
  for done, line in lines {
    invariant if total is some(bounds) {
      done > 0 and holds_lines(bounds, lines[..done])
    } else {
      done == 0
    }

    total = (total else line.bounds).union(line.bounds)
  }

  total
}

spec fn holds_lines<Pen: Owned>(bounds: Bounds, lines: [Polyline<Pen>]) -> Bool {
  if lines.all(line => are_numbers(line.points)) {
    every line in lines { bounds.holds(line.points) }
  }
}

// What it takes a machine to plot a drawing's lines in their order.
pub data Cost {
  lines: Int,
  pen_changes: Int,  // Picking up the first pen isn't one.
  travel: F64,  // In steps, with the pen up: from (0, 0) to the first line, and between the lines.
}

pub fn Drawing.cost(self) -> Cost {
  lines = @polylines()
  var pen_changes = 0, travel = 0.0, machine = Point { x: 0.0, y: 0.0 }
  for at, line in lines {
    if at > 0 and line.pen != lines[at - 1].pen { pen_changes += 1 }
    travel += distance(machine, line.points[0])
    machine = line.points[line.points.size - 1]
  }

  Cost { lines: lines.size, pen_changes, travel }
}

// The length of a gap between two lines, in steps.
pub type Gap = Int where it >= 0

// The same drawing, less each step that an equal pen had already drawn, in either direction. A move
// that's partly retraced is cut down to its new parts. What's left keeps its order and direction.
//
// The pen then stays down from a line to the next if one move of up to `longest_gap` steps leads
// there, and their pens are equal. It only crosses steps that it draws anyway, so none is added,
// and never one that another pen drew earlier, so none is hidden.
pub fn Drawing.without_retraces(self, longest_gap: Gap = 0) -> Drawing<Pen> {
  claim result.divisions() == @divisions()

  // Each pen is left with just the steps that it had, so none is lost, added or given to another.
  claim every ruler: List<Int>, chosen: Pen {
    if is_ruler(ruler, @divisions()) {
      have_same_steps(result.trail(ruler, chosen), @trail(ruler, chosen))
    }
  }

  // The moves that are kept don't depend on the gap, and no crossing is longer than it.
  claim every ruler: List<Int>, chosen: Pen {
    if @first_copies() returns (kept, _) and is_ruler(ruler, @divisions()) {
      (trail, plain) = (result.trail(ruler, chosen), kept.trail(ruler, chosen))
      if longest_gap == 0 { trail == plain } else { adds_only_crossings(trail, plain, longest_gap) }
    }
  }

  (kept, ink) = @first_copies()
  if longest_gap == 0 { kept } else { kept.joined(ink, longest_gap) }
}

// The first copy of each step, and the ink that those lay down.
fn Drawing.first_copies(self) -> (Drawing<Pen>, Ink<Pen>) {
  claim result.0.divisions() == @divisions()
  claim every ruler: List<Int>, chosen: Pen {
    if is_ruler(ruler, @divisions()) {
      have_same_steps(result.0.trail(ruler, chosen), @trail(ruler, chosen))
        and result.0.shows(ruler, chosen, result.1)
    }
  }

  var ink = Ink<Pen>.new(), kept = Drawing<Pen>.new(@circle), position = Position.origin()
  for at, stroke in @strokes {
    invariant kept.circle == @circle and @circle.is_standard(position.terms)
    invariant every ruler: List<Int>, chosen: Pen {
      if is_ruler(ruler, @divisions()) {
        measure(ruler, position.terms) == reach(ruler, @strokes[..at])
          and kept.shows(ruler, chosen, ink)
          and have_same_steps(kept.trail(ruler, chosen), trail_of(ruler, chosen, @strokes[..at]))
      }
    }

    position = position.plus(stroke.jump, 1)
    for done, move in stroke.moves {
      invariant kept.circle == @circle and @circle.is_standard(position.terms)
      invariant every ruler: List<Int>, chosen: Pen {
        if is_ruler(ruler, @divisions()) {
          from = reach(ruler, @strokes[..at]) + measure(ruler, stroke.jump.terms)
          begun = segments_of(ruler, is_same_pen(stroke.pen, chosen), from, stroke.moves[..done])
          measure(ruler, position.terms) == from + measure(ruler, stroke.moves[..done])
            and kept.shows(ruler, chosen, ink)
            and have_same_steps(
              kept.trail(ruler, chosen),
              trail_of(ruler, chosen, @strokes[..at]) + begun,
            )
        }
      }

      kept.add_new_steps(edit ink, stroke.pen, position, move)
      position = @circle.moved(position, move)
    }
  }

  (kept, ink)
}

// The same moves, and a crossing wherever the pen can stay down from one stroke to the next.
fn Drawing.joined(take self, ink: Ink<Pen>, longest_gap: Gap) -> Drawing<Pen> {
  spec kept = old self
  claim result.circle == kept.circle
  claim every ruler: List<Int>, chosen: Pen {
    if is_ruler(ruler, kept.divisions()) {
      adds_only_crossings(result.trail(ruler, chosen), kept.trail(ruler, chosen), longest_gap)
    }
  }

  claim every ruler: List<Int>, chosen: Pen {
    if is_ruler(ruler, kept.divisions()) and kept.shows(ruler, chosen, ink) {
      have_same_steps(result.trail(ruler, chosen), kept.trail(ruler, chosen))
    }
  }

  var joined = Drawing<Pen>.new(@circle), past = Past.new()
  for done, stroke in take @strokes {
    invariant every ruler: List<Int>, chosen: Pen {
      if is_ruler(ruler, kept.divisions()) {
        so_far = trail_of(ruler, chosen, kept.strokes[..done])
        measure(ruler, joined.end.terms) == reach(ruler, kept.strokes[..done])
          and adds_only_crossings(joined.trail(ruler, chosen), so_far, longest_gap)
      }
    }

    invariant every ruler: List<Int>, chosen: Pen, step: Step {
      if is_ruler(ruler, kept.divisions()) {
        is_kept = draws(trail_of(ruler, chosen, kept.strokes[..done]), step)
        if draws(joined.trail(ruler, chosen), step) {
          is_kept or is_inked(ink, ruler, chosen, step)
        } else {
          not is_kept
        }
      }
    }

    crossing = joined.crossing_to(stroke, ink, past, longest_gap)
    prove every ruler: List<Int>, chosen: Pen {
      if is_ruler(ruler, kept.divisions()) {
        line = joined.line_of(ruler, chosen, stroke)
        adds_only_crossings(
          joined.trail(ruler, chosen) + joined.way_of(ruler, chosen, stroke, crossing) + line,
          trail_of(ruler, chosen, kept.strokes[..done]) + line,
          longest_gap,
        )
      }
    } by {
      if is_ruler(ruler, kept.divisions()) {
        one_more_line(
          joined.trail(ruler, chosen),
          trail_of(ruler, chosen, kept.strokes[..done]),
          joined.way_of(ruler, chosen, stroke, crossing),
          joined.line_of(ruler, chosen, stroke),
          longest_gap,
        )
      }
    }

    past.advance(ink, stroke.moves.size)  // Each move that was kept made one mark.
    joined.add_stroke(stroke, crossing)
  }

  joined
}

// The next stroke's jump as one move, if the pen can stay down for it.
fn Drawing.crossing_to(
  self,
  next: Stroke<Pen>,
  ink: Ink<Pen>,
  past: Past,
  longest_gap: Gap,
) -> Move? {
  proved require next.is_on(@circle)
  claim if result is some(move) {
    @can_cross(move, next) and -longest_gap <= move.steps <= longest_gap
  }

  claim every ruler: List<Int>, chosen: Pen {
    if is_ruler(ruler, @divisions()) {
      way = @way_of(ruler, chosen, next, result)
      leads_on(@trail(ruler, chosen), way, @line_of(ruler, chosen, next), longest_gap)
    }
  }

  claim every ruler: List<Int>, chosen: Pen, step: Step {
    if is_ruler(ruler, @divisions()) and draws(@way_of(ruler, chosen, next, result), step) {
      is_inked(ink, ruler, chosen, step)
    }
  }

  last = try @strokes.last()
  if last.pen != next.pen { return none }
  move = try @circle.move_to(next.jump)
  if move.steps.abs() > longest_gap { return none }
  run = Run.of(@circle, @end, move)
  if ink.may_cross(run.track.key(), next.pen, run.span(), past) { move } else { none }
}

// Whether the move leads from the last stroke to the next, and their pens are equal.
spec fn Drawing.can_cross(self, move: Move, next: Stroke<Pen>) -> Bool {
  @strokes.last() is some(last)
    and last.pen == next.pen
    and move.direction < @divisions()
    and move.steps != 0
    and every ruler: List<Int> {
      if is_ruler(ruler, @divisions()) {
        move.steps * reading(ruler, move.direction) == measure(ruler, next.jump.terms)
      }
    }
}

spec fn is_inked<Pen: Owned + Copy + Equal>(
  ink: Ink<Pen>,
  ruler: [Int],
  pen: Pen,
  step: Step,
) -> Bool {
  any track: Track, number: Int {
    ink.has(key_of(track), pen, number) and step == track.step(ruler, number)
  }
}

// The trail that a crossing to the next stroke would add, and then the one that the stroke would.
spec fn Drawing.way_of(
  self,
  ruler: [Int],
  chosen: Pen,
  next: Stroke<Pen>,
  crossing: Move?,
) -> List<Segment> {
  move = crossing else return []
  [segment_of(ruler, is_same_pen(next.pen, chosen), measure(ruler, @end.terms), move)]
}

spec fn Drawing.line_of(self, ruler: [Int], chosen: Pen, next: Stroke<Pen>) -> List<Segment> {
  from = measure(ruler, @end.terms) + measure(ruler, next.jump.terms)
  segments_of(ruler, is_same_pen(next.pen, chosen), from, next.moves)
}

// Draws a stroke whose jump is from this drawing's end. With a crossing, it continues the last one.
fn Drawing.add_stroke(edit self, take stroke: Stroke<Pen>, crossing: Move?) {
  proved require stroke.is_on(@circle) and if crossing is some(move) { @can_cross(move, stroke) }
  claim @circle == old @circle
  claim every ruler: List<Int> {
    if is_ruler(ruler, @divisions()) {
      measure(ruler, @end.terms) == measure(ruler, (old @end).terms) + reach(ruler, [old stroke])
    }
  }

  claim every ruler: List<Int>, chosen: Pen {
    if is_ruler(ruler, @divisions()) {
      @trail(ruler, chosen)
        == (old self).trail(ruler, chosen)
          + (old self).way_of(ruler, chosen, old stroke, crossing)
          + (old self).line_of(ruler, chosen, old stroke)
    }
  }

  var end = @end.plus(stroke.jump, 1)
  for done, move in stroke.moves {
    invariant @circle.is_standard(end.terms) and every ruler: List<Int> {
      if is_ruler(ruler, @divisions()) {
        measure(ruler, end.terms)
          == measure(ruler, @end.terms)
            + measure(ruler, stroke.jump.terms)
            + measure(ruler, stroke.moves[..done])
      }
    }

    end = @circle.moved(end, move)
  }

  if crossing is some(move) {
    edit moves = @strokes[@strokes.size - 1].moves
    moves.push(move)
    moves.extend(stroke.moves)
  } else {
    @strokes.push(stroke)
  }

  @end = end
}

// Draws the parts of a move that `ink` doesn't have in this pen, and notes them there.
fn Drawing.add_new_steps(edit self, edit ink: Ink<Pen>, pen: Pen, start: Position, move: Move) {
  proved require @circle.can_make(start, move)
  claim @circle == old @circle
  claim every ruler: List<Int>, chosen: Pen, step: Step {
    if is_ruler(ruler, @divisions()) and (old self).shows(ruler, chosen, old ink) {
      is_added = is_same_pen(pen, chosen) and makes(ruler, start, move, step)
      @has_gained(old self, ruler, chosen, step, is_added)
    }
  }

  claim every ruler: List<Int>, chosen: Pen {
    if is_ruler(ruler, @divisions()) and (old self).shows(ruler, chosen, old ink) {
      @shows(ruler, chosen, ink)
    }
  }

  run = Run.of(@circle, start, move)
  fresh = ink.draw(run.track.key(), pen, run.span())
  prove every track: Track {
    if key_of(track) == key_of(run.track) { track == run.track }
  } by {
    keys_differ(track, run.track)
  }

  @add_all(pen, run.moves_over(@circle, fresh))
}

fn Drawing.add_all(edit self, pen: Pen, pieces: [(Position, Move)]) {
  proved require every piece in pieces { @circle.can_make(piece.0, piece.1) }
  claim @circle == old @circle
  claim every ruler: List<Int>, chosen: Pen, step: Step {
    if is_ruler(ruler, @divisions()) {
      is_added = is_same_pen(pen, chosen)
        and any piece in pieces { makes(ruler, piece.0, piece.1, step) }
      @has_gained(old self, ruler, chosen, step, is_added)
    }
  }

  for (start, move) in pieces { @add(pen, start, move) }
}

// Whether the chosen pen has the step just if it had it before, or the step is added.
spec fn Drawing.has_gained(
  self,
  before: Drawing<Pen>,
  ruler: [Int],
  chosen: Pen,
  step: Step,
  is_added: Bool,
) -> Bool {
  draws(@trail(ruler, chosen), step) == (draws(before.trail(ruler, chosen), step) or is_added)
}

// Whether every step that `ink` has for the chosen pen is really in the drawing.
spec fn Drawing.shows(self, ruler: [Int], chosen: Pen, ink: Ink<Pen>) -> Bool {
  every key: List<u8>, track: Track, number: Int {
    if key == key_of(track) and ink.has(key, chosen, number) {
      draws(@trail(ruler, chosen), track.step(ruler, number))
    }
  }
}

// The same moves, in an order that saves a machine's time. Each pen is picked up once, and draws
// the fewest lines possible, always going on to the one that can be started nearest.
//
// The pens in `first` come first, in that order, and then the rest in the order that they first
// drew. Moves may be reversed, unless `keep_direction` is set.
pub fn Drawing.arranged(self, first: [Pen] = [], keep_direction: Bool = false) -> Drawing<Pen> {
  claim result.divisions() == @divisions()

  // Each pen draws each move just as often as it did, and the same way if direction is kept.
  claim every ruler: List<Int>, chosen: Pen, ends: Ends {
    if is_ruler(ruler, @divisions()) and ends.is_directed == keep_direction {
      times_drawn(result.trail(ruler, chosen), ends) == times_drawn(@trail(ruler, chosen), ends)
    }
  }

  claim every ruler: List<Int>, chosen: Pen {
    if is_ruler(ruler, @divisions()) and chosen == chosen {
      is_picked_up_once(result.trail(ruler, chosen))
    }
  }

  var batches = @batches()
  batches.sort_by(batch => first.find_where(pen => pen == batch.pen) else first.size)

  var arranged = Drawing<Pen>.new(@circle), projector = Projector.new(@circle.divisions)
  var machine = Point { x: 0.0, y: 0.0 }
  for done, batch in batches {
    invariant arranged.circle == @circle
    invariant every ruler: List<Int>, chosen: Pen, ends: Ends {
      if is_ruler(ruler, @divisions()) and ends.is_directed == keep_direction {
        times_drawn(arranged.trail(ruler, chosen), ends)
          == times_in(batches[..done], ruler, chosen, ends)
      }
    }

    invariant every ruler: List<Int>, chosen: Pen {
      if is_ruler(ruler, @divisions()) and chosen == chosen {
        trail = arranged.trail(ruler, chosen)
        is_picked_up_once(trail)
          and (batches[..done].count(each => each.pen == chosen) > 0
            or trail.all(segment => not segment.has_pen))
      }
    }

    arranged.add_batch(batch, batch.route(keep_direction, edit projector, edit machine))
  }

  arranged
}

spec fn times_in<Pen: Owned + Equal>(
  batches: [Batch<Pen>],
  ruler: [Int],
  chosen: Pen,
  ends: Ends,
) -> Int {
  batches.sum(batch => if is_same_pen(batch.pen, chosen) { batch.times(ruler, ends) } else { 0 })
}

fn Drawing.add_batch(edit self, batch: Batch<Pen>, route: [Leg]) {
  proved require batch.is_on(@circle) and every leg in route { leg.edge < batch.pieces.size }
  claim @circle == old @circle
  claim every ruler: List<Int>, chosen: Pen, ends: Ends {
    if is_ruler(ruler, @divisions()) and (not ends.is_directed or batch.keeps_direction(route)) {
      added = if is_same_pen(batch.pen, chosen) { batch.times_along(route, ruler, ends) } else { 0 }
      times_drawn(@trail(ruler, chosen), ends)
        == times_drawn((old self).trail(ruler, chosen), ends) + added
    }
  }

  claim every ruler: List<Int>, chosen: Pen {
    if is_ruler(ruler, @divisions()) {
      continues_in(
        @trail(ruler, chosen),
        (old self).trail(ruler, chosen),
        is_same_pen(batch.pen, chosen),
      )
    }
  }

  for done, leg in route {
    invariant @circle == old @circle
    invariant every ruler: List<Int>, chosen: Pen, ends: Ends {
      if is_ruler(ruler, @divisions()) and (not ends.is_directed or batch.keeps_direction(route)) {
        added = if is_same_pen(batch.pen, chosen) {
          batch.times_along(route[..done], ruler, ends)
        } else {
          0
        }

        times_drawn(@trail(ruler, chosen), ends)
          == times_drawn((old self).trail(ruler, chosen), ends) + added
      }
    }

    invariant every ruler: List<Int>, chosen: Pen {
      if is_ruler(ruler, @divisions()) {
        continues_in(
          @trail(ruler, chosen),
          (old self).trail(ruler, chosen),
          is_same_pen(batch.pen, chosen),
        )
      }
    }

    (start, move) = batch.move_along(@circle, leg)
    @add(batch.pen, start, move)
  }
}

// Whether the trail is the one before it, and then moves that are all in the chosen pen or all not.
spec fn continues_in(trail: [Segment], before: [Segment], has_pen: Bool) -> Bool {
  before.is_prefix_of(trail)
    and every at in before.size..trail.size { trail[at].has_pen == has_pen }
}

// A batch for each pen, in the order that they first drew. A pen that isn't equal to itself gets
// one for each stroke, and its strokes are single moves.
fn Drawing.batches(self) -> List<Batch<Pen>> {
  claim every batch in result { batch.is_on(@circle) }
  claim every chosen: Pen { result.count(batch => batch.pen == chosen) <= 1 }
  claim every ruler: List<Int>, chosen: Pen, ends: Ends {
    if is_ruler(ruler, @divisions()) {
      times_in(result, ruler, chosen, ends) == times_drawn(@trail(ruler, chosen), ends)
    }
  }

  var batches = List<Batch<Pen>>(), rounds = Rounds.new(), position = Position.origin()
  for done, stroke in @strokes {
    invariant @circle.is_standard(position.terms)
      and every batch in batches { batch.is_on(@circle) }
    invariant every chosen: Pen { batches.count(batch => batch.pen == chosen) <= 1 }
    invariant every ruler: List<Int> {
      if is_ruler(ruler, @divisions()) {
        measure(ruler, position.terms) == reach(ruler, @strokes[..done])
      }
    }

    invariant every ruler: List<Int>, chosen: Pen, ends: Ends {
      if is_ruler(ruler, @divisions()) {
        times_in(batches, ruler, chosen, ends)
          == times_drawn(trail_of(ruler, chosen, @strokes[..done]), ends)
      }
    }

    position = position.plus(stroke.jump, 1)
    spec start = position
    at = batch_for(stroke.pen, batches, edit rounds)
    if at == batches.size { batches.push(Batch.new(stroke.pen)) }
    spec ready = batches
    batches[at].add(@circle, edit position, stroke.moves)
    prove every ruler: List<Int>, chosen: Pen, ends: Ends {
      if is_ruler(ruler, @divisions()) {
        added = segments_of(
          ruler,
          is_same_pen(stroke.pen, chosen),
          measure(ruler, start.terms),
          stroke.moves,
        )
        times_in(batches, ruler, chosen, ends)
          == times_in(ready, ruler, chosen, ends) + times_drawn(added, ends)
      }
    }
  }

  batches
}

// The place of the pen's batch, or of a new one. A pen that isn't equal to itself would search them
// all in vain, for each of its moves.
fn batch_for<Pen: Owned + Equal>(pen: Pen, batches: [Batch<Pen>], edit rounds: Rounds) -> Size {
  if pen == pen { rounds.find(batches, batch => batch.pen == pen) } else { batches.size }
}

// Takes `position` from the end of the stroke before this one to the end of this one.
fn Stroke.polyline<Pen: Owned + Copy + Equal>(
  self,
  circle: Circle,
  edit position: Position,
  edit projector: Projector,
) -> Polyline<Pen> {
  proved require @is_on(circle) and circle.is_standard(position.terms)
  claim circle.is_standard(position.terms)
  claim result.is_closed == truly_closes(@moves, circle.divisions)
  claim identical(result.pen, @pen) and result.points.size == @moves.size + 1
  claim result.is_well_rounded()

  start = position.plus(@jump, 1)
  position = start
  var points: List<Point> = [projector.point(start)]
  for done, move in @moves {
    invariant every ruler: List<Int> {
      if is_ruler(ruler, circle.divisions) {
        measure(ruler, position.terms)
          == measure(ruler, start.terms) + measure(ruler, @moves[..done])
      }
    }

    position = circle.moved(position, move)
    points.push(projector.point(position))
  }

  proof equal_if_same_place(circle, position.terms, start.terms)
  bounds = bounds_of(points)
  Polyline { pen: @pen, points, bounds, is_closed: position == start }
}
