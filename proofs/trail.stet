// What a drawing means, for the proofs. Nothing here is built.
//
// A *trail* lists the moves that were drawn, in order, as one ruler sees them, and marks those that
// one chosen pen drew. The claims hold for every ruler and every pen, so they fix each move's place
// and its pen. They can't just name that pen, since equal pens such as 0.0 and -0.0 share a line.

import ../exact { Move }
import ../turtle { Polyline }
import ./rulers { measure, reading }

// A move that was drawn. `stride` is the ruler's reading for one step in its direction.
pub spec data Segment { has_pen: Bool, from: Int, stride: Int, steps: Int }

// A pen that holds a NaN isn't equal to itself, but it's still the same pen.
pub spec fn is_same_pen<Pen: Owned + Equal>(a: Pen, b: Pen) -> Bool { a == b or identical(a, b) }

pub spec fn segment_of(ruler: [Int], has_pen: Bool, from: Int, move: Move) -> Segment {
  Segment { has_pen, from, stride: reading(ruler, move.direction), steps: move.steps }
}

// The trail of some moves that follow one another.
pub spec fn segments_of(ruler: [Int], has_pen: Bool, from: Int, moves: [Move]) -> List<Segment> {
  claim result.size == moves.size
  claim every at in 0..moves.size {
    result[at] == segment_of(ruler, has_pen, from + measure(ruler, moves[..at]), moves[at])
  }

  last = moves.last() else return []
  earlier = moves[..moves.size - 1]
  segments_of(ruler, has_pen, from, earlier)
    + [segment_of(ruler, has_pen, from + measure(ruler, earlier), last)]
}

pub spec fn Segment.to(self) -> Int { @from + @steps * @stride }

// Whether the polylines divide the whole trail among them, in order.
pub spec fn are_lines_of<Pen: Owned + Equal>(
  lines: [Polyline<Pen>],
  chosen: Pen,
  trail: [Segment],
) -> Bool {
  last = lines.last() else return trail.is_empty()
  cut = trail.size - (last.points.size - 1)
  0 <= cut < trail.size
    and are_lines_of(lines[..lines.size - 1], chosen, trail[..cut])
    and is_line_of(last, chosen, trail[cut..])
}

// The moves are all in the line's pen and join end to end, and a closed line's come back.
pub spec fn is_line_of<Pen: Owned + Equal>(
  line: Polyline<Pen>,
  chosen: Pen,
  moves: [Segment],
) -> Bool {
  moves.size >= 1
    and line.points.size == moves.size + 1
    and (every move in moves { move.has_pen == is_same_pen(line.pen, chosen) })
    and (every at in 1..moves.size { moves[at].from == moves[at - 1].to() })
    and (not line.is_closed or moves[moves.size - 1].to() == moves[0].from)
}

// A whole move, by its two ends. Unless it's directed, it's the same move when it's reversed.
pub spec data Ends { from: Int, to: Int, is_directed: Bool }

pub spec fn Ends.fit(self, from: Int, to: Int) -> Bool {
  (from == @from and to == @to) or (not @is_directed and from == @to and to == @from)
}

// How often the chosen pen has drawn that move.
pub spec fn times_drawn(trail: [Segment], ends: Ends) -> Int {
  trail.count(segment => segment.has_pen and ends.fit(segment.from, segment.to()))
}

// Whether no other pen draws between two moves of the chosen one.
pub spec fn is_picked_up_once(trail: [Segment]) -> Bool {
  every later in 0..trail.size {
    every at in 0..later {
      if trail[at].has_pen and trail[later].has_pen { trail[at + 1].has_pen }
    }
  }
}

// Whether `joined` has all the moves of `kept`, in order and just as they were, and nothing else
// but a crossing between some of them.
pub spec fn adds_only_crossings(joined: [Segment], kept: [Segment], longest: Int) -> Bool {
  last = kept.last() else return joined.is_empty()
  (earlier, at) = (kept[..kept.size - 1], joined.size - 1)
  at >= 0
    and joined[at] == last
    and (adds_only_crossings(joined[..at], earlier, longest)
      or (at >= 2
        and joined[at - 1].crosses(joined[at - 2], last, longest)
        and adds_only_crossings(joined[..at - 1], earlier, longest)))
}

// Whether this is a short enough move from the end of one move to the start of another, in the pen
// of both.
pub spec fn Segment.crosses(self, before: Segment, after: Segment, longest: Int) -> Bool {
  @from == before.to()
    and @to() == after.from
    and before.has_pen == @has_pen
    and @has_pen == after.has_pen
    and -longest <= @steps <= longest
}

// Whether `way` is nothing, or one crossing from the trail to the moves that follow.
pub spec fn leads_on(trail: [Segment], way: [Segment], next: [Segment], longest: Int) -> Bool {
  next.size >= 1
    and (way.is_empty()
      or (way.size == 1
        and trail.size >= 1
        and way[0].crosses(trail[trail.size - 1], next[0], longest)))
}

pub proof fn one_more_line(
  joined: [Segment],
  kept: [Segment],
  way: [Segment],
  line: [Segment],
  longest: Int,
) {
  require adds_only_crossings(joined, kept, longest), leads_on(joined, way, line, longest)
  claim adds_only_crossings(joined + way + line, kept + line, longest)

  if line.size > 1 {
    one_more_line(joined, kept, way, line[..line.size - 1], longest)
  }
}

// One step of a move, by its two ends. It's the same step whichever way it's drawn.
pub spec data Step { low: Int, high: Int }

// The step from `number` strides past `base` to one stride further.
pub spec fn step_at(base: Int, stride: Int, number: Int) -> Step {
  opaque
  from = base + number * stride
  Step { low: min(from, from + stride), high: max(from, from + stride) }
}

pub spec fn is_among(step: Step, base: Int, stride: Int, from: Int, to: Int) -> Bool {
  any number in min(from, to)..max(from, to) { step == step_at(base, stride, number) }
}

pub spec fn Segment.has(self, step: Step) -> Bool { is_among(step, @from, @stride, 0, @steps) }

// Whether the chosen pen has drawn the step.
pub spec fn draws(trail: [Segment], step: Step) -> Bool {
  any segment in trail { segment.has_pen and segment.has(step) }
}

pub spec fn have_same_steps(a: [Segment], b: [Segment]) -> Bool {
  every step: Step { draws(a, step) == draws(b, step) }
}

// A move has the same steps, whichever place on its line they're counted from.
pub proof fn counted_from_base(step: Step, base: Int, stride: Int, from: Int, to: Int) {
  claim is_among(step, base + from * stride, stride, 0, to - from)
    == is_among(step, base, stride, from, to)

  prove every number in min(from, to)..max(from, to) {
    step_at(base, stride, number) == step_at(base + from * stride, stride, number - from)
  }
}

// Walking backward makes the same steps as turning round and walking forward.
pub proof fn counted_backward(step: Step, from: Int, stride: Int, steps: Int) {
  claim is_among(step, from, stride, 0, steps) == is_among(step, from, -stride, 0, -steps)

  prove every number in min(0, steps)..max(0, steps) {
    step_at(from, stride, number) == step_at(from, -stride, -number - 1)
  }
}
