// Turtle paths whose positions are exact, so that a closed figure really closes.
//
// A turtle divides a full turn into equal parts, and moves and turns by whole numbers. Give it
// commands with `run`, and then read its `drawing`. A pen is any value that can be copied and
// compared, such as a color's name or a record of your own.

pub module

part arranging, drawing, gaps, polylines, retraces, saves

import ./batch { Batch }
import ./chains { Leg }
import ./exact { Circle, equal_if_same_place }
import ./ink { Ink, Past }
import ./pens { Rounds }
import ./plane { Projector, are_numbers, bounds_of, distance }
import ./track { Run, Track, key_of, keys_differ, makes }
import ./proofs/demands {
  a_part_asks_no_more, are_within_limits, can_spend, depth_of, has_spent, travel_of, work_of,
}
import ./proofs/equal_turns { turned_ruler }
import ./proofs/meaning { Walker, fails_if_a_part_does, fails_if_a_pass_does, pose_of }
import ./proofs/repetitions { comes_back, drifts_away, has_effect, is_back_after }
import ./proofs/rulers { fits, is_ruler, is_same_place, measure, reading, truly_closes }
import ./proofs/trail {
  Ends, Segment, Step, adds_only_crossings, are_lines_of, draws, have_same_steps, is_picked_up_once,
  is_same_pen, leads_on, one_more_line, segment_of, segments_of, times_drawn,
}

pub type Divisions = exact.Divisions
pub type Direction = exact.Direction
pub type Move = exact.Move
pub type Position = exact.Position
pub type Point = plane.Point
pub type Bounds = plane.Bounds

// How many steps a turtle can move in all. Exact positions, and the differences between them, then
// fit in an Int.
pub const max_travel = 1_000_000_000_000_000_000

// How deeply repeats can be nested, which keeps them from overflowing the stack. Half as many
// would never finish if each ran twice.
pub const max_nesting = 128

// Moves count steps, and turns count divisions. A negative number goes the other way.
pub type Command<Pen: Owned> =
  | forward(Int)
  | back(Int)
  | left(Int)
  | right(Int)
  | pen_up
  | pen_down
  | pen(Pen)  // Changes the pen, and leaves it up or down as it was.
  | save      // Remembers the turtle's state, on top of any that it has saved before.
  | restore   // Jumps back to the last state that was saved, without drawing, and forgets it.
  | repeat(Size, List<Command<Pen>>)

pub type Problem = nothing_saved | too_far | too_deep | too_many_commands

Problem is Shown {
  fn text(self) -> Text {
    match self {
      :nothing_saved => "there is no saved state to restore"
      :too_far => "the turtle would move more than {max_travel.with_commas()} steps in all"
      :too_deep => "repeats are nested more than {max_nesting} deep"
      :too_many_commands => "there are more commands to carry out than max_commands allows"
    }
  }
}

// All that a save remembers.
pub data State<Pen: Owned> {
  position: Position,
  heading: Direction,  // In divisions, counterclockwise from the x axis.
  pen: Pen,
  is_pen_down: Bool,
}

spec fn State.is_on(self, circle: Circle) -> Bool {
  @heading < circle.divisions and circle.is_standard(@position.terms)
}

type Travel = Int where 0 <= it <= max_travel

pub type Turtle<Pen: Owned + Copy + Equal> {
  circle: Circle,
  traveled: Travel,
  saved: Saves<Pen>,
  pub readonly state: State<Pen>,
  pub readonly drawing: Drawing<Pen>,
}
  claim @drawing.is_on(@circle) and @state.is_on(@circle) and @saved.circle == @circle

// The turtle starts at the origin and faces along the x axis, with its pen down.
pub fn Turtle.new(divisions: Divisions, take pen: Pen) -> Turtle<Pen> {
  claim result.divisions() == divisions and result.traveled == 0
  claim every ruler: List<Int>, chosen: Pen {
    identical(result.walker(ruler, chosen), Walker<Pen>.new(pen, chosen))
  }

  circle = Circle.new(divisions)
  state = State { position: Position.origin(), heading: 0, pen, is_pen_down: true }
  saved = Saves<Pen>.new(circle)
  Turtle { circle, traveled: 0, saved, state, drawing: Drawing<Pen>.new(circle) }
}

// Carries out the commands in order. If one fails, the turtle stays as it was just before that one,
// even if that's partway through a repeat.
//
// A few nested repeats can run for years, so set `max_commands` if someone else wrote them. A
// command counts each time that it's reached, and so does each pass of a repeat.
pub fn Turtle.run(edit self, commands: [Command<Pen>], max_commands: Size? = none) fails Problem {
  claim @circle == old @circle
  claim every ruler: List<Int>, chosen: Pen {
    if succeeds and is_ruler(ruler, @circle.divisions) {
      identical(@walker(ruler, chosen), (old self).walker(ruler, chosen).after(ruler, commands))
    }
  }

  claim if succeeds { @traveled == old @traveled + travel_of(commands) }

  // A run is refused only at a limit, or if it would restore with nothing saved.
  claim every ruler: List<Int>, chosen: Pen {
    if is_ruler(ruler, @circle.divisions) {
      succeeds
        == (are_within_limits(commands, old @traveled, 0, max_commands)
          and not (old self).walker(ruler, chosen).after(ruler, commands).has_failed)
    }
  }

  var budget = max_commands
  @run_nested(commands, 0, edit budget)
}

// Whether the turtle is exactly where it started, whichever way it faces.
pub fn Turtle.is_closed(self) -> Bool {
  claim result == @state.position.terms.is_empty()
  claim result == truly_closes(@state.position.terms, @circle.divisions) by {
    equal_if_same_place(@circle, @state.position.terms, [])
  }

  @state.position == Position.origin()
}

// Where the turtle is, rounded as the points of a polyline are.
pub fn Turtle.point(self) -> Point {
  var projector = Projector.new(@circle.divisions)
  projector.point(@state.position)
}

// The fewest repetitions of a motif that bring back both the position and the heading, or none if
// it drifts away forever. The turtle doesn't move, and the answer depends only on its divisions. So
// the motif can't restore a state that it didn't save.
pub fn Turtle.repetitions_to_close(self, motif: [Command<Pen>], max_commands: Size? = none) -> Int?
    fails Problem {
  claim every ruler: List<Int>, chosen: Pen {
    if succeeds and result is some(times) and is_ruler(ruler, @circle.divisions) {
      walker = @walker(ruler, chosen)
      times >= 1
        and is_back_after(walker, ruler, motif, times)
        and every fewer in 1..times { not is_back_after(walker, ruler, motif, fewer) }
    }
  }

  claim every times: Int {
    if succeeds and result is none and times >= 1 {
      any ruler: List<Int> {
        is_ruler(ruler, @circle.divisions)
          and not is_back_after(@walker(ruler, @state.pen), ruler, motif, times)
      }
    }
  }

  claim every ruler: List<Int> {
    if is_ruler(ruler, @circle.divisions) {
      succeeds
        == (are_within_limits(motif, 0, 0, max_commands)
          and not Walker<Pen>.new(@state.pen, @state.pen).after(ruler, motif).has_failed)
    }
  }

  var scout = Turtle<Pen>.new(@circle.divisions, @state.pen)
  scout.run(motif, max_commands)
  spec (shift, turn) = (scout.state.position.terms, scout.state.heading)

  // The one run tells all that there is to know about the motif.
  prove has_effect(motif, @state.pen, @circle.divisions, shift, turn)

  // A motif that turns is a rotation about some center, so the position comes back when the
  // heading does. One that doesn't turn is a shift.
  if scout.state.heading == 0 and not scout.is_closed() {
    prove every ruler: List<Int>, times: Int {
      if is_ruler(ruler, @circle.divisions) and measure(ruler, shift) != 0 and times >= 1 {
        facing = turned_ruler(ruler, -@state.heading)
        fits(facing)
          and is_ruler(facing, @circle.divisions)
          and not is_back_after(@walker(facing, @state.pen), facing, motif, times)
      }
    } by {
      drifts_away(
        @walker(turned_ruler(ruler, -@state.heading), @state.pen),
        ruler,
        motif,
        @state.pen,
        shift,
        times,
      )
    }

    return none
  }

  times = @circle.turns_to_come_round(scout.state.heading)
  prove every ruler: List<Int>, chosen: Pen {
    if is_ruler(ruler, @circle.divisions) {
      walker = @walker(ruler, chosen)
      is_back_after(walker, ruler, motif, times)
        and every fewer in 1..times { not is_back_after(walker, ruler, motif, fewer) }
    }
  } by {
    comes_back(@walker(ruler, chosen), ruler, motif, @state.pen, shift, turn, times)
  }

  times
}

fn Turtle.run_nested(edit self, commands: [Command<Pen>], nesting: Int, edit budget: Size?)
    fails Problem {
  proved require 0 <= nesting <= max_nesting
  claim @circle == old @circle
  claim every ruler: List<Int>, chosen: Pen {
    if succeeds and is_ruler(ruler, @circle.divisions) {
      identical(@walker(ruler, chosen), (old self).walker(ruler, chosen).after(ruler, commands))
    }
  }

  claim if succeeds {
    @traveled == old @traveled + travel_of(commands)
      and has_spent(old budget, budget, work_of(commands))
      and nesting + depth_of(commands) <= max_nesting
  }

  claim every ruler: List<Int>, chosen: Pen {
    if fails
        and is_ruler(ruler, @circle.divisions)
        and are_within_limits(commands, old @traveled, nesting, old budget) {
      (old self).walker(ruler, chosen).after(ruler, commands).has_failed
    }
  }

  for done, command in commands {
    invariant @circle == old @circle and @traveled == old @traveled + travel_of(commands[..done])

    proof a_part_asks_no_more(commands, done + 1)
    prove every ruler: List<Int>, chosen: Pen {
      walker = (old self).walker(ruler, chosen)
      if walker.after(ruler, commands[..done + 1]).has_failed {
        walker.after(ruler, commands).has_failed
      }
    } by {
      fails_if_a_part_does((old self).walker(ruler, chosen), ruler, commands, done + 1)
    }

    spend(edit budget)
    @obey(command, nesting, edit budget)
  }
}

fn Turtle.obey(edit self, command: Command<Pen>, nesting: Int, edit budget: Size?) fails Problem {
  proved require 0 <= nesting <= max_nesting
  claim @circle == old @circle
  claim every ruler: List<Int>, chosen: Pen {
    if succeeds and is_ruler(ruler, @circle.divisions) {
      identical(@walker(ruler, chosen), (old self).walker(ruler, chosen).obeying(ruler, command))
    }
  }

  claim if fails and command is not :repeat(_, _) { identical(self, old self) }
  claim if succeeds {
    @traveled == old @traveled + travel_of([command])
      and has_spent(old budget, budget, work_of([command]) - 1)
      and nesting + depth_of([command]) <= max_nesting
  }

  claim every ruler: List<Int>, chosen: Pen {
    if fails
        and is_ruler(ruler, @circle.divisions)
        and old @traveled + travel_of([command]) <= max_travel
        and nesting + depth_of([command]) <= max_nesting
        and can_spend(old budget, work_of([command]) - 1) {
      (old self).walker(ruler, chosen).obeying(ruler, command).has_failed
    }
  }

  match command {
    :forward(steps) => @move(steps, 1)
    :back(steps) => @move(steps, -1)
    :left(turn) => @turn(turn)
    :right(turn) => @turn(-(turn % @circle.divisions))  // The lowest Int can't be negated.
    :pen_up => @state.is_pen_down = false
    :pen_down => @state.is_pen_down = true
    :pen(pen) => @state.pen = pen
    :save => @save()
    :restore => @restore()
    :repeat(times, body) => {
      if nesting >= max_nesting { fail :too_deep }
      for done in 0..times {
        invariant @circle == old @circle and every ruler: List<Int>, chosen: Pen {
          if is_ruler(ruler, @circle.divisions) {
            identical(
              @walker(ruler, chosen),
              (old self).walker(ruler, chosen).repeating(ruler, body, done),
            )
          }
        }

        invariant @traveled == old @traveled + done * travel_of(body)
        invariant has_spent(old budget, budget, done * (1 + work_of(body)))
        invariant done == 0 or nesting + 1 + depth_of(body) <= max_nesting

        prove every ruler: List<Int>, chosen: Pen {
          walker = (old self).walker(ruler, chosen)
          if walker.repeating(ruler, body, done + 1).has_failed {
            walker.repeating(ruler, body, times).has_failed
          }
        } by {
          fails_if_a_pass_does((old self).walker(ruler, chosen), ruler, body, done + 1, times)
        }

        spend(edit budget)
        @run_nested(body, nesting + 1, edit budget)
      }
    }
  }
}

fn spend(edit budget: Size?) fails Problem {
  left = budget else return
  if left == 0 { fail :too_many_commands }
  budget = left - 1
}

fn Turtle.move(edit self, steps: Int, sign: Int) fails Problem {
  claim every ruler: List<Int>, chosen: Pen {
    if succeeds and is_ruler(ruler, @circle.divisions) {
      identical(@walker(ruler, chosen), (old self).walker(ruler, chosen).moved(ruler, steps * sign))
    }
  }

  claim fails == (old @traveled + max(steps, -steps) > max_travel)
  claim if fails {
    identical(self, old self)
  } else {
    @traveled == old @traveled + max(steps, -steps)
  }

  room = max_travel - @traveled
  if not (-room <= steps <= room) { fail :too_far }
  @traveled += steps.abs()
  move = Move { direction: @state.heading, steps: steps * sign }
  if @state.is_pen_down { @drawing.add(@state.pen, @state.position, move) }
  @state.position = @circle.moved(@state.position, move)
}

fn Turtle.turn(edit self, turn: Int) { @state.heading = @circle.turned(@state.heading, turn) }

fn Turtle.save(edit self) { @saved.push(@state) }

fn Turtle.restore(edit self) fails Problem {
  // The walker shows that the moves stay. This adds that they stay divided into the same lines.
  claim identical(@drawing, old @drawing)

  @state = @saved.pop() else fail :nothing_saved
}

internal spec fn Turtle.divisions(self) -> Int { @circle.divisions }

internal spec fn Turtle.walker(self, ruler: [Int], chosen: Pen) -> Walker<Pen> {
  saved = @saved.all.map(each => pose_of(ruler, each))
  Walker { pose: pose_of(ruler, @state), saved, chosen, trail: @drawing.trail(ruler, chosen) }
}

// What the claims say by rulers therefore holds of the exact positions that users compare.
internal proof fn positions_agree<Pen: Owned + Copy + Equal>(a: Turtle<Pen>, b: Turtle<Pen>) {
  spec (here, there) = (a.state.position, b.state.position)
  claim if a.circle == b.circle and is_same_place(here.terms, there.terms, a.divisions()) {
    here == there
  }

  if a.circle == b.circle { equal_if_same_place(a.circle, here.terms, there.terms) }
}
