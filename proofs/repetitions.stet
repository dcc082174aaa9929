// What repeating a motif does, for the proofs. Nothing here is built.

import ../exact { Move, max_divisions }
import ../turtle { Command }
import ./equal_turns {
  comes_round_in, full_turns_change_nothing, not_round_sooner, polygon_closes, star,
  star_is_polygon, turned_reading, turned_ruler, turning_keeps_a_ruler,
}
import ./meaning { Pose, Walker }
import ./rulers { fits, is_ruler, measure, reading }

// Whether the motif takes a new turtle along `shift`, and turns it by `turn`.
pub spec fn has_effect<Pen: Owned + Equal>(
  motif: [Command<Pen>],
  pen: Pen,
  divisions: Int,
  shift: [Move],
  turn: Int,
) -> Bool {
  1 <= divisions <= max_divisions and 0 <= turn < divisions and every ruler: List<Int> {
    if is_ruler(ruler, divisions) {
      scout = Walker<Pen>.new(pen, pen).after(ruler, motif)
      not scout.has_failed
        and scout.pose.place == measure(ruler, shift)
        and scout.pose.heading == turn
    }
  }
}

// Whether the walker has its place and its heading again after this many repetitions.
pub spec fn is_back_after<Pen: Owned + Equal>(
  walker: Walker<Pen>,
  ruler: [Int],
  motif: [Command<Pen>],
  times: Int,
) -> Bool {
  pose = walker.repeating(ruler, motif, times).pose
  pose.place == walker.pose.place and pose.heading == walker.pose.heading
}

pub proof fn comes_back<Pen: Owned + Equal>(
  walker: Walker<Pen>,
  ruler: [Int],
  motif: [Command<Pen>],
  pen: Pen,
  shift: [Move],
  turn: Int,
  times: Int,
) {
  require is_ruler(ruler, ruler.size), fits(ruler), 0 <= walker.pose.heading < ruler.size
  require has_effect(motif, pen, ruler.size, shift, turn), comes_round_in(ruler.size, turn, times)
  require turn != 0 or shift.is_empty()
  claim is_back_after(walker, ruler, motif, times)
  claim every fewer in 1..times { not is_back_after(walker, ruler, motif, fewer) }

  repeated_effect(walker, ruler, motif, pen, shift, turn, times)
  prove every move in shift {
    star(ruler, move.direction + walker.pose.heading, turn, times) == 0
  } by {
    star_is_polygon(ruler, move.direction + walker.pose.heading, turn, times)
    polygon_closes(ruler, move.direction + walker.pose.heading, times)
  }

  prove every fewer in 1..times { not is_back_after(walker, ruler, motif, fewer) } by {
    repeated_effect(walker, ruler, motif, pen, shift, turn, fewer)
    not_round_sooner(ruler.size, turn, times, fewer)
  }
}

// A ruler that sees the shift, turned back by the walker's heading, sees the walker drift.
pub proof fn drifts_away<Pen: Owned + Equal>(
  walker: Walker<Pen>,
  ruler: [Int],
  motif: [Command<Pen>],
  pen: Pen,
  shift: [Move],
  times: Int,
) {
  spec facing = turned_ruler(ruler, -walker.pose.heading)

  require is_ruler(ruler, ruler.size), fits(ruler), 0 <= walker.pose.heading < ruler.size
  require has_effect(motif, pen, ruler.size, shift, 0), measure(ruler, shift) != 0, times >= 1

  claim fits(facing) and is_ruler(facing, ruler.size)
  claim not is_back_after(walker, facing, motif, times)

  turning_keeps_a_ruler(ruler, -walker.pose.heading)
  repeated_effect(walker, facing, motif, pen, shift, 0, times)
  prove every move in shift {
    star(facing, move.direction + walker.pose.heading, 0, times)
      == times * reading(ruler, move.direction)
  } by {
    turned_reading(ruler, -walker.pose.heading, move.direction + walker.pose.heading)
  }

  sum_scaled(
    shift,
    times,
    move => move.steps * reading(ruler, move.direction),
    move => move.steps * star(facing, move.direction + walker.pose.heading, 0, times),
  )
}

// Each of the shift's moves is made once in each repetition, and so they make a star.
spec fn stars_of(ruler: [Int], shift: [Move], heading: Int, turn: Int, times: Int) -> Int {
  shift.sum(move => move.steps * star(ruler, move.direction + heading, turn, times))
}

proof fn repeated_effect<Pen: Owned + Equal>(
  walker: Walker<Pen>,
  ruler: [Int],
  motif: [Command<Pen>],
  pen: Pen,
  shift: [Move],
  turn: Int,
  times: Int,
) {
  require is_ruler(ruler, ruler.size), fits(ruler), 0 <= walker.pose.heading < ruler.size
  require has_effect(motif, pen, ruler.size, shift, turn), times >= 0

  spec pose = walker.repeating(ruler, motif, times).pose
  claim pose.heading == (walker.pose.heading + times * turn) % ruler.size
  claim pose.place == walker.pose.place + stars_of(ruler, shift, walker.pose.heading, turn, times)

  if times > 0 {
    repeated_effect(walker, ruler, motif, pen, shift, turn, times - 1)
    before = walker.repeating(ruler, motif, times - 1)
    single_effect(before, ruler, motif, pen, shift, turn)
    stars_grow(ruler, shift, walker.pose.heading, turn, times - 1)
  }
}

proof fn stars_grow(ruler: [Int], shift: [Move], heading: Int, turn: Int, times: Int) {
  require ruler.size >= 1, heading >= 0, turn >= 0, times >= 0

  spec facing = (heading + times * turn) % ruler.size
  claim stars_of(ruler, shift, heading, turn, times + 1)
    == stars_of(ruler, shift, heading, turn, times) + measure(turned_ruler(ruler, facing), shift)

  if shift.last() is some(move) {
    stars_grow(ruler, shift[..shift.size - 1], heading, turn, times)
    turned_reading(ruler, facing, move.direction)
    full_turns_change_nothing(ruler, move.direction + facing, (heading + times * turn) / ruler.size)
    prove star(ruler, move.direction + heading, turn, times + 1)
      == star(ruler, move.direction + heading, turn, times)
        + reading(ruler, move.direction + facing)
  }
}

proof fn single_effect<Pen: Owned + Equal>(
  walker: Walker<Pen>,
  ruler: [Int],
  motif: [Command<Pen>],
  pen: Pen,
  shift: [Move],
  turn: Int,
) {
  require is_ruler(ruler, ruler.size), fits(ruler), 0 <= walker.pose.heading < ruler.size
  require has_effect(motif, pen, ruler.size, shift, turn)

  spec turned = turned_ruler(ruler, walker.pose.heading)
  claim walker.after(ruler, motif).pose.heading == (walker.pose.heading + turn) % ruler.size
  claim walker.after(ruler, motif).pose.place == walker.pose.place + measure(turned, shift)

  turning_keeps_a_ruler(ruler, walker.pose.heading)
  prove fits(turned)
  follows_commands(walker, Walker<Pen>.new(pen, pen), walker.pose, ruler, motif)
}

// Whether `pose` is where the scout's would be, had the scout set out from `start`.
spec fn is_carried<Pen: Owned>(
  pose: Pose<Pen>,
  scout: Pose<Pen>,
  start: Pose<Pen>,
  divisions: Int,
) -> Bool {
  pose.place == start.place + scout.place
    and pose.heading == (start.heading + scout.heading).floor_mod(max(divisions, 1))
}

// The walker may have earlier saves, below those that it shares with the scout.
spec fn follows<Pen: Owned + Equal>(
  walker: Walker<Pen>,
  scout: Walker<Pen>,
  start: Pose<Pen>,
  divisions: Int,
) -> Bool {
  earlier = walker.saved.size - scout.saved.size
  scout.has_failed
    or (earlier >= 0
      and is_carried(walker.pose, scout.pose, start, divisions)
      and every at in 0..scout.saved.size {
        is_carried(walker.saved[earlier + at], scout.saved[at], start, divisions)
      })
}

proof fn follows_commands<Pen: Owned + Equal>(
  walker: Walker<Pen>,
  scout: Walker<Pen>,
  start: Pose<Pen>,
  ruler: [Int],
  commands: [Command<Pen>],
) {
  require ruler.size >= 1, follows(walker, scout, start, ruler.size)

  spec turned = turned_ruler(ruler, start.heading)
  claim follows(walker.after(ruler, commands), scout.after(turned, commands), start, ruler.size)

  if commands.last() is some(last) {
    earlier = commands[..commands.size - 1]
    follows_commands(walker, scout, start, ruler, earlier)
    follows_command(walker.after(ruler, earlier), scout.after(turned, earlier), start, ruler, last)
  }
}

proof fn follows_command<Pen: Owned + Equal>(
  walker: Walker<Pen>,
  scout: Walker<Pen>,
  start: Pose<Pen>,
  ruler: [Int],
  command: Command<Pen>,
) {
  require ruler.size >= 1, follows(walker, scout, start, ruler.size)

  spec turned = turned_ruler(ruler, start.heading)
  claim follows(walker.obeying(ruler, command), scout.obeying(turned, command), start, ruler.size)

  prove scout.has_failed
    or reading(ruler, walker.pose.heading) == reading(turned, scout.pose.heading)
  if command is :repeat(times, body) { follows_repeat(walker, scout, start, ruler, body, times) }
}

proof fn follows_repeat<Pen: Owned + Equal>(
  walker: Walker<Pen>,
  scout: Walker<Pen>,
  start: Pose<Pen>,
  ruler: [Int],
  body: [Command<Pen>],
  times: Int,
) {
  require ruler.size >= 1, follows(walker, scout, start, ruler.size)

  spec turned = turned_ruler(ruler, start.heading)
  claim follows(
    walker.repeating(ruler, body, times),
    scout.repeating(turned, body, times),
    start,
    ruler.size,
  )

  if times > 0 {
    follows_repeat(walker, scout, start, ruler, body, times - 1)
    follows_commands(
      walker.repeating(ruler, body, times - 1),
      scout.repeating(turned, body, times - 1),
      start,
      ruler,
      body,
    )
  }
}
