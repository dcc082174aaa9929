// What a list of commands asks of a turtle's limits, for the proofs. Nothing here is built.

import ../turtle { Command, max_nesting, max_travel }

// How many steps the commands move in all, with the pen up or down.
pub spec fn travel_of<Pen: Owned>(commands: [Command<Pen>]) -> Int {
  claim result >= 0

  last = commands.last() else return 0
  travel_of(commands[..commands.size - 1]) + match last {
    :forward(steps) | :back(steps) => max(steps, -steps)
    :repeat(times, body) => times * travel_of(body)
    else => 0
  }
}

// How many commands are reached, and passes of repeats begun.
pub spec fn work_of<Pen: Owned>(commands: [Command<Pen>]) -> Int {
  claim result >= 0

  last = commands.last() else return 0
  passes = if last is :repeat(times, body) { times * (1 + work_of(body)) } else { 0 }
  work_of(commands[..commands.size - 1]) + 1 + passes
}

// How deep the repeats that are reached go.
pub spec fn depth_of<Pen: Owned>(commands: [Command<Pen>]) -> Int {
  claim result >= 0

  last = commands.last() else return 0
  depth = match last {
    :repeat(times, body) => 1 + if times > 0 { depth_of(body) } else { 0 }
    else => 0
  }

  max(depth_of(commands[..commands.size - 1]), depth)
}

// Whether a turtle that has moved this far, and is this deep in repeats, can take the commands on.
pub spec fn are_within_limits<Pen: Owned>(
  commands: [Command<Pen>],
  traveled: Int,
  nesting: Int,
  budget: Size?,
) -> Bool {
  traveled + travel_of(commands) <= max_travel
    and nesting + depth_of(commands) <= max_nesting
    and can_spend(budget, work_of(commands))
}

// A budget of none has no limit.
pub spec fn can_spend(budget: Size?, work: Int) -> Bool { work <= (budget else work) }

pub spec fn has_spent(before: Size?, after: Size?, work: Int) -> Bool {
  if before is some(had) { after is some(left) and left == had - work } else { after is none }
}

pub proof fn a_part_asks_no_more<Pen: Owned>(commands: [Command<Pen>], size: Int) {
  require 0 <= size <= commands.size
  claim travel_of(commands[..size]) <= travel_of(commands)
  claim work_of(commands[..size]) <= work_of(commands)
  claim depth_of(commands[..size]) <= depth_of(commands)

  if size < commands.size { a_part_asks_no_more(commands[..commands.size - 1], size) }
}
