// When a run fails, and what it leaves behind. Each run is compared with a count of its steps,
// saves and commands.

import random
import ./turtle { Command, Polyline, Problem, State, Turtle, max_travel }

type Commands = List<Command<Int>>

const most_room = 12  // With so few steps left, many runs go too far.

fn random_commands(edit rng: random.Rng, depth: Int) -> Commands {
  List.filled_by(rng.below(7), _ => match rng.below(if depth > 0 { 12 } else { 10 }) {
    0..=1 => Command<Int>.forward(rng.below(7) - 3)
    2 => :back(rng.below(7) - 3)
    3 => :left(rng.below(5))
    4 => :pen_up
    5 => :pen_down
    6 => :pen(rng.below(3))
    7..=8 => :save
    9 => :restore
    else => :repeat(rng.below(4), random_commands(edit rng, depth - 1))
  })
}

// Lists all that counts toward max_commands. A turn of 0 stands for a repeat, and for each pass.
fn unrolled(commands: [Command<Int>]) -> Commands {
  var all = Commands()
  for command in commands {
    if command is :repeat(times, body) {
      all.push(:left(0))
      for _ in 0..times { all.append([Command<Int>.left(0)] + unrolled(body)) }
    } else {
      all.push(command)
    }
  }

  all
}

// How many of the unrolled commands can be carried out, and why the next one can't.
fn first_problem(commands: [Command<Int>], room: Int, max_commands: Int) -> (Int, Problem?) {
  var steps = 0, saves = 0
  for done, command in commands {
    match command {
      :forward(count) | :back(count) => steps += count.abs()
      :save => saves += 1
      :restore => saves -= 1
      else => {}
    }

    if done == max_commands { return (done, :too_many_commands) }
    if steps > room { return (done, :too_far) }
    if saves < 0 { return (done, :nothing_saved) }
  }

  (commands.size, none)
}

// A turtle that has only this many steps left to move.
fn with_room(room: Int) -> Turtle<Int> {
  var artist = Turtle<Int>.new(5, 0)
  artist.run([:save, :pen_up, :back(max_travel - room), :restore])
  artist
}

// All that a user can find out about a turtle: its lines, its states and the steps that it has
// left.
fn Turtle.contents(take self) -> (List<Polyline<Pen>>, List<State<Pen>>, Int) {
  lines = @drawing.polylines()
  var states: List<State<Pen>> = [@state], room = 0
  loop {
    @run([:restore]) catch :nothing_saved { break }
    states.push(@state)
  }

  while room <= most_room {
    @run([:forward(1)]) catch :too_far { break }
    room += 1
  }

  (lines, states, room)
}

fn Turtle.problem_with(edit self, commands: [Command<Pen>], max_commands: Size) -> Problem? {
  @run(commands, max_commands) catch problem { return problem }
  none
}

test "a run fails at the first command that it can't carry out, and keeps all before it" (
  seed: u32,
) {
  var rng = random.new(seed)
  for _ in 0..20 {
    commands = random_commands(edit rng, 2)
    (room, max_commands) = (rng.below(most_room + 1), rng.below(30))
    (done, problem) = first_problem(unrolled(commands), room, max_commands)

    var artist = with_room(room), stopped = with_room(room)
    expect artist.problem_with(commands, max_commands) == problem
    stopped.run(unrolled(commands)[..done])
    expect artist.contents() == stopped.contents()
  }
}

test "only repeats count as nesting, so branches can go much deeper" {
  var artist = Turtle<Int>.new(4, 0)
  artist.run([:repeat(10_000, [:save, :forward(1)]), :repeat(10_000, [:restore])])
  expect artist.is_closed()
}

test "a motif may travel further than the turtle has left" {
  expect with_room(0).repetitions_to_close([:forward(max_travel), :left(1)]) == 5
  expect with_room(0).repetitions_to_close([:forward(max_travel), :back(1)]) fails :too_far
}
