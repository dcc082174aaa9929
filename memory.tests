// What saves cost in memory, on a circle so fine that a position can have thousands of terms.

import random
import tasks
import ./turtle { Command, Turtle }

const seconds_of_arc = 1_296_000

fn curve(sides: Size) -> Command<Int> { :repeat(sides, [:forward(1), :left(1)]) }

test "saves after a long curve are refused at max_commands, and don't fill the memory first" {
  is_refused = tasks.isolated(limits: tasks.Limits { memory: 50 << 20 }, () => {
    var artist = Turtle<Int>.new(seconds_of_arc, 0)
    commands: List<Command<Int>> = [curve(10_000), :repeat(1_000_000, [:save])]
    artist.run(commands, max_commands: 60_000) catch :too_many_commands { return true }
    false
  })

  expect is_refused
}

test "saves with moves between them are small too, and are restored exactly" {
  (before, after) = tasks.isolated(limits: tasks.Limits { memory: 50 << 20 }, () => {
    var artist = Turtle<Int>.new(seconds_of_arc, 0)
    artist.run([curve(10_000)])
    end_of_curve = artist.state
    artist.run([:repeat(10_000, [:save, :forward(1)]), :repeat(10_000, [:restore])])
    (end_of_curve, artist.state)
  })

  expect after == before
}

// Any command but a repeat. More than half of the saves are never restored.
fn random_branches(edit rng: random.Rng, count: Size) -> List<Command<Int>> {
  var commands = List<Command<Int>>(), saves = 0
  while commands.size < count {
    match rng.below(12) {
      0..=3 => {
        commands.push(:save)
        saves += 1
      }
      4 => if saves > 0 {
        commands.push(:restore)
        saves -= 1
      }
      5..=6 => commands.push(:forward(rng.below(1000)))
      7 => commands.push(:back(rng.below(1000)))
      8 => commands.push(:left(rng.below(seconds_of_arc)))
      9 => commands.push(:pen(rng.below(3)))
      10 => commands.push(:pen_up)
      else => commands.push(:pen_down)
    }
  }

  commands
}

// A copy of the position takes 16 bytes or more for each side of the curve, so a command that kept
// one would be far over its share.
test "no mix of commands needs more than a kilobyte each, whatever was drawn before" (seed: u32) {
  var rng = random.new(seed)
  divisions = [36_000, seconds_of_arc, 1 << 21][rng.below(3)]
  sides = 500 + rng.below(1000)
  commands = [curve(sides)] + random_branches(edit rng, 3000)
  allowed = 1024 * (sides + commands.size)
  points = tasks.isolated(limits: tasks.Limits { memory: allowed }, () => {
    var artist = Turtle<Int>.new(divisions, 0)
    artist.run(commands)
    artist.drawing.polylines()[0].points.size
  })

  expect points > sides
}
