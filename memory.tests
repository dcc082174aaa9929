// What saves cost in memory, on a circle so fine that a position can have thousands of terms.

import tasks
import ./turtle { Command, Turtle }

const seconds_of_arc = 1_296_000

fn curve(sides: Size) -> Command<Int> { :repeat(sides, [:forward(1), :left(1)]) }

test "saves after a long curve are refused at max_commands, and don't fill the memory first" {
  is_refused = tasks.isolated(limits: tasks.Limits { memory: 50 << 20 }, () => {
    var artist = Turtle<Int>.new(seconds_of_arc, 0)
    commands: List<Command<Int>> = [curve(10_000), :repeat(1_000_000, [:save])]
    artist.run(commands, max_commands: 60_000) catch :too_many_commands { return true }
    false
  })

  expect is_refused
}

test "saves with moves between them are small too, and are restored exactly" {
  (before, after) = tasks.isolated(limits: tasks.Limits { memory: 50 << 20 }, () => {
    var artist = Turtle<Int>.new(seconds_of_arc, 0)
    artist.run([curve(10_000)])
    end_of_curve = artist.state
    artist.run([:repeat(10_000, [:save, :forward(1)]), :repeat(10_000, [:restore])])
    (end_of_curve, artist.state)
  })

  expect after == before
}
