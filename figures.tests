// Random figures, for the tests that compare the package with something slower.

import random
import ./turtle { Command }

pub type Color = red | blue

// With short moves and few directions, paths often close and run over themselves.
pub fn random_commands(edit rng: random.Rng, divisions: Int, depth: Int) -> List<Command<Color>> {
  List.filled_by(rng.below(4 + 4 * depth), _ => match rng.below(if depth > 0 { 20 } else { 16 }) {
    0..=3 => Command<Color>.forward(rng.below(7) - 2)
    4..=5 => :back(rng.below(4))
    6..=7 => :left(rng.below(2 * divisions))
    8 => :right(divisions / (1 + rng.below(5)))
    9 => :pen_up
    10..=11 => :pen_down
    12 => :pen(Color.all[rng.below(2)])
    13..=14 => :save
    15 => :restore
    else => :repeat(rng.below(6), random_commands(edit rng, divisions, depth - 1))
  })
}

// On a fine circle, random turns almost never close or retrace. So these are figures that do, each
// at its own tilt: polygons and stars, some a side short or over, and moves there and back.
pub fn random_figures(edit rng: random.Rng, divisions: Int) -> List<Command<Color>> {
  side_counts = List.filled_by(11, i => i + 2).filter(sides => divisions % sides == 0)
  var commands = List<Command<Color>>()
  for _ in 0..8 {
    sides = side_counts[rng.below(side_counts.size)]
    turn = divisions / sides * (1 + rng.below(sides - 1))
    polygon: Command<Color> =
      :repeat(sides + [0, 0, -1, 2][rng.below(4)], [:forward(1 + rng.below(2)), :right(turn)])
    if rng.below(2) == 0 { commands.push(:left(rng.below(divisions))) }
    match rng.below(6) {
      0..=1 => commands.push(polygon)
      2 => commands.extend([:save, polygon, :restore, :pen(Color.all[rng.below(2)]), polygon])
      3 => commands.extend([:forward(2), :left(divisions / 2), :forward(rng.below(5))])
      4 => commands.extend([:pen_up, :back(rng.below(3)), :pen_down, :forward(3)])
      else => commands.append(random_commands(edit rng, divisions, 0))
    }
  }

  commands
}

// Dashes and longer moves in two pens, all on one straight line, so that many overlap.
pub fn random_dashes(edit rng: random.Rng, divisions: Int) -> List<Command<Color>> {
  var commands: List<Command<Color>> = [:forward(3), :left(rng.below(divisions))]
  for _ in 0..12 {
    commands.extend([:save, :pen_up, :forward(rng.below(20)), :pen_down])
    commands.push(:pen(if rng.below(4) == 0 { :blue } else { :red }))
    if divisions % 2 == 0 and rng.below(2) == 0 { commands.push(:left(divisions / 2)) }
    commands.extend([:forward(if rng.below(3) == 0 { rng.below(31) - 15 } else { 1 }), :restore])
  }

  commands
}

// Dashes and small polygons, on a patch that's tight enough for many of them to meet.
pub fn scattered(edit rng: random.Rng, divisions: Int) -> List<Command<Color>> {
  side = 2 + rng.below(12)
  List.filled_by(40, _ => Command<Color>.repeat(1, [
    :save,
    :pen_up,
    :forward(rng.below(side) - 3),
    :left(1),
    :forward(rng.below(side) - 3),
    :left(rng.below(divisions)),
    :pen_down,
    :pen(if rng.below(4) == 0 { :blue } else { :red }),
    :repeat([1, 1, 2, divisions][rng.below(4)], [:forward(1 + rng.below(2)), :left(1)]),
    :restore,
  ]))
}

pub fn scaled(commands: [Command<Color>], scale: Int) -> List<Command<Color>> {
  commands.map(command => match command {
    :forward(steps) => Command<Color>.forward(steps * scale)
    :back(steps) => :back(steps * scale)
    :repeat(times, body) => :repeat(times, scaled(body, scale))
    else => command
  })
}
