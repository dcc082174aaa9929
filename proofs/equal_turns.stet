// Steps with an equal turn after each make a *star*, which closes as a regular polygon does. This
// is only for the proofs.

import ../exact { max_divisions }
import ./rulers { is_ruler, polygon, reading }

// The total of some steps, with the same turn after each.
pub spec fn star(ruler: [Int], first: Int, turn: Int, sides: Int) -> Int {
  range_list(0, sides).sum(side => reading(ruler, first + side * turn))
}

// Whether it takes just this many turns to come round to a whole number of full turns.
pub spec fn comes_round_in(divisions: Int, turn: Int, times: Int) -> Bool {
  divisions >= 1
    and times >= 1
    and divisions % times == 0
    and times * turn % divisions == 0
    and every fewer in 1..times { fewer * turn % divisions != 0 }
}

// A star has the same sides as the regular polygon, in another order.
pub proof fn star_is_polygon(ruler: [Int], first: Int, turn: Int, sides: Int) {
  require turn >= 0, comes_round_in(ruler.size, turn, sides)
  claim star(ruler, first, turn, sides) == polygon(ruler, first, sides)

  spec least = ruler.size / sides
  spec skip = turn / least
  spec order = range_list(0, sides).map(side => side * skip % sides)
  is_multiple_of_least(ruler.size, turn, sides)
  prove every side in 0..sides {
    reading(ruler, first + side * turn) == reading(ruler, first + order[side] * least)
  } by {
    prove side * turn == order[side] * least + side * skip / sides * ruler.size
    full_turns_change_nothing(ruler, first + order[side] * least, side * skip / sides)
  }

  prove every later in 0..sides {
    every side in 0..later { order[side] != order[later] }
  } by {
    not_round_sooner(ruler.size, turn, sides, later - side)
    sides_differ(ruler.size, turn, least, skip, sides, side, later)
  }

  each_once(order, side => reading(ruler, first + side * least))
}

pub proof fn not_round_sooner(divisions: Int, turn: Int, times: Int, fewer: Int) {
  require comes_round_in(divisions, turn, times), 1 <= fewer < times
  claim fewer * turn % divisions != 0
}

proof fn is_multiple_of_least(divisions: Int, turn: Int, sides: Int) {
  require turn >= 0,
    divisions >= 1,
    sides >= 1,
    divisions % sides == 0,
    sides * turn % divisions == 0
  claim divisions / sides >= 1 and turn == turn / (divisions / sides) * (divisions / sides)
}

proof fn sides_differ(
  divisions: Int,
  turn: Int,
  least: Int,
  skip: Int,
  sides: Int,
  side: Int,
  later: Int,
) {
  require least >= 1, skip >= 0, 0 <= side < later < sides
  require divisions == sides * least, turn == skip * least, (later - side) * turn % divisions != 0
  claim side * skip % sides != later * skip % sides

  if side * skip % sides == later * skip % sides {
    prove (later - side) * turn == (later * skip / sides - side * skip / sides) * divisions
  }
}

// As many different numbers as there are below a limit are all of them, in some order.
pub proof fn each_once(numbers: [Int], f: fn(Int) -> Int) {
  require numbers.all_distinct(number => number)
  require every number in numbers { 0 <= number < numbers.size }
  decreases numbers.size
  claim numbers.sum(f) == range_list(0, numbers.size).sum(f)

  pigeonhole_in_range(numbers, number => number, 0, numbers.size)
  if numbers.find_where(number => number == numbers.size - 1) is some(at) {
    each_once(numbers.without(at), f)
  }
}

pub proof fn full_turns_change_nothing(ruler: [Int], direction: Int, turns: Int) {
  claim reading(ruler, direction + turns * ruler.size) == reading(ruler, direction)
}

// The ruler that someone would use who faced another way.
pub spec fn turned_ruler(ruler: [Int], turn: Int) -> List<Int> {
  opaque

  claim result.size == ruler.size
  claim every at in 0..result.size { result[at] == reading(ruler, at + turn) }

  range_list(0, ruler.size).map(direction => reading(ruler, direction + turn))
}

pub proof fn turned_reading(ruler: [Int], turn: Int, direction: Int) {
  claim reading(turned_ruler(ruler, turn), direction) == reading(ruler, direction + turn)
}

pub proof fn turning_keeps_a_ruler(ruler: [Int], turn: Int) {
  require is_ruler(ruler, ruler.size), 1 <= ruler.size <= max_divisions
  claim is_ruler(turned_ruler(ruler, turn), ruler.size)

  spec turned = turned_ruler(ruler, turn)
  prove every first: Int, sides: Int {
    if sides >= 2 and ruler.size % sides == 0 { polygon(turned, first, sides) == 0 }
  } by {
    prove every side in 0..sides {
      reading(turned, first + side * (ruler.size / sides))
        == reading(ruler, first + turn + side * (ruler.size / sides))
    } by {
      turned_reading(ruler, turn, first + side * (ruler.size / sides))
    }

    polygon_closes(ruler, first + turn, sides)
  }
}

// `is_ruler` only speaks of directions that fit in 64 bits.
pub proof fn polygon_closes(ruler: [Int], first: Int, sides: Int) {
  require is_ruler(ruler, ruler.size),
    1 <= ruler.size <= max_divisions,
    sides >= 2,
    ruler.size % sides == 0
  claim polygon(ruler, first, sides) == 0

  spec within = first.floor_mod(ruler.size)
  prove polygon(ruler, within, sides) == 0
  prove every side in 0..sides {
    reading(ruler, first + side * (ruler.size / sides))
      == reading(ruler, within + side * (ruler.size / sides))
  } by {
    full_turns_change_nothing(
      ruler,
      within + side * (ruler.size / sides),
      first.floor_div(ruler.size),
    )
  }
}

// Every so many sides of a regular polygon make a smaller one.
pub proof fn closes_if_parts_do(ruler: [Int], first: Int, sides: Int, fewer: Int) {
  require ruler.size >= 1, sides >= 1, fewer >= 1, ruler.size % sides == 0, sides % fewer == 0

  spec (parts, turn) = (sides / fewer, ruler.size / sides)

  require every part in 0..parts { polygon(ruler, first + part * turn, fewer) == 0 }

  claim polygon(ruler, first, sides) == 0

  prove ruler.size == parts * turn * fewer
  prove ruler.size / fewer == parts * turn
  star_in_parts(ruler, first, turn, parts, fewer)
  prove every part in 0..parts { star(ruler, first + part * turn, parts * turn, fewer) == 0 } by {
    prove polygon(ruler, first + part * turn, fewer) == 0
  }
}

proof fn star_in_parts(ruler: [Int], first: Int, turn: Int, parts: Int, each: Int) {
  require parts >= 0, each >= 0
  claim star(ruler, first, turn, parts * each)
    == range_list(0, parts).sum(part => star(ruler, first + part * turn, parts * turn, each))

  if each > 0 {
    star_in_parts(ruler, first, turn, parts, each - 1)
    one_more_round(ruler, first, turn, parts, each - 1, parts)
  }
}

proof fn one_more_round(ruler: [Int], first: Int, turn: Int, parts: Int, each: Int, done: Int) {
  require parts >= 0, each >= 0, done >= 0
  claim star(ruler, first, turn, parts * each + done) - star(ruler, first, turn, parts * each)
    == range_list(0, done).sum(part => star(ruler, first + part * turn, parts * turn, each + 1))
      - range_list(0, done).sum(part => star(ruler, first + part * turn, parts * turn, each))

  if done > 0 {
    one_more_round(ruler, first, turn, parts, each, done - 1)
    one_more_side(ruler, first, turn, parts * each + done - 1)
  }
}

proof fn one_more_side(ruler: [Int], first: Int, turn: Int, sides: Int) {
  require sides >= 0
  claim star(ruler, first, turn, sides + 1)
    == star(ruler, first, turn, sides) + reading(ruler, first + sides * turn)
}
